import gridrules { Game, Input, Rules }

pub const declarations = """
  layer Target Ice
  layer Player Crate Barrel Wall
  group Load = Crate Barrel
  player Player
  symbol P = Player
  symbol C = Crate
  symbol B = Barrel
  symbol # = Wall
  symbol t = Target
  symbol ~ = Ice
  symbol p = Player Target
  symbol c = Crate Target

  """

// Starts a game that has the declarations above. A level's rows are separated by spaces.
pub fn start(rules: Str, rows: Str) -> Game {
  Game.new(Rules.parse(declarations + rules), rows.replace(" ", "\n"))
}

pub fn rows(game: Game) -> Text { game.draw().replace("\n", " ") }

// Returns a level as it is after one turn.
pub fn after(rules: Str, level: Str, input: Input) -> Text {
  var game = start(rules, level)
  _ = game.step(input)
  rows(game)
}

// Returns why some rules are refused, or none if they aren't.
pub fn refusal(rules: Str) -> Text? {
  _ = Rules.parse(rules) catch error { return "{error}" }
  none
}
