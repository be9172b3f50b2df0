// Plays small games in a line or two. In all of these, a level's rows are separated by slashes.
import gridrules { Game, Input, Rules, default_max_rounds }

// What some tests' games have in common: the lines that they begin with, and their limit on rounds.
pub data Fixture { declarations: Str, max_rounds: Size = default_max_rounds }

pub const crates = Fixture {
  declarations: """
    layer Target Ice
    layer Player Crate Barrel Wall
    group Load = Crate Barrel
    player Player
    symbol P = Player
    symbol C = Crate
    symbol B = Barrel
    symbol # = Wall
    symbol t = Target
    symbol ~ = Ice
    symbol p = Player Target
    symbol c = Crate Target

    """,
}

// For a text that has its own declarations.
pub const bare = Fixture { declarations: "" }

pub fn Fixture.start(
  self,
  rules: Str,
  level: Str,
  max_rounds: Size? = none,
  max_passes: Size? = none,
) -> Game {
  Game.new(
    Rules.parse(@declarations + rules),
    level.replace("/", "\n"),
    max_rounds else @max_rounds,
    max_passes: max_passes,
  )
}

pub fn drawing(game: Game) -> Text { game.draw().replace("\n", "/") }

// Plays a turn, and returns its outcome and the board, as in "changed .P/..".
pub fn play(edit game: Game, input: Input) -> Text {
  outcome = game.step(input)
  "{outcome} {drawing(game)}"
}

// Does the same for the first turn of a new game.
pub fn Fixture.after(self, rules: Str, level: Str, input: Input) -> Text {
  var game = @start(rules, level)
  play(edit game, input)
}

// Returns the line at which some rules are refused and the reason, or else "accepted".
pub fn Fixture.refusal(self, rules: Str) -> Text {
  _ = Rules.parse(@declarations + rules) catch error { return "{error}" }
  "accepted"
}
