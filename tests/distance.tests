// Rules that act at a distance: those with several rows, and those with a gap.
import gridrules { Game, Input, Rules }
import random

const declarations = """
  layer Switch In Out Key
  layer Player Crate Wall Door Eye
  group Solid = Player Crate Wall Door Eye
  player Player
  symbol @ = Player
  symbol $ = Crate
  symbol # = Wall
  symbol D = Door
  symbol E = Eye
  symbol s = Switch
  symbol k = Key
  symbol i = In
  symbol o = Out
  symbol * = Switch Crate
  symbol I = In Player
  symbol O = Out Player
  [ > Player | Crate ] -> [ > Player | > Crate ]

  """

// A level's rows are separated by slashes.
fn start(rules: Str, level: Str, max_rounds: Size = 1000) -> Game {
  Game.new(Rules.parse(declarations + rules), level.replace("/", "\n"), max_rounds)
}

// Plays a turn, and returns its outcome and the board.
fn play(edit game: Game, input: Input) -> Text {
  outcome = game.step(input)
  "{outcome} {game.draw().replace("\n", "/")}"
}

fn after(rules: Str, level: Str, input: Input) -> Text {
  var game = start(rules, level)
  play(edit game, input)
}

const opens = "late [ Switch Crate ] [ Door ] -> [ Switch Crate ] [ ]"

test "one switch opens every door in one try" {
  var game = start(opens, "@$sDD/DDDDD", max_rounds: 1)
  expect game.step(:wait) == :unchanged
  expect play(edit game, :right) == "changed .@*../....."
  expect game.undo() and game.draw() == "@$sDD\nDDDDD"
}

test "a condition may overlap the row that changes, and is only needed as the try begins" {
  rule = "late [ Switch Crate ] [ Crate ] -> [ Switch Crate ] [ ]"
  expect after(rule, "*$$", :wait) == "changed s.."
}

test "every condition has to be found, and they may overlap each other" {
  rule = "[ Crate ] [ Door ] [ Switch ] [ Key ] -> [ Crate ] [ ] [ Switch ] [ Key ]"
  expect after(rule, "*kD", :wait) == "changed *k."
  expect after(rule, each("$kD", "skD", "*.D"), :wait).starts_with("unchanged")
}

test "a rule's rows all lie in the direction that's being tried" {
  rule = "[ > Player | Wall ] [ Crate | Door ] -> cancel"
  expect after(rule, "@#./.$D", :right) == "canceled @#./.$D"
  expect after(rule, "@#$/..D", :right) == "unchanged @#$/..D"
}

test "the doors shut again when the last switch is left, as README.md shows" {
  rules = """
    layer Doorway
    symbol d = Doorway Door
    symbol _ = Doorway
    symbol S = Switch Player
    late [ Doorway no Solid ] -> [ Doorway Door ]
    {opens}
    """
  var game = start(rules, "@$s.d/s...d")
  expect play(edit game, :right) == "changed .@*._/s..._"
  expect game.step(:wait) == :unchanged
  expect play(edit game, :right) == "changed ..S$d/s...d"
}

test "a rule of conditions alone does nothing" {
  expect after("[ Key ] [ Door no Key ] -> [ Key ] [ Door ]", "kD", :wait) == "unchanged kD"
}

test "one key opens one door" {
  var game = start("late [ Player Key ] [ Door ] -> [ Player ] [ ]", "@kkD/D..D")
  expect play(edit game, :right) == "changed .@k./D..D"
  expect play(edit game, :right) == "changed ..@./...D"
}

test "a match's two places can't share a cell" {
  var game = start("[ Crate ] [ Crate ] -> [ ] [ ]", "$$$")
  expect play(edit game, :wait) == "changed ..$" and game.step(:wait) == :unchanged
}

const teleports = "late [ Player In ] [ Out no Solid ] -> [ In ] [ Out Player ]"

test "a teleporter's one exit goes to the first player" {
  var game = start(teleports, "@i#o/@i#.")
  expect play(edit game, :right) == "changed .i#O/.I#."
  expect play(edit game, :down) == "changed .i#O/.i#@"
}

test "teleporting to and fro is endless" {
  back = "+ late [ Player Out ] [ In no Solid ] -> [ Out ] [ In Player ]"
  expect after("{teleports}\n{back}", "@i#o", :right) == "endless @i#o"
}

test "a place that wouldn't change is only taken with one that would" {
  rule = "right [ Crate ] [ Key ] -> [ Crate Switch ] [ Key Eye ]\nsymbol K = Key Eye"
  expect after(rule, "*Kk", :wait) == "changed *KK"
  expect after(rule, "*K", :wait) == "unchanged *K"
  var game = start(rule, "$Kk", max_rounds: 1)
  expect game.step(:wait) == :out_of_rounds
}

test "two changing rows are tried in each direction, even if they're single cells" {
  var game = start("[ Crate ] [ Door ] -> [ ] [ Crate ]", "$DDDD", max_rounds: 1)
  expect play(edit game, :wait) == "changed ....$"
}

const guards = "late [ Eye | ... no Solid | Player ] -> cancel"

test "an eye sees down a corridor, until something is in the way" {
  var game = start(guards, "E..$./..@..")
  expect game.step(:up) == :canceled
  expect game.step(:right) == :changed and game.step(:right) == :changed
  expect play(edit game, :up) == "changed E..$@/....."
}

test "a gap may have no cells" {
  expect after(guards, "E.@", :left) == "canceled E.@"
  expect after(guards, "E@", :wait) == "canceled E@"
}

test "a gap never passes an edge" {
  expect after(guards, "...E/.@..", :left) == "changed ...E/@..."
  expect after(guards, each("..E./@...", "...@/.E..", "E./.@", ".@/E."), :wait)
    .starts_with("unchanged")
  expect after("[ Eye | ... | Key | Door ] -> cancel", "E.k/D..", :wait) == "unchanged E.k/D.."
}

test "a gap can ask for objects and intentions" {
  expect after("[ Eye | ... Key | Door ] -> cancel", "EkkD", :wait) == "canceled EkkD"
  expect after("[ Eye | ...Key | Door ] -> cancel", "Ek.D", :wait) == "unchanged Ek.D"
  expect after("[ Eye | ... > Player | Door ] -> cancel", "E@@D", :right) == "canceled E@@D"
  expect after("[ Eye | ... > Player | Door ] -> cancel", "E@@D", :left) == "unchanged E@@D"
}

test "a row with a gap can be a condition" {
  rule = "[ Eye | ... no Solid | Player ] [ Door ] -> [ Eye | ... | Player ] [ ]"
  expect after(rule, "E..@DD", :wait) == "changed E..@.."
  expect after(rule, "E.D@DD", :wait) == "unchanged E.D@DD"
}

test "only the shortest gap counts, even if rewriting it would change nothing" {
  rule = "[ > Player | ... | Crate ] -> [ > Player | ... | > Crate ]"
  expect after(rule, "@.#$.$.", :right) == "changed .@#.$$."
  expect after(rule.replace_first("Crate", "still Crate"), "@.#$.$.", :right) == "changed .@#.$.$"
}

test "a gap's cells are part of the match, and aren't changed" {
  expect after("horizontal [ Crate | ... | Key ] -> [ | ... | ]", "$$k/k$$", :wait)
    == "changed .$./..$"
  rule = "right [ Eye | ... | Door ] [ Key ] -> [ | ... | Door ] [ ]"
  expect after(rule, "EkD", :wait) == "unchanged EkD"
  expect after(rule, "EkDk", :wait) == "changed .kD."
}

// Rows of so many keys that the engine sweeps the board, and doesn't look from each.
const many_keys = "kkkkk/".repeat(1000)

test "a place that would change is found behind one that wouldn't, among very many" {
  rule = "left [ Key | ... | Door ] [ Crate ] -> [ Key Eye | ... | Door ] [ Crate Switch ]"
  expect after("symbol K = Key Eye\n{rule}", "{many_keys}D$Kk*", :wait)
    == "changed {many_keys}D$KK*"
}

test "a shortcut notices what's in the way of one line of sight, among very many" {
  rule = "right [ Key | ... no Crate | Door ] -> cancel"
  (hidden, seen) = (start(rule, "{many_keys}k$D.."), start(rule, "{many_keys}k.D$."))
  var game = copy hidden
  for _ in 0..600 {
    game.load(hidden.position())
    expect game.step(:wait) == :unchanged
    game.load(seen.position())
    expect game.step(:wait) == :canceled
  }
}

test "a rule that takes a crate from one place to another never loses or copies it" {
  rule = each(
    "[ Crate no Switch ] [ Switch no Solid ] -> [ ] [ Switch Crate ]",
    "[ Switch no Solid | ] [ | Crate no Switch ] -> [ Switch Crate | ] [ | ]",
    "[ Crate no Switch | ... | Switch no Solid ] -> [ | ... | Switch Crate ]",
    "[ | ... | Crate no Switch ] [ Switch no Solid ] -> [ | ... | ] [ Switch Crate ]",
  )

  var rng = random.new(1), moved = 0
  for _ in 0..100 {
    width = 1 + rng.below(70)
    rows = List.filled_by(1 + rng.below(4), _ => {
      List.filled_by(width, _ => ["$", "$", "s", "s", "#", "."][rng.below(6)]).join("")
    })

    var game = start(rule, rows.join("/"))
    crates = game.draw().count("$")
    moved += Int(game.step(:wait) == :changed)
    expect game.draw().count("$") + game.draw().count("*") == crates
  }

  expect moved > 50
}

// Returns why a rule is refused, which has to be at its line.
fn refusal(rule: Str) -> Text {
  _ = Rules.parse(declarations + rule) catch error {
    expect error.line == 18
    return error.message
  }

  "accepted"
}

test "a rule with the wrong rows is refused" {
  expect refusal("[ Key ] [ Door ] -> [ ]").contains("the same number of rows")
  expect refusal("[ Key ] [ Door ] [ Crate ] -> [ ] [ ] [ ]")
    .contains("at most two rows can change")
}

test "a rule with a bad gap is refused" {
  expect refusal(
    each("[ ... | Player ] -> cancel", "[ Eye | ... ] -> cancel", "[ ... ] -> [ ... ]")
  ).contains("a cell on each side")
  expect refusal("[ Eye | ... | Crate | ... | Player ] -> cancel").contains("only have one gap")
  expect refusal("[ Eye | ... | Player ] -> [ Eye | | ]").contains("the same place on both sides")
  expect refusal("[ Eye | | Player ] -> [ Eye | ... | ]").contains("the same place on both sides")
  expect refusal("[ Eye | ... | | ] -> [ Eye | | ... | ]").contains("the same place on both sides")
  expect refusal("[ Eye | ... no Wall | Player ] -> [ Eye | ... Key | Player ]")
    .contains("a bare ...")
  expect refusal("[ Eye | ... no Wall | Key ] -> [ Eye | ... no Wall | ]").contains("a bare ...")
  expect refusal("late [ Eye | ... > Crate | Player ] -> cancel")
    .contains("can't name an intention")
  expect refusal("[ Eye | no Wall ... | Player ] -> cancel").contains("has to begin its cell")
}
