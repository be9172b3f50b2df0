// Rules that act at a distance: those with several rows, and those with a gap.
import random
import ./helpers { Fixture, drawing, play }

const doors = Fixture {
  declarations: """
    layer Switch In Out Key
    layer Player Crate Wall Door Eye
    group Solid = Player Crate Wall Door Eye
    player Player
    symbol @ = Player
    symbol $ = Crate
    symbol # = Wall
    symbol D = Door
    symbol E = Eye
    symbol s = Switch
    symbol k = Key
    symbol i = In
    symbol o = Out
    symbol * = Switch Crate
    symbol I = In Player
    symbol O = Out Player
    [ > Player | Crate ] -> [ > Player | > Crate ]

    """,
  max_rounds: 1000,
}

const opens = "late [ Switch Crate ] [ Door ] -> [ Switch Crate ] [ ]"

test "one switch opens every door in one try" {
  var game = doors.start(opens, "@$sDD/DDDDD", max_rounds: 1)
  expect game.step(:wait) == :unchanged
  expect play(edit game, :right) == "changed .@*../....."
  expect game.undo() and drawing(game) == "@$sDD/DDDDD"
}

test "a condition may overlap the row that changes, and is only needed as the try begins" {
  rule = "late [ Switch Crate ] [ Crate ] -> [ Switch Crate ] [ ]"
  expect doors.after(rule, "*$$", :wait) == "changed s.."
}

test "every condition has to be found, and they may overlap each other" {
  rule = "[ Crate ] [ Door ] [ Switch ] [ Key ] -> [ Crate ] [ ] [ Switch ] [ Key ]"
  expect doors.after(rule, "*kD", :wait) == "changed *k."
  expect doors.after(rule, each("$kD", "skD", "*.D"), :wait).starts_with("unchanged")
}

test "a rule's rows all lie in the direction that's being tried" {
  rule = "[ > Player | Wall ] [ Crate | Door ] -> cancel"
  expect doors.after(rule, "@#./.$D", :right) == "canceled @#./.$D"
  expect doors.after(rule, "@#$/..D", :right) == "unchanged @#$/..D"
}

test "the doors shut again when the last switch is left, as README.md shows" {
  rules = """
    layer Doorway
    symbol d = Doorway Door
    symbol _ = Doorway
    symbol S = Switch Player
    late [ Doorway no Solid ] -> [ Doorway Door ]
    {opens}
    """
  var game = doors.start(rules, "@$s.d/s...d")
  expect play(edit game, :right) == "changed .@*._/s..._"
  expect game.step(:wait) == :unchanged
  expect play(edit game, :right) == "changed ..S$d/s...d"
}

test "a rule of conditions alone does nothing" {
  expect doors.after("[ Key ] [ Door no Key ] -> [ Key ] [ Door ]", "kD", :wait) == "unchanged kD"
}

test "one key opens one door" {
  var game = doors.start("late [ Player Key ] [ Door ] -> [ Player ] [ ]", "@kkD/D..D")
  expect play(edit game, :right) == "changed .@k./D..D"
  expect play(edit game, :right) == "changed ..@./...D"
}

test "a match's two places can't share a cell" {
  var game = doors.start("[ Crate ] [ Crate ] -> [ ] [ ]", "$$$")
  expect play(edit game, :wait) == "changed ..$" and game.step(:wait) == :unchanged
}

const teleports = "late [ Player In ] [ Out no Solid ] -> [ In ] [ Out Player ]"

test "a teleporter's one exit goes to the first player" {
  var game = doors.start(teleports, "@i#o/@i#.")
  expect play(edit game, :right) == "changed .i#O/.I#."
  expect play(edit game, :down) == "changed .i#O/.i#@"
}

test "teleporting to and fro is endless" {
  back = "+ late [ Player Out ] [ In no Solid ] -> [ Out ] [ In Player ]"
  expect doors.after("{teleports}\n{back}", "@i#o", :right) == "endless @i#o"
}

test "a place that wouldn't change is only taken with one that would" {
  rule = "right [ Crate ] [ Key ] -> [ Crate Switch ] [ Key Eye ]\nsymbol K = Key Eye"
  expect doors.after(rule, "*Kk", :wait) == "changed *KK"
  expect doors.after(rule, "*K", :wait) == "unchanged *K"
  var game = doors.start(rule, "$Kk", max_rounds: 1)
  expect game.step(:wait) == :out_of_rounds
}

test "two changing rows are tried in each direction, even if they're single cells" {
  var game = doors.start("[ Crate ] [ Door ] -> [ ] [ Crate ]", "$DDDD", max_rounds: 1)
  expect play(edit game, :wait) == "changed ....$"
}

const guards = "late [ Eye | ... no Solid | Player ] -> cancel"

test "an eye sees down a corridor, until something is in the way" {
  var game = doors.start(guards, "E..$./..@..")
  expect game.step(:up) == :canceled
  expect game.step(:right) == :changed and game.step(:right) == :changed
  expect play(edit game, :up) == "changed E..$@/....."
}

test "a gap may have no cells" {
  expect doors.after(guards, "E.@", :left) == "canceled E.@"
  expect doors.after(guards, "E@", :wait) == "canceled E@"
}

test "a gap never passes an edge" {
  expect doors.after(guards, "...E/.@..", :left) == "changed ...E/@..."
  expect doors.after(guards, each("..E./@...", "...@/.E..", "E./.@", ".@/E."), :wait)
    .starts_with("unchanged")
  expect doors.after("[ Eye | ... | Key | Door ] -> cancel", "E.k/D..", :wait)
    == "unchanged E.k/D.."
}

test "a gap can ask for objects and intentions" {
  expect doors.after("[ Eye | ... Key | Door ] -> cancel", "EkkD", :wait) == "canceled EkkD"
  expect doors.after("[ Eye | ...Key | Door ] -> cancel", "Ek.D", :wait) == "unchanged Ek.D"
  expect doors.after("[ Eye | ... > Player | Door ] -> cancel", "E@@D", :right) == "canceled E@@D"
  expect doors.after("[ Eye | ... > Player | Door ] -> cancel", "E@@D", :left) == "unchanged E@@D"
}

test "a row with a gap can be a condition" {
  rule = "[ Eye | ... no Solid | Player ] [ Door ] -> [ Eye | ... | Player ] [ ]"
  expect doors.after(rule, "E..@DD", :wait) == "changed E..@.."
  expect doors.after(rule, "E.D@DD", :wait) == "unchanged E.D@DD"
}

test "only the shortest gap counts, even if rewriting it would change nothing" {
  rule = "[ > Player | ... | Crate ] -> [ > Player | ... | > Crate ]"
  expect doors.after(rule, "@.#$.$.", :right) == "changed .@#.$$."
  expect doors.after(rule.replace_first("Crate", "still Crate"), "@.#$.$.", :right)
    == "changed .@#.$.$"
}

test "a gap's cells are part of the match, and aren't changed" {
  expect doors.after("horizontal [ Crate | ... | Key ] -> [ | ... | ]", "$$k/k$$", :wait)
    == "changed .$./..$"
  rule = "right [ Eye | ... | Door ] [ Key ] -> [ | ... | Door ] [ ]"
  expect doors.after(rule, "EkD", :wait) == "unchanged EkD"
  expect doors.after(rule, "EkDk", :wait) == "changed .kD."
}

// Rows of so many keys that the engine sweeps the board, and doesn't look from each.
const many_keys = "kkkkk/".repeat(1000)

test "a place that would change is found behind one that wouldn't, among very many" {
  rule = "left [ Key | ... | Door ] [ Crate ] -> [ Key Eye | ... | Door ] [ Crate Switch ]"
  expect doors.after("symbol K = Key Eye\n{rule}", "{many_keys}D$Kk*", :wait)
    == "changed {many_keys}D$KK*"
}

test "a shortcut notices what's in the way of one line of sight, among very many" {
  rule = "right [ Key | ... no Crate | Door ] -> cancel"
  (hidden, seen) = (doors.start(rule, "{many_keys}k$D.."), doors.start(rule, "{many_keys}k.D$."))
  var game = copy hidden
  for _ in 0..600 {
    game.load(hidden.position())
    expect game.step(:wait) == :unchanged
    game.load(seen.position())
    expect game.step(:wait) == :canceled
  }
}

test "a rule that takes a crate from one place to another never loses or copies it" {
  rule = each(
    "[ Crate no Switch ] [ Switch no Solid ] -> [ ] [ Switch Crate ]",
    "[ Switch no Solid | ] [ | Crate no Switch ] -> [ Switch Crate | ] [ | ]",
    "[ Crate no Switch | ... | Switch no Solid ] -> [ | ... | Switch Crate ]",
    "[ | ... | Crate no Switch ] [ Switch no Solid ] -> [ | ... | ] [ Switch Crate ]",
  )

  var rng = random.new(1), moved = 0
  for _ in 0..100 {
    width = 1 + rng.below(70)
    rows = List.filled_by(1 + rng.below(4), _ => {
      List.filled_by(width, _ => ["$", "$", "s", "s", "#", "."][rng.below(6)]).join("")
    })

    var game = doors.start(rule, rows.join("/"))
    crates = game.draw().count("$")
    moved += Int(game.step(:wait) == :changed)
    expect game.draw().count("$") + game.draw().count("*") == crates
  }

  expect moved > 50
}

test "a rule with the wrong rows or a bad gap is refused, at its line" {
  (rule, reason) = each(
    ("[ Key ] [ Door ] -> [ ]", "the same number of rows"),
    ("[ Key ] [ Door ] [ Crate ] -> [ ] [ ] [ ]", "at most two rows can change"),
    ("[ ... | Player ] -> cancel", "a cell on each side"),
    ("[ Eye | ... ] -> cancel", "a cell on each side"),
    ("[ ... ] -> [ ... ]", "a cell on each side"),
    ("[ Eye | ... | Crate | ... | Player ] -> cancel", "only have one gap"),
    ("[ Eye | ... | Player ] -> [ Eye | | ]", "the same place on both sides"),
    ("[ Eye | | Player ] -> [ Eye | ... | ]", "the same place on both sides"),
    ("[ Eye | ... | | ] -> [ Eye | | ... | ]", "the same place on both sides"),
    ("[ Eye | ... no Wall | Player ] -> [ Eye | ... Key | Player ]", "a bare ..."),
    ("[ Eye | ... no Wall | Key ] -> [ Eye | ... no Wall | ]", "a bare ..."),
    ("late [ Eye | ... > Crate | Player ] -> cancel", "can't name an intention"),
    ("[ Eye | no Wall ... | Player ] -> cancel", "has to begin its cell"),
  )
  refusal = doors.refusal(rule)
  expect refusal.starts_with("line 18: ") and refusal.contains(reason)
}
