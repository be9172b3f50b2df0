// What a caller sees of the limit on memory. The scripts in test/ measure the memory itself.
import gridrules { Game, Input, Rules, TextError }
import random
import ./helpers { crates }
import ./samples { Style, any_puzzle_in, any_world, puzzle_text, world_text }
import ./texts { group_of, numbered }

fn message_for(limit: Int) -> Text {
  "the game would need more memory than the limit of {limit} bytes"
}

// Returns the line at which some rules are too large, or none if they fit.
fn too_large_at(lines: [Str], limit: Size) -> Int? {
  _ = Rules.parse(lines.join("\n"), limit) catch error {
    expect error.message == message_for(limit)
    return error.line
  }

  none
}

test "rules are refused at the first line that doesn't fit" {
  statement = each(
    "player G",
    "goal no G",
    "[ G ] -> [ ]",
    "+ [ G | G ] -> cancel",
    "[ G | ... G | ] [ G ] -> cancel",
  )
  text = group_of(50) + "[ A0 ] -> [ A1 ]\n" + "\n// a note\n{statement}\n".repeat(200)
  lines = text.lines()
  var latest = 0
  for limit in 40_000..100_000 by 6000 {
    line = too_large_at(lines, limit) else panic("200 copies of G take more")
    expect line > latest and lines[line - 1] == statement
    expect too_large_at(lines[..line - 1], limit) is none
    expect too_large_at(lines[..line], limit) == line
    latest = line
  }
}

test "with no memory to use, even an empty text is refused, at line 1" {
  text = each("", "\n\n", crates.declarations)
  expect Rules.parse(text, 0) fails TextError { line: 1, .. }
}

test "a mistake is reported if it comes before the limit is reached" {
  text = group_of(50) + "player Nobody\n" + "player G\n".repeat(1000)
  expect Rules.parse(text, 100_000) fails TextError { line: 3, .. }
}

test "a level is refused at its last row, whether it's the rows, planes or rules that don't fit" {
  rules =
    Rules.parse(crates.declarations + "[ Player | Crate ] -> [ Crate | Player ]\n".repeat(100))
  level = "\n" + "P{".".repeat(999)}\n\n".repeat(100) + "  \n"
  limit = each(0, 1000, 50_000, 1_000_000)
  _ = Game.new(rules, level, max_bytes: limit) catch error {
    expect error == TextError { line: 200, message: message_for(limit) }
    return
  }

  panic("the masks alone take 5 MB")
}

// If copies were dropped, the limit wouldn't bound the time that's spent compiling them.
test "each copy of a joined rule is paid for" {
  rule = each("right [ A | A ] -> cancel", "[ A ] [ A ] -> cancel")
  rules = Rules.parse("layer A\n{rule}" + "\n+ {rule}".repeat(1000))
  level = "{".".repeat(1000)}\n".repeat(100)
  expect Game.new(rules, level, max_bytes: 5_000_000) fails TextError { line: 100, .. }
}

test "planes of 125 MB are refused under a limit of 100" {
  rules = Rules.parse("layer {numbered("A# ", 1000)}")
  level = "{".".repeat(1000)}\n".repeat(1000)
  expect Game.new(rules, level, max_bytes: 100_000_000) fails TextError { line: 1000, .. }
}

test "only a game that has again pays for the two copies of its planes that passes can need" {
  objects = "layer {numbered("A# ", 100)}\n"
  level = "{".".repeat(1000)}\n".repeat(1000)
  expect Game.new(Rules.parse(objects + "[ A0 ] -> cancel"), level, max_bytes: 75_000_000) succeeds
  expect Game.new(
    Rules.parse(objects + "[ A0 ] -> again"),
    level,
    max_bytes: 95_000_000,
  ) fails TextError { line: 1000, .. }
}

test "Sokoban is played under a limit of 1 MB" {
  sokoban = """
    layer Target
    layer Player Crate Wall
    player Player
    symbol @ = Player
    symbol $ = Crate
    symbol o = Target
    symbol * = Crate Target
    symbol # = Wall
    [ > Player | Crate ] -> [ > Player | > Crate ]
    [ > Crate | Crate ] -> [ > Crate | > Crate ]
    goal all Target on Crate
    """
  var game = Game.new(Rules.parse(sokoban, 1_000_000), "#@$$o#", max_bytes: 1_000_000)
  expect game.step(:right) == :won and game.draw() == "#.@$*#"
  expect game.undo() and game.draw() == "#@$$o#"
}

// Starts a game under about the least limit that both calls accept.
fn start_tightly(text: Str, level: Str) -> Game {
  var limit = 0
  loop {
    limit += 64 + limit / 16
    return Game.new(Rules.parse(text, limit), level, 24, limit) catch error {
      expect error.message == message_for(limit)
      continue
    }
  }
}

test "a game that only just fits plays as it does with memory to spare" {
  var rng = random.new(each(0..40))
  puzzle = any_puzzle_in(edit rng, each(Style.all))
  (text, level) = (puzzle_text(puzzle), world_text(any_world(edit rng)))
  var tight = start_tightly(text, level)
  var roomy = Game.new(Rules.parse(text, Size.largest()), level, 24, Size.largest())

  // This is long enough for shortcuts, which take more than the limit, as undo does.
  for _ in 0..1200 {
    input = Input.all[rng.below(5)]
    expect tight.step(input) == roomy.step(input) and tight.position() == roomy.position()
  }

  expect tight.undo_depth() == roomy.undo_depth() and tight.undo_words() == roomy.undo_words()
}
