import gridrules { Game, Input, Rules }
import random
import ./helpers { crates }

const statements = [
  "[ > Player | Load ] -> [ > Player | > Load ]",
  "+ horizontal [ moving Load Ice | no Wall ] -> [ Ice | ^ Crate ]",
  "late [ Player Target | | Load ] -> cancel",
  "[ still Load | Target ] -> [ v Barrel Ice | Player ]",
  "late [ Player Target ] [ Ice no Load ] [ Wall ] -> [ Target ] [ Ice Player ] [ Wall ]",
  "[ > Player | ... no Wall | Load ] [ Ice ] -> [ Player | ... | < Load ] [ Crate ]",
  "late down [ Load | no Wall ] -> again",
  "goal all Target on Load",
  "group Floor = Target Ice",
  "symbol x = Wall Ice",
  "layer Fog",
  "player Load",
]

// Swaps a few words of some good lines for others, or for nothing.
fn damaged_text(edit rng: random.Rng) -> Text {
  words = statements[..].join(" ").split(' ').list().map(word => "{word}") + ["", "é", "\n", "//"]
  lines = List.filled_by(1 + rng.below(3), _ => {
    line = statements[rng.below(statements.size)].split(' ').list()
    line
      .map(word => if rng.chance(0.08) { words[rng.below(words.size)] } else { "{word}" })
      .join(" ")
  })

  crates.declarations + lines.join("\n")
}

test "damaged rules are refused at a line of theirs, or else keep the layers apart" {
  var rng = random.new(1), accepted = 0
  for _ in 0..5000 {
    text = damaged_text(edit rng)
    rules = Rules.parse(text) catch error {
      expect crates.declarations.lines().size < error.line <= text.lines().size
      continue
    }

    accepted += 1
    var game = Game.new(rules, "pCB.~\n.c#tP\nB~C.P")
    for input in Input.all {
      _ = game.step(input)

      // This fails if two objects share a cell, or one has left the board.
      var other = copy game
      other.load(game.position())
    }
  }

  expect 500 < accepted < 4500
}

test "no text crashes the readers" (text: Text, drawing: Text) {
  _ = Rules.parse(crates.declarations + text) catch _ {}
  var game = Game.new(Rules.parse(crates.declarations), drawing) catch _ { return }
  _ = game.step(:down)
}

test "a game needn't have any objects" {
  var game = Game.new(Rules.parse(""), "..")
  expect game.step(each(Input.all)) == :unchanged and game.draw() == ".."
}

test "a rule that's longer than the level never matches" {
  rule = "[ {"| ".repeat(300)} > Player ] -> cancel"
  var game = Game.new(Rules.parse(crates.declarations + rule), "P.\n..")
  expect game.step(:down) == :changed and game.step(:right) == :changed
}
