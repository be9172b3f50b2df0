import gridrules { Game, Rules }
import ./helpers { bare, crates }

fn meets(goal: Str, level: Str) -> Bool { crates.start(goal, level).is_won() }

test "all" {
  expect meets("goal all Target on Load", "cC.c") and not meets("goal all Target on Load", "cCtc")
  expect meets("goal all Target on Load", "....")
}

test "some and no" {
  expect meets("goal some Load", "..B") and not meets("goal some Load", "P.#")
  expect meets("goal no Load", "P.#") and not meets("goal no Load", "..B")
  expect meets("goal some Crate on Target", "Cc") and not meets("goal some Crate on Target", "Ct")
  expect meets("goal no Crate on Target", "Ct") and not meets("goal no Crate on Target", "Cc")
}

test "every part of the goal has to hold, and there has to be one" {
  goal = "goal some Player\ngoal no Crate"
  expect meets(goal, "P.") and not meets(goal, "PC") and not meets(goal, "..")
  expect not meets("", "P")
}

test "the last cell counts" {
  expect meets("goal some Crate", ".".repeat(each(0, 62, 63, 64, 127)) + "C")
}

test "a turn wins if it changes the board to one that meets the goal" {
  var game = crates.start("goal all Player on Target", "P.t")
  expect game.step(:right) == :changed and game.step(:right) == :won
  expect game.step(:right) == :unchanged and game.is_won()
  expect game.undo() and not game.is_won()
}

test "a bad goal is refused" {
  expect crates.start(
    each("goal all Crate", "goal some Crate on Wall", "goal no Ghost"),
    "P",
  ) fails _
}

const one_layer = "layer A B C\ngroup G = A B\nsymbol a = A\nsymbol b = B\n"

test "all A on B is refused if they're on one layer and have no object in common" {
  (name, other) = each(("A", "B"), ("C", "G"))
  message = "{name} and {other} are on one layer, so they can't share a cell"
  expect bare.refusal("{one_layer}goal {each("all", "some", "no")} {name} on {other}")
    == "line 5: {message}"
}

test "all A on B is accepted if they have an object in common" {
  rules = Rules.parse("{one_layer}goal all G on A")
  expect Game.new(rules, "a.").is_won() and not Game.new(rules, "ab").is_won()
}

// Returns some of the objects of one layer, or some of another's.
fn any_group() -> List<Text> {
  (layer, members) = (each("A", "B"), each(1..8))
  [2, 0, 1].filter(n => (members >> n) & 1 == 1).map(n => "{layer}{n}")
}

test "all X on Y is accepted exactly if some cell with an X can meet it, and is met in just those" {
  (these, those) = (any_group(), any_group())
  var rules = "layer A0 A1 A2\nlayer B0 B1 B2\n", cells = List<List<Text>>()
  rules.add("group X = {these.join(" ")}\ngroup Y = {those.join(" ")}\n")
  for a in ["", "A0", "A1", "A2"] {
    for b in ["", "B0", "B1", "B2"] {
      rules.add("symbol {cells.size.hex(1)} = {a} {b}\n")
      cells.push([a, b])
    }
  }

  rules.add("goal all X on Y")
  has_x = cells.map(cell => these.any(object => cell.has(object)))
  has_y = cells.map(cell => those.any(object => cell.has(object)))
  if not List.filled_by(cells.size, n => has_x[n] and has_y[n]).has(true) {
    expect bare.refusal(rules) == "line 21: X and Y are on one layer, so they can't share a cell"
    return
  }

  for n in 0..cells.size {
    expect Game.new(Rules.parse(rules), n.hex(1)).is_won() == (has_y[n] or not has_x[n])
  }
}
