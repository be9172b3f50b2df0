import gridrules { Game, Input }
import random
import ./helpers { crates, drawing }

test "undo goes back through every board, and stops at the first" (inputs: List<Input>) {
  var game = crates.start("", "P.#./.P.t/#..P"), boards = List<Text>()
  for input in inputs {
    before = drawing(game)
    if game.step(input) == :changed { boards.push(before) }
    expect game.undo_depth() == boards.size
  }

  for board in reverse boards { expect game.undo() and drawing(game) == board }
  expect not game.undo() and game.undo_words() == 0 and drawing(game) == "P.#./.P.t/#..P"
}

test "play goes on from the board that undo gave back" {
  var game = crates.start("", ".P..")
  expect game.step(:right) == :changed and game.undo()
  expect game.step(:left) == :changed and drawing(game) == "P..."
}

test "a turn stores only the words that it changed" {
  var game = crates.start("", "P{".".repeat(63)}" + "/{"t".repeat(64)}".repeat(63))
  expect game.step(:up) == :unchanged and game.undo_words() == 0
  expect game.step(:right) == :changed and game.undo_words() == 1
  expect game.step(:down) == :changed and game.undo_words() == 3
}

test "a word that's changed and changed back isn't stored" {
  // Each row is a word, and the middle player's place is taken by the one behind.
  var game = crates.start("", ["P", "P", "."].map(first => first + ".".repeat(63)).join("/"))
  expect game.step(:down) == :changed and game.undo_words() == 2
}

fn differences(these: [u64], those: [u64]) -> Int {
  List.filled_by(these.size, index => Int(these[index] != those[index])).sum()
}

// Plays a turn, and undoes it if it says that it changed the board, as a solver does.
fn try_and_take_back(edit game: Game, input: Input) {
  before = copy game
  is_changed = game.step(input) is :changed | :won
  expect is_changed == (game.position() != before.position())
  expect game.undo_depth() == before.undo_depth() + Int(is_changed)
  expect game.undo_words() == before.undo_words() + differences(game.position(), before.position())
  if is_changed { expect game.undo() }
  expect game.position() == before.position() and game.is_won() == before.is_won()
  expect game.undo_depth() == before.undo_depth() and game.undo_words() == before.undo_words()
}

test "a turn adds one exact record or none, and undo takes it off, however long the game is" {
  rules = """
    [ > Player | Load ] -> [ > Player | > Load ]
    late [ Barrel Target ] -> cancel
    late [ Player Ice | no Player ] -> [ Ice | Player ]
    late [ Crate Ice | Ice ] -> [ Ice | Crate Ice ]
    goal some Crate on Target
    """
  var game = crates.start(rules, "P.C.t/.B.~~/t.C.."), rng = random.new(each(0..4))
  for _ in 0..400 {
    for input in Input.all { try_and_take_back(edit game, input) }
    _ = game.step(Input.all[rng.below(4)])
  }
}
