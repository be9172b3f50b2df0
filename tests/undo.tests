import gridrules { Input }
import ./helpers { rows, start }

test "undo goes back through every board, and stops at the first" (inputs: List<Input>) {
  var game = start("", "P.#. .P.t #..P"), boards = List<Text>()
  for input in inputs {
    before = rows(game)
    if game.step(input) == :changed { boards.push(before) }
    expect game.undo_depth() == boards.size
  }

  for board in reverse boards { expect game.undo() and rows(game) == board }
  expect not game.undo() and game.undo_words() == 0 and rows(game) == "P.#. .P.t #..P"
}

test "play goes on from the board that undo gave back" {
  var game = start("", ".P..")
  expect game.step(:right) == :changed and game.undo()
  expect game.step(:left) == :changed and rows(game) == "P..."
}

test "a turn stores only the words that it changed" {
  var game = start("", "P{".".repeat(63)}" + " {"t".repeat(64)}".repeat(63))
  expect game.step(:up) == :unchanged and game.undo_words() == 0
  expect game.step(:right) == :changed and game.undo_words() == 1
  expect game.step(:down) == :changed and game.undo_words() == 3
}

test "a word that's changed and changed back isn't stored" {
  // Each row is a word, and the middle player's place is taken by the one behind.
  var game = start("", ["P", "P", "."].map(first => first + ".".repeat(63)).join(" "))
  expect game.step(:down) == :changed and game.undo_words() == 2
}
