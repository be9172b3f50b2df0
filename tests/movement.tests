import gridrules { Input }
import ./helpers { after, rows, start }

test "the input moves the player" {
  expect after("", "... .P. ...", :up) == ".P. ... ..."
  expect after("", "... .P. ...", :down) == "... ... .P."
  expect after("", "... .P. ...", :left) == "... P.. ..."
  expect after("", "... .P. ...", :right) == "... ..P ..."
  expect after("", "... .P. ...", :wait) == "... .P. ..."
}

test "an object is blocked by its own layer, and by no other" {
  var game = start("", "#PtC")
  expect game.step(:left) == :unchanged
  expect game.step(:right) == :changed and rows(game) == "#.pC"
  expect game.step(:right) == :unchanged and rows(game) == "#.pC"
}

test "a cell whose objects have no symbol is drawn as a question mark" {
  expect after("", "P~", :right) == ".?"
}

test "nothing leaves the board, or wraps around to another row" {
  expect after("", "P", each(Input.all)) == "P"
  expect after("", ".P ..", each(Input.up, Input.right)) == ".P .."
  expect after("", ".. P.", each(Input.down, Input.left)) == ".. P."
}

test "a line moves together, or waits together" {
  expect after("", "PPP.PP#", :right) == ".PPPPP#"
  expect after("player Load", "P C . B", :up) == "P C B ."
}

test "a player crosses from word to word" {
  width = each(8, 63, 64, 65, 200)
  empty = ".".repeat(width)
  level = "P{empty[1..]}" + " {empty}".repeat(9)
  var game = start("", level)
  for input in [Input.right, Input.down, Input.left, Input.up] {
    var moves = 0
    while game.step(input) == :changed { moves += 1 }
    expect moves == if input is :right | :left { width - 1 } else { 9 }
  }

  expect rows(game) == level
}

test "a line of a million players moves without a pass over the board for each" {
  line = "P".repeat(1_000_000)
  expect after("", "{line}.", :right) == ".{line}"
}
