import ./helpers { crates, drawing }

test "a position has a plane for each object, in reading order" {
  game = crates.start("", "P.c/#.C")
  expect game.position() == [0b100, 0, 0b1, 0b100_100, 0, 0b1_000]
  expect game.plane("Crate") is some([0b100_100]) and game.plane("Load") is none
}

test "play goes on from a position that was loaded, with nothing to undo" {
  var game = crates.start("goal all Player on Target", "P.t")
  _ = game.step(:right)
  saved = copy game.position()
  _ = game.step(:left)
  game.load(saved)
  expect drawing(game) == ".Pt" and not game.undo() and game.undo_words() == 0
  expect game.step(:right) == :won
}

test "a position that breaks the rules is refused, and changes nothing" {
  var game = crates.start("", "P..")
  _ = game.step(:right)
  expect game.load([0, 0, 1]) fails :wrong_size
  expect game.load([0, 0, 0b1000, 0, 0, 0]) fails :off_board
  expect game.load([0, 0, 0b100, 0, 0, 0b110]) fails :shared_cell
  expect drawing(game) == ".P." and game.undo() and drawing(game) == "P.."
}

test "a position may use every bit of its last word" {
  var game = crates.start("", ".".repeat(64))
  game.load([u64.max_value(), 0, 0, u64.max_value(), 0, 0])
  expect drawing(game) == "c".repeat(64)
}

test "a copy of a game plays by itself" {
  game = crates.start("", "P..")
  var other = copy game
  expect other.step(:right) == :changed and drawing(game) == "P.." and drawing(other) == ".P."
}
