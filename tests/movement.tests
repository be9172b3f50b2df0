import gridrules { Game, Input, Rules }
import random
import ./helpers { crates, drawing }

test "the input moves the player" {
  expect crates.after("", ".../.P./...", :up) == "changed .P./.../..."
  expect crates.after("", ".../.P./...", :down) == "changed .../.../.P."
  expect crates.after("", ".../.P./...", :left) == "changed .../P../..."
  expect crates.after("", ".../.P./...", :right) == "changed .../..P/..."
  expect crates.after("", ".../.P./...", :wait) == "unchanged .../.P./..."
}

test "an object is blocked by its own layer, and by no other" {
  var game = crates.start("", "#PtC")
  expect game.step(:left) == :unchanged
  expect game.step(:right) == :changed and drawing(game) == "#.pC"
  expect game.step(:right) == :unchanged and drawing(game) == "#.pC"
}

test "a cell whose objects have no symbol is drawn as a question mark" {
  expect crates.after("", "P~", :right) == "changed .?"
}

test "nothing leaves the board, or wraps around to another row" {
  expect crates.after("", "P", each(Input.all)) == "unchanged P"
  expect crates.after("", ".P/..", each(Input.up, Input.right)) == "unchanged .P/.."
  expect crates.after("", "../P.", each(Input.down, Input.left)) == "unchanged ../P."
}

test "a line moves together, or waits together" {
  expect crates.after("", "PPP.PP#", :right) == "changed .PPPPP#"
  expect crates.after("player Load", "P/C/./B", :up) == "changed P/C/B/."
}

test "a player crosses from word to word" {
  width = each(8, 63, 64, 65, 200)
  empty = ".".repeat(width)
  level = "P{empty[1..]}" + "/{empty}".repeat(9)
  var game = crates.start("", level)
  for input in [Input.right, Input.down, Input.left, Input.up] {
    var moves = 0
    while game.step(input) == :changed { moves += 1 }
    expect moves == if input is :right | :left { width - 1 } else { 9 }
  }

  expect drawing(game) == level
}

test "a line of a million players moves without going over the board for each" {
  line = "P".repeat(1_000_000)
  expect crates.after("", "{line}.", :right) == "changed .{line}"
}

const belts = """
  layer Up Down Left Right
  layer Crate
  symbol ^ = Up Crate
  symbol v = Down Crate
  symbol < = Left Crate
  symbol > = Right Crate
  symbol C = Crate
  [ Up Crate ] -> [ Up up Crate ]
  [ Down Crate ] -> [ Down down Crate ]
  [ Left Crate ] -> [ Left left Crate ]
  [ Right Crate ] -> [ Right right Crate ]
  """

// Returns every cell of a board, along a path that winds to and fro from one of its corners.
fn winding_path(edit rng: random.Rng, width: Int, height: Int) -> List<Int> {
  (by_rows, mirrors, flips) = (rng.chance(0.5), rng.chance(0.5), rng.chance(0.5))
  length = if by_rows { width } else { height }
  List.filled_by(width * height, n => {
    lane = n / length
    along = if lane % 2 == 0 { n % length } else { length - 1 - n % length }
    (x, y) = if by_rows { (along, lane) } else { (lane, along) }
    (if flips { height - 1 - y } else { y }) * width + if mirrors { width - 1 - x } else { x }
  })
}

// This sets no time limit, since it's stet's own limit on steps that fails a turn that's too slow.
test "lines that fill a large board move in good time, however they wind" {
  var rng = random.new(each(0..12))
  width = [1, 2, 64, 700, 10_000, 500_000][rng.below(6)]
  height = 500_000 / width
  path = winding_path(edit rng, width, height)
  heads = List.filled_by(rng.below(3), _ => rng.below(path.size)) + [path.size - 1]

  // Each line's last cell is empty, and the others are belts that lead to it.
  var cells = List<u8>.filled(path.size, '.')
  for n, cell in path {
    if heads.has(n) { continue }
    cells[cell] = match path[n + 1] - cell {
      step if step == width => 'v'
      step if step == -width => '^'
      1 => '>'
      else => '<'
    }
  }

  var game =
    Game.new(Rules.parse(belts), cells.chunks(width).map(row => row.utf8_lossy()).join("\n"))
  expect game.step(:wait) == :changed
  plane = game.plane("Crate") else panic("Crate is declared")
  for n, cell in path {
    is_tail = n == 0 or heads.has(n - 1)
    expect ((plane[cell / 64] >> (cell % 64)) & 1 == 0) == is_tail
  }
}

test "two lines that zigzag down side by side both move, however often a word is left" {
  pairs = each(1, 8, 100, 1000)
  var game = Game.new(Rules.parse(belts), ">vv<\nv<>v\n".repeat(pairs) + "....")
  expect game.step(:wait) == :changed
  expect game.draw() == "?vv?\nv<>v\n" + ">vv<\nv<>v\n".repeat(pairs - 1) + "C..C"
}
