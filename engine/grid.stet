// The shape of a level. A *plane* has one bit for each cell, in reading order with no gaps, so the
// cell at (x, y) is bit `y * width + x`, and an 8 by 8 level takes one word.

// Wherever directions compete, they do so in this order.
pub table Direction | dx: Int | dy: Int {
  up                | 0       | -1
  down              | 0       | 1
  left              | -1      | 0
  right             | 1       | 0
}

const clockwise = [Direction.up, Direction.right, Direction.down, Direction.left]

pub fn Direction.turned(self, quarters_clockwise: Int) -> Direction {
  start = clockwise.find(self) else panic("every direction is listed")
  clockwise[(start + quarters_clockwise).floor_mod(4)]
}

pub data Grid { width: Size, height: Size } where width > 0, height > 0

// Returns the number of words in a plane.
pub fn Grid.plane_size(self) -> Int { (@width * @height).ceil_div(64) }

// Returns a cell's position in a row of planes, in bits.
pub fn Grid.address(self, plane: Int, x: Int, y: Int) -> Int {
  require @has(x, y)

  plane * @plane_size() * 64 + y * @width + x
}

// Returns how many bits lie between a cell and its neighbor.
pub fn Grid.stride(self, direction: Direction) -> Int { direction.dy * @width + direction.dx }

// Returns a plane of the cells that have at least this many more behind them and ahead of them.
// Masking by it is what keeps a shift from wrapping around an edge.
pub fn Grid.cells_with_room(self, direction: Direction, behind: Int, ahead: Int) -> List<u64> {
  var plane = List.filled(@plane_size(), u64(0))
  for y in 0..@height {
    for x in 0..@width {
      if @has(x - behind * direction.dx, y - behind * direction.dy)
          and @has(x + ahead * direction.dx, y + ahead * direction.dy) {
        set_bit(edit plane, y * @width + x)
      }
    }
  }

  plane
}

pub fn Grid.has(self, x: Int, y: Int) -> Bool { 0 <= x < @width and 0 <= y < @height }

pub fn has_bit(words: [u64], address: Int) -> Bool {
  (words[address >> 6] >> (address & 63)) & 1 == 1
}

pub fn set_bit(edit words: [u64], address: Int) { words[address >> 6] |= u64(1) << (address & 63) }

pub type Shift = Int where 0 <= it < 64

// A distance in bits, as whole words and a remainder, so that a turn needn't divide it up.
pub data Offset { words: Int, shift: Shift }

pub inline fn Offset.new(bits: Int) -> Offset { Offset { words: bits >> 6, shift: bits & 63 } }

// Returns the 64 bits that start at an offset from a word.
pub inline fn window(words: [u64], word: Int, offset: Offset) -> u64 {
  join(words[word + offset.words], words[word + offset.words + 1], offset.shift)
}

// A search looks at this many words at once, in a vector.
pub const row_size = 8

pub type Row = [u64; row_size]

// Returns the windows for a row of words.
pub inline fn windows(words: [u64], word: Int, offset: Offset) -> Row {
  near = words[word + offset.words..][..row_size + 1]
  var row = [u64(0); row_size]
  for k in 0..row_size { row[k] = join(near[k], near[k + 1], offset.shift) }
  row
}

// Returns a bit for each word of a row that isn't 0.
pub inline fn occupied_words(row: Row) -> u8 {
  var words: u8 = 0
  for k in 0..row_size {
    words |= if row[k] != 0 { u8(1) << k } else { 0 }
  }

  words
}

// Returns the 64 bits that start partway through `low` and go on into `high`.
pub inline fn join(low: u64, high: u64, shift: Shift) -> u64 {
  claim every i in 0..64 {
    bit(result, i) == (bit(low, shift + i) or bit(high, shift + i - 64))
  } by bits

  (low >> shift) | ((high <<% 1) <<% (63 - shift))
}

// Spreads 64 bits over two words, starting partway through the first.
pub inline fn split(bits: u64, shift: Shift) -> (u64, u64) {
  claim every i in 0..64 {
    bit(result.0, i) == bit(bits, i - shift) and bit(result.1, i) == bit(bits, 64 + i - shift)
  } by bits

  (bits <<% shift, (bits >> 1) >> (63 - shift))
}

pub spec fn bit(word: u64, index: Int) -> Bool { 0 <= index < 64 and (word >> index) & 1 == 1 }
