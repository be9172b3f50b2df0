// The shape of a level. A *plane* has one bit for each cell, in reading order with no gaps, so the
// cell at (x, y) is bit `y * width + x`, and an 8 by 8 level takes one word.
import ./memory { word_bytes }

// Wherever directions compete, they do so in this order.
pub table Direction | dx: Int | dy: Int {
  up                | 0       | -1
  down              | 0       | 1
  left              | -1      | 0
  right             | 1       | 0
}

table clockwise_from(direction: Direction) -> Direction {
  :up    => :right
  :right => :down
  :down  => :left
  :left  => :up
}

pub fn Direction.turned(self, quarters_clockwise: Size) -> Direction {
  var direction = self
  for _ in 0..quarters_clockwise { direction = clockwise_from(direction) }
  direction
}

// The most words that a level's planes may take between them. It's more than any machine has, and
// only keeps the sums in range.
pub const max_level_words = 1 << 49

pub type Words = Int where 0 <= it <= max_level_words
pub type Cells = Int where 0 <= it <= 64 * max_level_words

pub data Grid { width: Cells, height: Cells }
  where width > 0, height > 0, width * height <= 64 * max_level_words

pub fn Grid.cell_count(self) -> Cells { @width * @height }

// Returns the number of words in a plane.
pub fn Grid.plane_size(self) -> Words {
  claim 64 * (result - 1) < @cell_count() <= 64 * result

  @cell_count().ceil_div(64)
}

// Returns a cell's bit in a plane.
pub fn Grid.cell(self, x: Int, y: Int) -> Cells {
  require @has(x, y)
  claim result == y * @width + x and result < @cell_count()

  y * @width + x
}

// Returns a cell's position in a row of planes, in bits.
pub fn Grid.address(self, plane: Size, x: Int, y: Int) -> Size {
  require @has(x, y), plane * @plane_size() <= max_level_words
  claim result == plane * @plane_size() * 64 + @cell(x, y)

  plane * @plane_size() * 64 + @cell(x, y)
}

// Returns how many cells there are in a line from one edge to the other.
pub fn Grid.extent(self, direction: Direction) -> Cells {
  if direction.dx == 0 { @height } else { @width }
}

// Returns how many bits lie between a cell and its neighbor.
pub fn Grid.stride(self, direction: Direction) -> Int {
  claim 0 < result.abs() <= @cell_count()
  claim (@extent(direction) - 1) * result.abs() < @cell_count()

  direction.dy * @width + direction.dx
}

// Returns how many cells there are between a cell and the edge, in a direction.
pub inline fn Grid.room_ahead(self, direction: Direction, cell: Int) -> Cells {
  proved require 0 <= cell < @cell_count()
  claim result < @extent(direction)
  claim 0 <= cell + result * @stride(direction) < @cell_count()
  claim every steps: Size {
    (steps <= result)
      == @has(cell % @width + steps * direction.dx, cell / @width + steps * direction.dy)
  }

  match direction {
    :up => cell / @width
    :down => @height - 1 - cell / @width
    :left => cell % @width
    :right => @width - 1 - cell % @width
  }
}

// Numbers the cells a line at a time, and each line in a direction. So the cells of a row that lies
// that way have consecutive numbers.
pub inline fn Grid.number_along(self, direction: Direction, cell: Int) -> Cells {
  proved require 0 <= cell < @cell_count()
  claim result < @cell_count()

  number = if direction.dx == 0 { cell % @width * @height + cell / @width } else { cell }
  if direction.dx + direction.dy > 0 { number } else { @cell_count() - 1 - number }
}

// Returns a plane of the cells that have at least this many more behind them and ahead of them.
// Masking by it is what keeps a shift from wrapping around an edge.
pub fn Grid.cells_with_room(self, direction: Direction, behind: Cells, ahead: Cells) -> List<u64> {
  spec back = -behind * @stride(direction)
  spec front = ahead * @stride(direction)
  proved require behind + ahead <= @extent(direction)
  claim result.size == @plane_size()
  claim is_between(result, -min(back, front), @cell_count() - max(back, front))

  // These are how many cells have no room at the start of the plane, and at its end.
  stride = @stride(direction)
  (first, last) = if stride > 0 {
    (behind * stride, ahead * stride)
  } else {
    (-ahead * stride, -behind * stride)
  }

  var plane = List.filled(@plane_size(), u64.max_value())
  clear_bits(edit plane, 0, first)
  clear_bits(edit plane, @cell_count() - last, 64 * plane.size)
  if direction.dx == 0 or first + last == 0 { return plane }
  for y in 1..@height {
    clear_bits(edit plane, y * @width - last, y * @width + first)
  }

  plane
}

// Returns one word of a plane that leaves out the cells from which a step would wrap around to
// another row.
pub inline fn Grid.word_with_room(self, direction: Direction, word: Words) -> u64 {
  var cells = u64.max_value()
  if direction.dx == 0 { return cells }
  edge = if direction.dx < 0 { 0 } else { @width - 1 }
  for k in (edge - 64 * word).floor_mod(@width)..64 by @width { cells &= ~(u64(1) << k) }

  cells
}

// Whether all of a plane's cells are in a range.
pub spec fn is_between(plane: [u64], from: Int, to: Int) -> Bool {
  every word, bits in plane {
    every k in 0..64 { not bit(bits, k) or from <= 64 * word + k < to }
  }
}

// Whether the bits of a word are all in a range, if its lowest is at `base`.
pub spec fn lands_in(bits: u64, base: Int, from: Int, to: Int) -> Bool {
  bits == 0 or (from <= base + bits.trailing_zeros() and base + 63 - bits.leading_zeros() < to)
}

pub proof fn part_lands_in(plane: [u64], word: Int, bits: u64, from: Int, to: Int) {
  require is_between(plane, from, to) and 0 <= word < plane.size and bits & ~plane[word] == 0
  claim lands_in(bits, 64 * word, from, to)

  if bits != 0 {
    prove bit(plane[word], bits.trailing_zeros())
      and bit(plane[word], 63 - bits.leading_zeros()) by bits
  }
}

pub fn Grid.has(self, x: Int, y: Int) -> Bool { 0 <= x < @width and 0 <= y < @height }

pub fn has_bit(words: [u64], address: Int) -> Bool {
  proved require 0 <= address < 64 * words.size

  (words[address >> 6] >> (address & 63)) & 1 == 1
}

// Returns the first bit that's set, at or after an address.
pub fn next_bit(words: [u64], from: Int) -> Int? {
  proved require from >= 0
  claim if result is some(address) { from <= address < 64 * words.size }

  if from / 64 >= words.size { return none }
  rest = words[from / 64] >> (from % 64)
  if rest != 0 { return from + rest.trailing_zeros() }
  word = try next_occupied(words, from / 64 + 1)
  64 * word + words[word].trailing_zeros()
}

// Returns the first word that isn't empty, at or after `from`.
pub inline fn next_occupied(plane: [u64], from: Size) -> Int? {
  claim if result is some(word) { from <= word < plane.size and plane[word] != 0 }

  var at = from
  while at + 16 <= plane.size {
    var cells: u64 = 0
    for k in 0..16 { cells |= plane[at + k] }
    if cells != 0 { break }
    at += 16
  }

  for word in at..plane.size {
    if plane[word] != 0 { return word }
  }

  none
}

// Returns the 64 bits of a plane that start at a cell. Those beyond its ends are 0.
pub inline fn bits_from(plane: [u64], cell: Int) -> u64 {
  join(plane.get(cell >> 6) else 0, plane.get((cell >> 6) + 1) else 0, cell & 63)
}

fn clear_bits(edit words: [u64], from: Int, to: Int) {
  proved require 0 <= from <= to <= 64 * words.size
  claim every word, bits in words {
    every k in 0..64 {
      bit(bits, k) == (bit((old words)[word], k) and not from <= 64 * word + k < to)
    }
  }

  for address in from..to { words[address >> 6] &= ~(u64(1) << (address & 63)) }
}

pub type Shift = Int where 0 <= it < 64

// A distance in bits, as whole words and a remainder, so that a turn needn't divide it up.
pub data Offset { words: Int, shift: Shift }

pub const offset_bytes = 2 * word_bytes

pub inline fn Offset.new(bits: Int) -> Offset {
  claim result.bits() == bits

  Offset { words: bits >> 6, shift: bits & 63 }
}

pub spec fn Offset.bits(self) -> Int { 64 * @words + @shift }

// Returns the 64 bits that start at an offset from a word.
pub inline fn window(words: [u64], word: Int, offset: Offset) -> u64 {
  proved require 0 <= word + offset.words < words.size - 1

  join(words[word + offset.words], words[word + offset.words + 1], offset.shift)
}

// A search looks at this many words at once, in a vector.
pub const vector_size = 8

pub type Vector = [u64; vector_size]

// Returns the windows for a vector of words.
pub inline fn windows(words: [u64], word: Int, offset: Offset) -> Vector {
  proved require 0 <= word + offset.words < words.size - vector_size

  near = words[word + offset.words..][..vector_size + 1]
  var vector = [u64(0); vector_size]
  for k in 0..vector_size { vector[k] = join(near[k], near[k + 1], offset.shift) }
  vector
}

// Returns a bit for each word of a vector that isn't 0.
pub inline fn occupied_words(vector: Vector) -> u8 {
  var words: u8 = 0
  for k in 0..vector_size {
    words |= if vector[k] != 0 { u8(1) << k } else { 0 }
  }

  words
}

// Returns the 64 bits that start partway through `low` and go on into `high`.
pub inline fn join(low: u64, high: u64, shift: Shift) -> u64 {
  claim every i in 0..64 {
    bit(result, i) == (bit(low, shift + i) or bit(high, shift + i - 64))
  } by bits

  (low >> shift) | ((high <<% 1) <<% (63 - shift))
}

// Spreads 64 bits over two words, starting partway through the first.
pub inline fn split(bits: u64, shift: Shift) -> (u64, u64) {
  claim every i in 0..64 {
    bit(result.0, i) == bit(bits, i - shift) and bit(result.1, i) == bit(bits, 64 + i - shift)
  } by bits

  claim (result.0 != 0) == (bits != 0 and shift + bits.trailing_zeros() < 64) by bits
  claim (result.1 != 0) == (bits != 0 and shift + 63 - bits.leading_zeros() >= 64) by bits

  (bits <<% shift, (bits >> 1) >> (63 - shift))
}

pub spec fn bit(word: u64, index: Int) -> Bool { 0 <= index < 64 and (word >> index) & 1 == 1 }

pub proof fn fewer_ones(some_bits: u64, all_bits: u64) {
  require some_bits & ~all_bits == 0
  claim some_bits == all_bits or some_bits.count_ones() < all_bits.count_ones()
}

pub proof fn has_each_bit(some_bits: u64, all_bits: u64) {
  require every k in 0..64 { not bit(some_bits, k) or bit(all_bits, k) }
  claim some_bits & ~all_bits == 0 by bits
}
