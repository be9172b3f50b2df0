// The shape of a level. A *plane* has one bit for each cell, in reading order with no gaps, so the
// cell at (x, y) is bit `y * width + x`, and an 8 by 8 level takes one word.

pub data Grid { width: Size, height: Size }

// Returns the number of words in a plane.
pub fn Grid.plane_size(self) -> Int { (@width * @height).ceil_div(64) }

// Returns a cell's position in a row of planes, in bits.
pub fn Grid.address(self, plane: Int, x: Int, y: Int) -> Int {
  require 0 <= x < @width, 0 <= y < @height

  plane * @plane_size() * 64 + y * @width + x
}

pub fn has_bit(words: [u64], address: Int) -> Bool {
  (words[address >> 6] >> (address & 63)) & 1 == 1
}

pub fn set_bit(edit words: [u64], address: Int) { words[address >> 6] |= u64(1) << (address & 63) }
