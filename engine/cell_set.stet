// A set of numbered cells that finds its first one in a range in a few steps, however long that is.
import ./grid { Cells, bit }
import ./memory { Price, list, word_bytes }

// The cells' bits come after a bit for each word, which says whether that word has any that are
// set. So a run of empty words is skipped by the same search, on a range that's 64 times shorter.
pub type CellSet { pub readonly size: Cells, words: List<u64> }
  claim @words.size == @size / 63 + 1
  claim every word in 1..@words.size { is_set(@words, word) == (@words[word] != 0) }

spec fn is_set(words: [u64], address: Int) -> Bool {
  0 <= address < 64 * words.size and bit(words[address / 64], address % 64)
}

pub spec fn CellSet.has(self, cell: Int) -> Bool {
  0 <= cell < @size and is_set(@words, @words.size + cell)
}

pub fn cell_set_price(size: Cells) -> Price { list(size / 63 + 1, word_bytes) }

// Makes an empty set, for the cells that are numbered below `size`.
pub fn CellSet.new(size: Cells) -> CellSet {
  claim result.size == size and every cell: Int { not result.has(cell) }

  CellSet { size, words: List.filled(size / 63 + 1, u64(0)) }
}

pub fn CellSet.add(edit self, cell: Int) {
  proved require 0 <= cell < @size
  claim every other: Int { @has(other) == (other == cell or (old self).has(other)) }

  var address = @words.size + cell
  while address != 0 {
    invariant 0 <= address < @words.size or address == @words.size + cell
    invariant address == 0 or address >= @words.size or @words[address] != 0
    invariant every word in 1..@words.size {
      word == address or is_set(@words, word) == (@words[word] != 0)
    }

    invariant every other in 0..@size {
      is_set(@words, @words.size + other)
        == ((old self).has(other) or (other == cell and address < @words.size))
    }

    decreases address

    set_bit(edit @words, address)
    address /= 64
  }
}

inline fn set_bit(edit words: [u64], address: Int) {
  proved require 0 <= address < 64 * words.size
  claim every other: Int {
    is_set(words, other) == (other == address or is_set(old words, other))
  }

  claim every at, word in words { (word != 0) == (at == address / 64 or (old words)[at] != 0) }

  words[address / 64] |= u64(1) << (address % 64)
}

pub fn CellSet.first_in(self, from: Size, to: Size) -> Int? {
  proved require to <= @size
  claim if result is some(first) { from <= first < to and @has(first) }
  claim every cell in from..(result else to) { not @has(cell) }

  (try @first_bit(@words.size + from, @words.size + to)) - @words.size
}

fn CellSet.first_bit(self, from: Int, to: Int) -> Int? {
  proved require 0 <= from and 0 <= to <= 64 * @words.size
  decreases max(to - from, 0)
  claim if result is some(first) { from <= first < to and is_set(@words, first) }
  claim every address in from..(result else to) { not is_set(@words, address) }

  if from >= to { return none }
  bits = @words[from / 64] >> (from % 64)
  first = if bits != 0 {
    from + bits.trailing_zeros()
  } else {
    word = try @first_bit(from / 64 + 1, to.ceil_div(64))
    64 * word + @words[word].trailing_zeros()
  }

  if first < to { first } else { none }
}
