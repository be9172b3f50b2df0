// Checks a position that comes from the caller.
import ../language/names { Layer }
import ./workspace { Layout }

pub type BadPosition = wrong_size | off_board | shared_cell

BadPosition is Shown {
  fn text(self) -> Text {
    match self {
      :wrong_size => "the position has the wrong number of words for this level"
      :off_board => "the position has an object beyond the last cell"
      :shared_cell => "the position has two objects of one layer in the same cell"
    }
  }
}

pub fn check(layout: Layout, position: [u64]) fails BadPosition {
  for layer in layout.layers {
    for word in 0..layout.plane_size {
      if fault_in(layout, position, layer, word) is some(fault) { fail fault }
    }
  }
}

// Looks at one word of each of a layer's planes.
inline fn fault_in(layout: Layout, position: [u64], layer: Layer, word: Int) -> BadPosition? {
  var occupied: u64 = 0, doubled: u64 = 0
  first = layout.object_plane(layer.first) + word
  for index in first..layout.object_plane(layer.end) by layout.plane_size {
    doubled |= occupied & position[index]
    occupied |= position[index]
  }

  if doubled != 0 { return :shared_cell }
  if word * 64 + occupied.bit_width() > layout.cell_count { :off_board } else { none }
}

// Checks a position only where it differs from a good one. Returns the `plane_bit`s of the planes
// that differ.
pub simd fn check_changes(layout: Layout, good: [u64], position: [u64]) -> u64 fails BadPosition {
  require position.size == good.size

  // The caller's position is seldom in the cache, so all of it is asked for at once.
  for index in 0..position.size by 8 { position.prefetch(index) }
  position.prefetch(position.size - 1)

  var planes: u64 = 0
  for start in 0..good.size by 64 {
    end = min(start + 64, good.size)
    var words = differing_words(good[start..end], position[start..end])
    while words != 0 {
      index = start + words.trailing_zeros()
      words &= words - 1
      (object, word) = (index / layout.plane_size, index % layout.plane_size)
      planes |= u64(1) << (object & 63)

      // If there's more than one fault, it's the full check that says which to report.
      if position[index] & ~good[index] != 0
          and fault_in(layout, position, layout.layer_of[object], word) is not none {
        check(layout, position)
      }
    }
  }

  planes
}

inline fn differing_words(these: [u64], those: [u64]) -> u64 {
  require these.size == those.size <= 64

  var words: u64 = 0, at: Size = 0
  while at + 8 <= these.size {
    var block: u8 = 0
    for k in 0..8 {
      block |= if these[at + k] != those[at + k] { u8(1) << k } else { 0 }
    }

    words |= u64(block) << at
    at += 8
  }

  for rest in at..these.size { words |= u64(these[rest] != those[rest]) << rest }
  words
}
