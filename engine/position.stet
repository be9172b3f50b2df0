// What makes a position legal, and the checks of that.
part proofs/position

import ../language/names { Layer }
import ./grid { bit }
import ./history { Change, leads_to }
import ./layout { Layout }
import ./workspace { Workspace }

pub type BadPosition = wrong_size | off_board | shared_cell

BadPosition is Shown {
  fn text(self) -> Text {
    match self {
      :wrong_size => "the position has the wrong number of words for this level"
      :off_board => "the position has an object beyond the last cell"
      :shared_cell => "the position has two objects of one layer in the same cell"
    }
  }
}

// Whether no two objects of one layer share a cell, and no object is beyond the last cell.
pub spec fn is_legal(layout: Layout, position: [u64]) -> Bool {
  position.size == layout.board_size() and every layer in layout.layers {
    every word in 0..layout.plane_size { is_legal_at(layout, position, layer, word) }
  }
}

// The same, for the 64 cells in one word of each of a layer's planes.
pub spec fn is_legal_at(layout: Layout, position: [u64], layer: Layer, word: Int) -> Bool {
  0 <= word < layout.plane_size and every object in layer.first..layer.end {
    cells(layout, position, object, word) & layout.off_board(word) == 0
      and every other in layer.first..object {
        cells(layout, position, object, word) & cells(layout, position, other, word) == 0
      }
  }
}

// Whether two positions are the same in the bits that a mask selects.
pub spec fn agree(these: [u64], those: [u64], mask: [u64]) -> Bool {
  these.size == those.size == mask.size
    and every index in 0..mask.size { (these[index] ^ those[index]) & mask[index] == 0 }
}

// Whether a mask selects all that another does.
pub spec fn covers(mask: [u64], part_of_it: [u64]) -> Bool {
  mask.size == part_of_it.size
    and every index in 0..mask.size { part_of_it[index] & ~mask[index] == 0 }
}

// Returns one word of an object's plane.
pub spec fn cells(layout: Layout, position: [u64], object: Int, word: Int) -> u64 {
  position.get(object * layout.plane_size + word) else 0
}

pub spec fn has_object(layout: Layout, position: [u64], object: Int, cell: Int) -> Bool {
  cell >= 0 and bit(cells(layout, position, object, cell / 64), cell % 64)
}

// Puts an object in a cell that has no other on its layer.
pub fn put(layout: Layout, edit position: [u64], object: Size, cell: Size) {
  proved require is_legal(layout, position)
    and object < layout.object_count
    and cell < layout.cell_count
  proved require every other in layout.layer_of[object].first..layout.layer_of[object].end {
    other == object or not has_object(layout, position, other, cell)
  }

  claim is_legal(layout, position)
  claim every other in 0..layout.object_count {
    every place in 0..layout.cell_count {
      has_object(layout, position, other, place)
        == (has_object(layout, old position, other, place) or (other == object and place == cell))
    }
  }

  (index, added) = (layout.object_plane(object) + cell / 64, u64(1) << (cell % 64))
  prove layout.locate(index) == (object, cell / 64)
  position[index] |= added

  proof added_is_legal(
    layout,
    old position,
    position,
    layout.layer_of[object],
    cell / 64,
    object,
    added,
  )
}

pub fn check(layout: Layout, position: [u64]) fails BadPosition {
  proved require position.size == layout.board_size()
  claim succeeds == is_legal(layout, position)

  for at, layer in layout.layers {
    invariant every done in layout.layers[..at] {
      every word in 0..layout.plane_size { is_legal_at(layout, position, done, word) }
    }

    for word in 0..layout.plane_size {
      invariant every done in 0..word { is_legal_at(layout, position, layer, done) }

      if fault_in(layout, position, layer, word) is some(fault) { fail fault }
    }
  }
}

// Looks at one word of each of a layer's planes.
inline fn fault_in(layout: Layout, position: [u64], layer: Layer, word: Int) -> BadPosition? {
  proved require position.size == layout.board_size()
  proved require layer.end <= layout.object_count and 0 <= word < layout.plane_size
  claim (result is none) == is_legal_at(layout, position, layer, word)

  var occupied: u64 = 0, doubled: u64 = 0
  for object in layer.first..layer.end {
    invariant occupied == occupancy(layout, position, layer.first, object, word)
    invariant (doubled == 0) == every done in layer.first..object {
      every other in layer.first..done {
        cells(layout, position, done, word) & cells(layout, position, other, word) == 0
      }
    }

    here = position[layout.object_plane(object) + word]
    prove here == cells(layout, position, object, word)
    proof avoids_each(layout, position, layer.first, object, word, here)
    doubled |= occupied & here
    occupied |= here
  }

  proof avoids_each(layout, position, layer.first, layer.end, word, layout.off_board(word))
  if doubled != 0 { return :shared_cell }
  if occupied & layout.off_board(word) != 0 { :off_board } else { none }
}

// Checks one word of a position that was made from a legal one. Only a new bit can be at fault.
inline fn passes(layout: Layout, legal: [u64], position: [u64], index: Int) -> Bool {
  proved require position.size == legal.size == layout.board_size() and 0 <= index < legal.size
  claim result == is_cleared(layout, legal, position, index)

  if position[index] & ~legal[index] == 0 { return true }
  (object, word) = layout.locate(index)
  fault_in(layout, position, layout.layer_of[object], word) is none
}

// Checks what the rules have made of a legal board. Only a bug in this package can fail it.
pub inline fn check_turn(layout: Layout, legal: [u64], space: Workspace) {
  proved require is_legal(layout, legal) and space.start == legal
  claim is_legal(layout, space.objects())

  for at, index in space.touched {
    invariant every done in space.touched[..at] {
      done >= legal.size or is_cleared(layout, legal, space.objects(), done)
    }

    if index < legal.size and not passes(layout, legal, space.objects(), index) {
      engine_is_wrong("a turn made an illegal position")
    }
  }

  proof cleared_is_legal(layout, legal, space.objects())
}

// Checks that a mask shows all that a layer has in the cells that a turn changes. The turn is then
// as legal on any board that's the same in those bits. Only a bug in this package can fail it.
pub fn check_shown(layout: Layout, board: [u64], mask: [u64], changes: [Change]) {
  proved require board.size == mask.size == layout.board_size()
  proved require every change in changes { change.index < board.size }
  claim every change in changes { is_shown(layout, board, mask, change) }

  for change in changes {
    (object, word) = layout.locate(change.index)
    if change.bits & ~shown_cells(layout, board, mask, layout.layer_of[object], word) != 0 {
      engine_is_wrong("a shortcut changes a cell that it doesn't check")
    }
  }
}

fn engine_is_wrong(what: Str) -> never { panic("a bug in gridrules: {what}") }

// A cell is shown by the bit of the object that's there, or else by those of all that could be.
inline fn shown_cells(layout: Layout, board: [u64], mask: [u64], layer: Layer, word: Int) -> u64 {
  proved require board.size == mask.size == layout.board_size()
  proved require layout.layers.has(layer) and 0 <= word < layout.plane_size
  claim shows(layout, board, mask, layer, word, result)

  var by_one: u64 = 0, by_all = u64.max_value()
  for object in layer.first..layer.end {
    invariant shows(layout, board, mask, layer, word, by_one)
    invariant every done in layer.first..object { by_all & ~cells(layout, mask, done, word) == 0 }

    index = layout.object_plane(object) + word
    proof one_shows(layout, board, mask, layer, word, object, by_one)
    by_one |= board[index] & mask[index]
    by_all &= mask[index]
  }

  by_one | by_all
}

// How two positions differ: the `plane_bit`s of the planes that do, and whether any fixed bit does.
pub data Difference { planes: u64, has_fixed_bit: Bool }

// Checks a position only where it differs from a legal one.
pub simd fn check_changes(layout: Layout, legal: [u64], position: [u64], fixed: [u64]) -> Difference
    fails BadPosition {
  require position.size == legal.size == fixed.size
  proved require legal.size == layout.board_size()
  claim if is_legal(layout, legal) { succeeds == is_legal(layout, position) }
  claim if succeeds { result.has_fixed_bit or agree(position, legal, fixed) }

  // The caller's position is seldom in the cache, so all of it is asked for at once.
  for index in 0..position.size by 8 { position.prefetch(index) }
  position.prefetch(position.size - 1)

  var planes: u64 = 0, has_fixed_bit = false, start: Size = 0
  while start < legal.size {
    invariant is_legal(layout, position)
      or every done in 0..start { is_cleared(layout, legal, position, done) }
    invariant has_fixed_bit
      or every done in 0..start { (position[done] ^ legal[done]) & fixed[done] == 0 }

    end = min(start + 64, legal.size)
    var words = differing_words(legal[start..end], position[start..end])
    while words != 0 {
      invariant is_legal(layout, position) or every done in start..end {
        has_bit(words, done - start) or is_cleared(layout, legal, position, done)
      }

      invariant has_fixed_bit or every done in 0..end {
        has_bit(words, done - start) or (position[done] ^ legal[done]) & fixed[done] == 0
      }

      index = start + words.trailing_zeros()
      words &= words - 1
      planes |= layout.plane_bit(index)
      if (position[index] ^ legal[index]) & fixed[index] != 0 { has_fixed_bit = true }

      // If there's more than one fault, it's the full check that says which to report.
      if not passes(layout, legal, position, index) { check(layout, position) }
    }

    start = end
  }

  proof if is_legal(layout, legal) and not is_legal(layout, position) {
    cleared_is_legal(layout, legal, position)
  }

  Difference { planes, has_fixed_bit }
}

inline fn differing_words(these: [u64], those: [u64]) -> u64 {
  require these.size == those.size <= 64
  claim every k in 0..64 {
    has_bit(result, k) == (k < these.size and these[k] != those[k])
  }

  var words: u64 = 0, at: Size = 0
  while at + 8 <= these.size {
    var block: u8 = 0
    for k in 0..8 {
      block |= if these[at + k] != those[at + k] { u8(1) << k } else { 0 }
    }

    words |= u64(block) << at
    at += 8
  }

  for rest in at..these.size { words |= u64(these[rest] != those[rest]) << rest }

  words
}
