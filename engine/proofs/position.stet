// Why it's enough to check the words that have new bits, and why a turn that was legal on one board
// is legal on others.
part of position

pub proof fn agree_through(
  these: [u64],
  middle: [u64],
  those: [u64],
  mask: [u64],
  narrower: [u64],
) {
  require agree(these, middle, mask) and agree(middle, those, narrower) and covers(mask, narrower)
  claim agree(these, those, narrower)
}

pub proof fn covers_more(mask: [u64], narrower: [u64], index: Int, bits: u64) {
  require covers(mask, narrower) and 0 <= index < mask.size
  claim covers(mask.with_item_at(index, mask[index] | bits), narrower)
}

proof fn added_is_legal(
  layout: Layout,
  before: [u64],
  after: [u64],
  layer: Layer,
  word: Int,
  object: Int,
  added: u64,
) {
  require is_legal_at(layout, before, layer, word) and added & layout.off_board(word) == 0
  require cells(layout, after, object, word) == cells(layout, before, object, word) | added
  require every other in layer.first..layer.end {
    other == object
      or (cells(layout, after, other, word) == cells(layout, before, other, word)
        and cells(layout, before, other, word) & added == 0)
  }

  claim is_legal_at(layout, after, layer, word)
}

spec fn occupancy(layout: Layout, position: [u64], first: Int, end: Int, word: Int) -> u64 {
  decreases end - first

  if end <= first { return 0 }
  occupancy(layout, position, first, end - 1, word) | cells(layout, position, end - 1, word)
}

proof fn avoids_each(layout: Layout, position: [u64], first: Int, end: Int, word: Int, mask: u64) {
  decreases end - first
  claim (occupancy(layout, position, first, end, word) & mask == 0)
    == every object in first..end { cells(layout, position, object, word) & mask == 0 }

  if first < end { avoids_each(layout, position, first, end - 1, word, mask) }
}

spec fn is_cleared(layout: Layout, legal: [u64], position: [u64], index: Int) -> Bool {
  require position.size == legal.size == layout.board_size() and 0 <= index < legal.size

  (object, word) = layout.locate(index)
  position[index] & ~legal[index] == 0
    or is_legal_at(layout, position, layout.layer_of[object], word)
}

proof fn cleared_is_legal(layout: Layout, legal: [u64], position: [u64]) {
  require is_legal(layout, legal) and position.size == legal.size
  require every index in 0..legal.size { is_cleared(layout, legal, position, index) }
  claim is_legal(layout, position)

  prove every layer in layout.layers {
    every word in 0..layout.plane_size { is_legal_at(layout, position, layer, word) }
  } by {
    prove every object in layer.first..layer.end {
      is_legal_at(layout, position, layer, word)
        or cells(layout, position, object, word) & ~cells(layout, legal, object, word) == 0
    }
  }
}

pub spec fn is_shown(layout: Layout, board: [u64], mask: [u64], change: Change) -> Bool {
  change.index < layout.board_size() and {
    (object, word) = layout.locate(change.index)
    shows(layout, board, mask, layout.layer_of[object], word, change.bits)
  }
}

// Whether each legal board that agrees with this one in a mask has the same objects in some cells.
spec fn shows(
  layout: Layout,
  board: [u64],
  mask: [u64],
  layer: Layer,
  word: Int,
  bits: u64,
) -> Bool {
  every other: List<u64> {
    if is_legal(layout, other) and is_legal(layout, board) and agree(other, board, mask) {
      every object in layer.first..layer.end {
        (cells(layout, other, object, word) ^ cells(layout, board, object, word)) & bits == 0
      }
    }
  }
}

proof fn one_shows(
  layout: Layout,
  board: [u64],
  mask: [u64],
  layer: Layer,
  word: Int,
  object: Int,
  bits: u64,
) {
  require layout.layers.has(layer)
    and 0 <= word < layout.plane_size
    and layer.first <= object < layer.end
  require shows(layout, board, mask, layer, word, bits)
  claim shows(
    layout,
    board,
    mask,
    layer,
    word,
    bits | (cells(layout, board, object, word) & cells(layout, mask, object, word)),
  )

  here = cells(layout, board, object, word) & cells(layout, mask, object, word)
  prove every other: List<u64> {
    if is_legal(layout, other) and is_legal(layout, board) and agree(other, board, mask) {
      every each_one in layer.first..layer.end {
        (cells(layout, other, each_one, word) ^ cells(layout, board, each_one, word)) & here == 0
      }
    }
  } by {
    prove 0 <= object * layout.plane_size + word < layout.board_size()
    prove if agree(other, board, mask) { here & ~cells(layout, other, object, word) == 0 }
    prove if is_legal(layout, other) { is_legal_at(layout, other, layer, word) }
    prove if is_legal(layout, board) { is_legal_at(layout, board, layer, word) }
  }
}

// Whether a turn leaves a legal position on every legal board that agrees with this one in a mask.
pub spec fn stays_legal(layout: Layout, board: [u64], mask: [u64], changes: [Change]) -> Bool {
  opaque
  every before: List<u64> {
    every after: List<u64> {
      if is_legal(layout, before)
          and agree(before, board, mask)
          and leads_to(before, changes, after) {
        is_legal(layout, after)
      }
    }
  }
}

pub proof fn shown_stays_legal(
  layout: Layout,
  board: [u64],
  mask: [u64],
  changes: [Change],
  next: [u64],
) {
  require is_legal(layout, board) and leads_to(board, changes, next) and is_legal(layout, next)
  require every change in changes { is_shown(layout, board, mask, change) }
  claim stays_legal(layout, board, mask, changes)

  prove every before: List<u64> {
    every after: List<u64> {
      if is_legal(layout, before)
          and agree(before, board, mask)
          and leads_to(before, changes, after) {
        is_legal(layout, after)
      }
    }
  } by {
    carries_over(layout, board, mask, changes, next, before, after)
  }
}

proof fn carries_over(
  layout: Layout,
  board: [u64],
  mask: [u64],
  changes: [Change],
  next: [u64],
  before: List<u64>,
  after: [u64],
) {
  require is_legal(layout, board) and leads_to(board, changes, next) and is_legal(layout, next)
  require every change in changes { is_shown(layout, board, mask, change) }
  require is_legal(layout, before)
    and agree(before, board, mask)
    and leads_to(before, changes, after)
  claim is_legal(layout, after)

  prove every layer in layout.layers {
    every word in 0..layout.plane_size { is_legal_at(layout, after, layer, word) }
  } by {
    prove every object in layer.first..layer.end {
      flips_alike(layout, board, next, before, after, layer, word, object)
    } by {
      one_flips_alike(layout, board, mask, changes, next, before, after, layer, word, object)
    }

    carries_over_at(layout, board, next, before, after, layer, word)
  }
}

// Whether an object's word has the same bits flipped in two turns, in cells where they started
// alike.
spec fn flips_alike(
  layout: Layout,
  board: [u64],
  next: [u64],
  before: [u64],
  after: [u64],
  layer: Layer,
  word: Int,
  object: Int,
) -> Bool {
  flips = cells(layout, board, object, word) ^ cells(layout, next, object, word)
  cells(layout, after, object, word) == cells(layout, before, object, word) ^ flips
    and every other in layer.first..layer.end {
      (cells(layout, before, other, word) ^ cells(layout, board, other, word)) & flips == 0
    }
}

proof fn one_flips_alike(
  layout: Layout,
  board: [u64],
  mask: [u64],
  changes: [Change],
  next: [u64],
  before: List<u64>,
  after: [u64],
  layer: Layer,
  word: Int,
  object: Int,
) {
  require is_legal(layout, board) and leads_to(board, changes, next)
  require every change in changes { is_shown(layout, board, mask, change) }
  require is_legal(layout, before)
    and agree(before, board, mask)
    and leads_to(before, changes, after)
  require layout.layers.has(layer)
    and 0 <= word < layout.plane_size
    and layer.first <= object < layer.end
  claim flips_alike(layout, board, next, before, after, layer, word, object)

  index = object * layout.plane_size + word
  prove layout.locate(index) == (object, word)
  prove layout.layer_of[object] == layer
  if changes.first_where(change => change.index == index) is some(change) {
    prove board[index] ^ next[index] == change.bits
  } else {
    prove board[index] == next[index] and before[index] == after[index]
  }
}

proof fn carries_over_at(
  layout: Layout,
  board: [u64],
  next: [u64],
  before: [u64],
  after: [u64],
  layer: Layer,
  word: Int,
) {
  require is_legal_at(layout, before, layer, word) and is_legal_at(layout, next, layer, word)
  require every object in layer.first..layer.end {
    flips_alike(layout, board, next, before, after, layer, word, object)
  }

  claim is_legal_at(layout, after, layer, word)
}
