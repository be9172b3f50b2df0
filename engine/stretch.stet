// Some touching cells of a row, which are looked for and rewritten one place at a time.
import bitset { BitSet }
import ../language/rule { Cell, are_on }
import ./footprint { Footprint }
import ./grid { Direction, Grid, is_between, join }
import ./layout { Layout, Shape }
import ./memory { Memory, word_bytes }
import ./search { Placement, Search, are_watched, is_on_board, search_bytes }
import ./workspace { Workspace }
import ./writes { Writes, required_facts, writes_bytes }

// Unlike a Pattern's, its search also finds the places where the writes would change nothing.
pub type Stretch {
  pub readonly search: Search,
  pub readonly writes: Writes,
  // How many bits its first and last cells are from its anchor.
  pub readonly to_first: Int,
  pub readonly to_last: Int,
}

pub const stretch_bytes = search_bytes + writes_bytes + 2 * word_bytes

pub spec fn Stretch.suits(self, shape: Shape, cell_count: Int) -> Bool {
  (lowest, highest) = (min(@to_first, @to_last), max(@to_first, @to_last))
  @search.suits(shape)
    and @writes.suit(shape, @search.fits)
    and -cell_count < lowest <= 0 <= highest < cell_count <= 64 * shape.plane_size
    and is_between(@search.fits, -lowest, cell_count - highest)
}

pub fn Stretch.compile(
  grid: Grid,
  layout: Layout,
  direction: Direction,
  before: [Cell],
  after: [Cell],
  is_late: Bool,
  edit memory: Memory,
) -> Stretch {
  proved require layout.has_grid(grid) and 0 < before.size <= grid.extent(direction)
  proved require after.size == before.size
    and are_on(before, layout.layers)
    and are_on(after, layout.layers)
  claim if succeeds { result.suits(layout.shape(), grid.cell_count()) }

  memory.give_back()
  placement = Placement.new(grid, layout, direction, before)
  clauses = placement.clauses(before, edit memory)
  required = required_facts(clauses, edit memory)
  Stretch {
    writes: Writes.compile(placement, before, after, is_late, required, edit memory),
    search: Search.compile(placement, before, clauses, edit memory),
    to_first: placement.distance(0),
    to_last: placement.distance(before.size - 1),
  }
}

pub fn Stretch.watch(
  edit self,
  players: BitSet,
  edit watched: List<Search>,
  edit memory: Memory,
  shape: ProofOnly<Shape>,
) {
  proved require @search.suits(shape) and are_watched(watched, shape)
  claim @search.suits(shape) and are_watched(watched, shape) and @search.fits == old @search.fits

  @search.watch(players, edit watched, edit memory, shape)
}

// Records where all of its places are, and what would be written over at each.
pub fn Stretch.explain(self, space: Workspace, edit footprint: Footprint) {
  proved require @search.suits(space.shape) and @writes.suit(space.shape, @search.fits)
  proved require footprint.records(space)

  _ = @search.explain(space, edit footprint, @writes.facts)
}

// Records what would be written over at one place.
pub fn Stretch.explain_writes(self, space: Workspace, edit footprint: Footprint, anchor: Int) {
  proved require @search.suits(space.shape) and @writes.suit(space.shape, @search.fits)
  proved require footprint.records(space) and @search.fits_at(anchor)

  for write in @writes.facts {
    footprint.read_bits(anchor / 64, write.offset, u64(1) << (anchor % 64))
  }
}

pub inline fn Stretch.would_change(self, space: Workspace, anchor: Int) -> Bool {
  proved require @search.suits(space.shape) and @writes.suit(space.shape, @search.fits)
  proved require @search.fits_at(anchor)

  @writes.facts.any(write => {
    (space.bits(anchor / 64, write.offset) >> (anchor % 64)) & 1 != u64(write.is_set)
  })
}

// Returns the anchors in one word at which a rewrite would change something.
inline fn Stretch.changes(self, space: Workspace, word: Int) -> u64 {
  proved require @writes.suit(space.shape, @search.fits) and 0 <= word < space.shape.plane_size

  var anchors: u64 = 0
  for write in @writes.facts {
    bits = space.bits(word, write.offset)
    anchors |= if write.is_set { ~bits } else { bits }
  }

  anchors
}

// Returns the first anchor of a place that would change, at or after a cell.
pub fn Stretch.next_changing(self, space: Workspace, from: Size) -> Size? {
  proved require @search.suits(space.shape) and @writes.suit(space.shape, @search.fits)
  claim if result is some(anchor) { anchor >= from and @search.fits_at(anchor) }

  var at = from
  while @search.next_anchor(space, at) is some(anchor) {
    decreases 64 * @search.plane_size - at

    word = anchor / 64
    rest = (@search.matches(space, word) & @changes(space, word)) >> (anchor % 64)
    if rest != 0 { return anchor + rest.trailing_zeros() }
    at = 64 * (word + 1)
  }

  none
}

// Returns which of the 64 cells from one on are the anchors of places, or of those that would
// change. The cells needn't be on the board.
pub inline fn Stretch.anchors_from(self, space: Workspace, cell: Int, must_change: Bool) -> u64 {
  proved require @search.suits(space.shape) and @writes.suit(space.shape, @search.fits)

  low = @anchors_in(space, cell >> 6, must_change)
  if cell & 63 == 0 { return low }
  join(low, @anchors_in(space, (cell >> 6) + 1, must_change), cell & 63)
}

inline fn Stretch.anchors_in(self, space: Workspace, word: Int, must_change: Bool) -> u64 {
  proved require @search.suits(space.shape) and @writes.suit(space.shape, @search.fits)

  if not 0 <= word < @search.plane_size { return 0 }
  anchors = @search.matches(space, word)
  if must_change and anchors != 0 { anchors & @changes(space, word) } else { anchors }
}

pub fn Stretch.rewrite(self, edit space: Workspace, anchor: Int) {
  proved require @search.suits(space.shape) and @writes.suit(space.shape, @search.fits)
  proved require @search.fits_at(anchor)

  @writes.apply(edit space, anchor / 64, u64(1) << (anchor % 64), proof_only(@search.fits))
}
