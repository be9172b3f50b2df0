// Some touching cells of a row, which are looked for and rewritten one place at a time.
import bitset { BitSet }
import ../language/rule { Cell, are_on }
import ./footprint { Footprint }
import ./grid { Direction, Grid, is_between }
import ./layout { Layout, Shape }
import ./memory { Memory }
import ./search { Placement, Search, are_watched, is_on_board }
import ./workspace { Workspace }
import ./writes { Writes, required_facts }

// Unlike a Pattern's, its search also finds the places where the writes would change nothing.
pub type Stretch {
  pub readonly search: Search,
  pub readonly writes: Writes,
  // How many bits its first and last cells are from its anchor.
  pub readonly to_first: Int,
  pub readonly to_last: Int,
}

pub spec fn Stretch.suits(self, shape: Shape, cell_count: Int) -> Bool {
  (lowest, highest) = (min(@to_first, @to_last), max(@to_first, @to_last))
  @search.suits(shape)
    and @writes.suit(shape, @search.fits)
    and -cell_count < lowest <= 0 <= highest < cell_count <= 64 * shape.plane_size
    and is_between(@search.fits, -lowest, cell_count - highest)
}

pub fn Stretch.compile(
  grid: Grid,
  layout: Layout,
  direction: Direction,
  before: [Cell],
  after: [Cell],
  is_late: Bool,
  edit memory: Memory,
) -> Stretch {
  proved require layout.has_grid(grid) and 0 < before.size <= grid.extent(direction)
  proved require after.size == before.size
    and are_on(before, layout.layers)
    and are_on(after, layout.layers)
  claim if succeeds { result.suits(layout.shape(), grid.cell_count()) }

  memory.give_back()
  placement = Placement.new(grid, layout, direction, before)
  clauses = placement.clauses(before, edit memory)
  required = required_facts(clauses, edit memory)
  Stretch {
    writes: Writes.compile(placement, before, after, is_late, required, edit memory),
    search: Search.compile(placement, before, clauses, edit memory),
    to_first: placement.distance(0),
    to_last: placement.distance(before.size - 1),
  }
}

pub fn Stretch.watch(
  edit self,
  players: BitSet,
  edit watched: List<Search>,
  edit memory: Memory,
  shape: ProofOnly<Shape>,
) {
  proved require @search.suits(shape) and are_watched(watched, shape)
  claim @search.suits(shape) and are_watched(watched, shape) and @search.fits == old @search.fits

  @search.watch(players, edit watched, edit memory, shape)
}

// Records where all of its places are, and what would be written over at each.
pub fn Stretch.explain(self, space: Workspace, edit footprint: Footprint) {
  proved require @search.suits(space.shape) and @writes.suit(space.shape, @search.fits)
  proved require footprint.records(space)

  _ = @search.explain(space, edit footprint, @writes.facts)
}

// Records what would be written over at one place.
pub fn Stretch.explain_writes(self, space: Workspace, edit footprint: Footprint, anchor: Int) {
  proved require @search.suits(space.shape) and @writes.suit(space.shape, @search.fits)
  proved require footprint.records(space) and @search.fits_at(anchor)

  for write in @writes.facts {
    footprint.read_bits(anchor / 64, write.offset, u64(1) << (anchor % 64))
  }
}

pub inline fn Stretch.would_change(self, space: Workspace, anchor: Int) -> Bool {
  proved require @search.suits(space.shape) and @writes.suit(space.shape, @search.fits)
  proved require @search.fits_at(anchor)

  @writes.facts.any(write => {
    (space.bits(anchor / 64, write.offset) >> (anchor % 64)) & 1 != u64(write.is_set)
  })
}

pub fn Stretch.rewrite(self, edit space: Workspace, anchor: Int) {
  proved require @search.suits(space.shape) and @writes.suit(space.shape, @search.fits)
  proved require @search.fits_at(anchor)

  @writes.apply(edit space, anchor / 64, u64(1) << (anchor % 64), proof_only(@search.fits))
}
