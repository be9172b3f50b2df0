// Finds the places of one row, in one direction. The sets and planes that it works in are paid for
// in room.stet.
part places, sight, sweep

import bitset { BitSet }
import ../language/rule { Row }
import ./cell_set { CellSet }
import ./footprint { Footprint }
import ./grid { Cells, Direction, Grid, bits_from, has_bit, next_bit }
import ./layout { Layout, Shape }
import ./memory { Memory, boxed, word_bytes }
import ./search { Placement, Search, are_watched, search_bytes }
import ./stretch { Stretch, stretch_bytes }
import ./workspace { Workspace }

// A row's *head* is the cells before its gap, or all of them if it has none.
pub type Finder { pub readonly grid: Grid, direction: Direction, head: Stretch, gap: Box<Gap>? }

pub const finder_bytes = stretch_bytes + 5 * word_bytes

// What each cell of a gap has to hold, and the *tail*, which is the cells after it.
type Gap { allowed: Search, tail: Stretch }

const gap_bytes = search_bytes + stretch_bytes

pub spec fn Finder.suits(self, shape: Shape) -> Bool {
  @head.suits(shape, @grid.cell_count())
    and if @gap is some(gap) { gap.suits(shape, @grid) } else { true }
}

spec fn Gap.suits(self, shape: Shape, grid: Grid) -> Bool {
  @allowed.suits(shape) and @tail.suits(shape, grid.cell_count())
}

// One place where a row is found. Its cells are `from..to`, as `Grid.number_along` numbers them.
pub data Place {
  anchor: Size,
  tail_anchor: Size?,
  gap_size: Size = 0,
  from: Size,
  to: Size,
  changes: Bool,
}

pub fn Place.overlaps(self, other: Place) -> Bool { @from < other.to and other.from < @to }

// Whether all of a place is on the board.
pub spec fn Finder.fits(self, place: Place) -> Bool {
  @head.search.fits_at(place.anchor)
    and place.anchor < @grid.cell_count()
    and place.to <= @grid.cell_count()
    and @has_head_at(place.anchor)
    and place.gap_size <= @room_after(place.anchor)
    and if @gap is some(gap) {
      place.tail_anchor is some(at) and gap.tail.search.fits_at(at)
    } else {
      true
    }
}

pub fn Finder.compile(
  grid: Grid,
  layout: Layout,
  direction: Direction,
  row: Row,
  is_late: Bool,
  edit memory: Memory,
) -> Finder {
  proved require layout.has_grid(grid) and row.is_on(layout.layers)
  proved require row.least_size() <= grid.extent(direction)
  claim if succeeds { result.suits(layout.shape()) and result.grid == grid }

  before = row.before[..]
  after = if row.is_condition { before } else { row.after[..] }
  end = row.gap else before.size
  head = Stretch.compile(grid, layout, direction, before[..end], after[..end], is_late, edit memory)
  if row.gap is none { return Finder { grid, direction, head, gap: none } }

  memory.keep(boxed(gap_bytes))
  asked = before[end..=end]
  allowed = Placement.new(grid, layout, direction, asked).search(asked, edit memory)
  tail = Stretch.compile(
    grid,
    layout,
    direction,
    before[end + 1..],
    after[end + 1..],
    is_late,
    edit memory,
  )
  Finder { grid, direction, head, gap: Box.of(Gap { allowed, tail }) }
}

pub fn Finder.has_gap(self) -> Bool { @gap is not none }

pub fn Finder.watch(
  edit self,
  players: BitSet,
  edit watched: List<Search>,
  edit memory: Memory,
  shape: ProofOnly<Shape>,
) {
  proved require @suits(shape) and are_watched(watched, shape)
  claim @suits(shape) and are_watched(watched, shape)

  @head.watch(players, edit watched, edit memory, shape)
}

// Returns whether the row has any place.
pub fn Finder.is_found(self, space: Workspace, edit footprint: Footprint) -> Bool {
  proved require @suits(space.shape) and footprint.shape == space.shape

  gap = @gap else return @head.search.is_found(space, edit footprint)
  if (@head.search.needs | gap.tail.search.needs) & ~space.live != 0 { return false }
  if footprint.is_recording { _ = @head.search.explain(space, edit footprint, []) }
  match @scan(gap, space, edit footprint, (_, sight, edit _footprint) => sight.ending == :tail) {
    :had_enough => true
    :saw_all => false
    :lost_patience => {
      var places = @survey_by_sweeps(gap, space, edit footprint)
      places.first_from(space, 0, false) is not none
    }
  }
}

pub fn Finder.rewrite(self, edit space: Workspace, place: Place) {
  proved require @suits(space.shape) and @fits(place)

  @head.rewrite(edit space, place.anchor)
  if @gap is some(gap) and place.tail_anchor is some(anchor) {
    gap.tail.rewrite(edit space, anchor)
  }
}
