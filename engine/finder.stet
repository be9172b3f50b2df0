// Finds the places of one row, in one direction.
part sight, sweep

import bitset { BitSet }
import ../language/rule { Row }
import ./cell_set { CellSet, Sets }
import ./footprint { Footprint }
import ./grid { Cells, Direction, Grid, bits_from, has_bit, next_bit }
import ./layout { Layout, Shape }
import ./memory { Memory, boxed, word_bytes }
import ./search { Placement, Search, are_watched, search_bytes }
import ./stretch { Stretch, stretch_bytes }
import ./workspace { Workspace }

// A row's *head* is the cells before its gap, or all of them if it has none.
pub type Finder { pub readonly grid: Grid, direction: Direction, head: Stretch, gap: Box<Gap>? }

pub const finder_bytes = stretch_bytes + 5 * word_bytes

// What each cell of a gap has to hold, and the *tail*, which is the cells after it.
type Gap { allowed: Search, tail: Stretch }

const gap_bytes = search_bytes + stretch_bytes

pub spec fn Finder.suits(self, shape: Shape) -> Bool {
  @head.suits(shape, @grid.cell_count())
    and if @gap is some(gap) { gap.suits(shape, @grid) } else { true }
}

spec fn Gap.suits(self, shape: Shape, grid: Grid) -> Bool {
  @allowed.suits(shape) and @tail.suits(shape, grid.cell_count())
}

// One place where a row is found. Its cells are `from..to`, as `Grid.number_along` numbers them.
pub data Place {
  anchor: Size,
  tail_anchor: Size?,
  gap_size: Size = 0,
  from: Size,
  to: Size,
  changes: Bool,
}

pub fn Place.overlaps(self, other: Place) -> Bool { @from < other.to and other.from < @to }

// Whether all of a place is on the board.
pub spec fn Finder.fits(self, place: Place) -> Bool {
  @head.search.fits_at(place.anchor)
    and place.anchor < @grid.cell_count()
    and place.to <= @grid.cell_count()
    and @has_head_at(place.anchor)
    and place.gap_size <= @room_after(place.anchor)
    and if @gap is some(gap) {
      place.tail_anchor is some(at) and gap.tail.search.fits_at(at)
    } else {
      true
    }
}

pub fn Finder.compile(
  grid: Grid,
  layout: Layout,
  direction: Direction,
  row: Row,
  is_late: Bool,
  edit memory: Memory,
) -> Finder {
  proved require layout.has_grid(grid) and row.is_on(layout.layers)
  proved require row.least_size() <= grid.extent(direction)
  claim if succeeds { result.suits(layout.shape()) and result.grid == grid }

  before = row.before[..]
  after = if row.is_condition { before } else { row.after[..] }
  end = row.gap else before.size
  head = Stretch.compile(grid, layout, direction, before[..end], after[..end], is_late, edit memory)
  if row.gap is none { return Finder { grid, direction, head, gap: none } }

  memory.keep(boxed(gap_bytes))
  asked = before[end..=end]
  allowed = Placement.new(grid, layout, direction, asked).search(asked, edit memory)
  tail = Stretch.compile(
    grid,
    layout,
    direction,
    before[end + 1..],
    after[end + 1..],
    is_late,
    edit memory,
  )
  Finder { grid, direction, head, gap: Box.of(Gap { allowed, tail }) }
}

pub fn Finder.watch(
  edit self,
  players: BitSet,
  edit watched: List<Search>,
  edit memory: Memory,
  shape: ProofOnly<Shape>,
) {
  proved require @suits(shape) and are_watched(watched, shape)
  claim @suits(shape) and are_watched(watched, shape)

  @head.watch(players, edit watched, edit memory, shape)
}

// Returns whether the row has any place.
pub fn Finder.is_found(self, space: Workspace, edit footprint: Footprint) -> Bool {
  proved require @suits(space.shape) and footprint.shape == space.shape

  gap = @gap else return @head.search.is_found(space, edit footprint)
  if (@head.search.needs | gap.tail.search.needs) & ~space.live != 0 { return false }
  if footprint.is_recording { _ = @head.search.explain(space, edit footprint, []) }
  match @scan(gap, space, edit footprint, (_, sight, edit _footprint) => sight.ending == :tail) {
    :had_enough => true
    :saw_all => false
    :lost_patience => {
      var places = @survey_by_sweeps(gap, space, edit footprint)
      places.first_from(space, 0, false) is not none
    }
  }
}

// A row's places, as they are when a try begins.
pub type Places {
  pub readonly row: read Finder,
  // The cells at which a line of sight came to the tail or was blocked, numbered along the row. The
  // first of them after a head ends its gap, so heads that share a gap needn't each go along it.
  stops: CellSet,
  // If there's one of these, a head is only looked from when its turn comes.
  shortlist: Shortlist? = none,
}

pub spec fn Places.suit(self, shape: Shape) -> Bool {
  @row.suits(shape)
    and (@row.gap is none or @stops.size == @row.grid.cell_count())
    and if @shortlist is some(shortlist) { shortlist.suits(shape) } else { true }
}

// Gets ready to go through the row's places, and records all that those depend on.
pub fn Finder.survey(self, space: Workspace, edit footprint: Footprint) -> Places {
  from self
  proved require @suits(space.shape) and footprint.shape == space.shape
  claim result.suit(space.shape) and identical(result.row, self)

  if footprint.is_recording { @head.explain(space, edit footprint) }
  gap = @gap else return Places { row: self, stops: CellSet.new(0) }
  var stops = CellSet.new(@grid.cell_count())
  scanned = @scan(gap, space, edit footprint, (anchor, sight, edit reads) => {
    @add_stop(anchor, sight, edit stops)
    if reads.is_recording and sight.ending == :tail {
      gap.tail.explain_writes(space, edit reads, gap.tail_anchor(@cell_after(anchor, sight.length)))
    }

    false
  })

  if scanned == :lost_patience { return @survey_by_sweeps(gap, space, edit footprint) }
  Places { row: self, stops }
}

// Does the same for a row that has too many lines of sight to go along them all.
fn Finder.survey_by_sweeps(self, gap: Gap, space: Workspace, edit footprint: Footprint) -> Places {
  from self
  proved require @suits(space.shape) and gap.suits(space.shape, @grid)
  proved require footprint.shape == space.shape
  claim result.suit(space.shape) and identical(result.row, self)

  if footprint.is_recording { gap.explain(space, edit footprint) }
  shortlist = Shortlist { followed: List.filled(@head.search.plane_size, u64(0)) }
  Places { row: self, stops: CellSet.new(@grid.cell_count()), shortlist }
}

// Returns the first place whose anchor is at or after a cell, or the first that would change. It
// may leave out one that could never be taken.
pub fn Places.first_from(edit self, space: Workspace, from: Size, must_change: Bool) -> Place? {
  proved require @suit(space.shape)
  claim @suit(space.shape)
  claim if result is some(place) { @row.fits(place) and place.anchor >= from }

  var at = from
  while @next_head(space, at, must_change) is some(anchor) {
    decreases @row.grid.cell_count() - at

    if @place_at(space, anchor) is some(place) and (place.changes or not must_change) {
      return place
    }

    at = anchor + 1
  }

  none
}

inline fn Places.next_head(edit self, space: Workspace, from: Size, must_change: Bool) -> Size? {
  proved require @suit(space.shape)
  claim @suit(space.shape)
  claim if result is some(anchor) { anchor >= from and @row.head.search.fits_at(anchor) }

  if @row.gap is some(gap) and edit @shortlist is some(shortlist) {
    anchor = try shortlist.next(@row, gap, space, from, must_change)
    @row.follow(gap, space, anchor, edit shortlist.followed, edit @stops)
    anchor
  } else if @row.gap is none and must_change {
    @row.head.next_changing(space, from)
  } else {
    @row.head.search.next_anchor(space, from)
  }
}

// Forgets the heads that end in the gap of a place that's been taken.
pub fn Places.skip_gap_of(edit self, place: Place, shape: ProofOnly<Shape>) {
  proved require @suit(shape) and @row.fits(place)
  claim @suit(shape)

  edit shortlist = @shortlist else return
  for length in 0..place.gap_size { shortlist.remove(@row.cell_after(place.anchor, length)) }
}

// Returns none if the rest of the row doesn't follow the head that's anchored there.
inline fn Places.place_at(self, space: Workspace, anchor: Size) -> Place? {
  proved require @suit(space.shape) and @row.head.search.fits_at(anchor)
  claim if result is some(place) { @row.fits(place) and place.anchor == anchor }

  (grid, direction) = (@row.grid, @row.direction)
  head = @row.head
  from = grid.number_along(direction, anchor + head.to_first)
  to = grid.number_along(direction, anchor + head.to_last) + 1
  changes = head.would_change(space, anchor)
  gap = @row.gap else return Place { anchor, tail_anchor: none, from, to, changes }

  stop = try @stops.first_in(to, to + @row.room_after(anchor))
  tail_anchor = gap.tail_anchor(@row.cell_after(anchor, stop - to))
  if not gap.tail.search.is_at(space, tail_anchor) { return none }
  Place {
    anchor,
    tail_anchor,
    gap_size: stop - to,
    from,
    to: grid.number_along(direction, tail_anchor + gap.tail.to_last) + 1,
    changes: changes or gap.tail.would_change(space, tail_anchor),
  }
}

pub fn Finder.rewrite(self, edit space: Workspace, place: Place) {
  proved require @suits(space.shape) and @fits(place)

  @head.rewrite(edit space, place.anchor)
  if @gap is some(gap) and place.tail_anchor is some(anchor) {
    gap.tail.rewrite(edit space, anchor)
  }
}
