// Goes through a row's places, as they are when a try begins.
part of finder

pub type Places { pub readonly row: read Finder, mode: Mode }

// The cells at which a line of sight came to the tail or was blocked, numbered along the row. The
// first of them after a head ends its gap, so heads that share a gap needn't each go along it.
type Stops = CellSet

type Mode =
  // Each head is a whole place.
  | no_gap
  // Every head has been looked from, so all the stops are known.
  | scanned(read Gap, Stops)
  // There were too many for that. A head is only looked from if it's listed, when its turn comes.
  | swept(read Gap, Stops, Shortlist)

pub spec fn Places.suit(self, shape: Shape) -> Bool {
  @row.suits(shape) and match @mode {
    :no_gap => @row.gap is none
    :scanned(gap, stops) => @row.goes_with(gap, stops)
    :swept(gap, stops, shortlist) => @row.goes_with(gap, stops) and shortlist.suits(shape)
  }
}

spec fn Finder.goes_with(self, gap: Gap, stops: Stops) -> Bool {
  @gap is some(own) and identical(gap, own) and stops.size == @grid.cell_count()
}

// Gets ready to go through the row's places, and records all that those depend on.
pub fn Finder.survey(self, space: Workspace, edit footprint: Footprint) -> Places {
  from self
  proved require @suits(space.shape) and footprint.shape == space.shape
  claim result.suit(space.shape) and identical(result.row, self)

  if footprint.is_recording { @head.explain(space, edit footprint) }
  gap = @gap else return Places { row: self, mode: :no_gap }
  var stops = CellSet.new(@grid.cell_count())
  scanned = @scan(gap, space, edit footprint, (anchor, sight, edit reads) => {
    @add_stop(anchor, sight, edit stops)
    if reads.is_recording and sight.ending == :tail {
      gap.tail.explain_writes(space, edit reads, gap.tail_anchor(@cell_after(anchor, sight.length)))
    }

    false
  })

  if scanned == :lost_patience { return @survey_by_sweeps(gap, space, edit footprint) }
  Places { row: self, mode: :scanned(gap, stops) }
}

// Does the same for a row that has too many lines of sight to go along them all.
fn Finder.survey_by_sweeps(self, gap: Gap, space: Workspace, edit footprint: Footprint) -> Places {
  from self, gap
  proved require @suits(space.shape) and @gap is some(own) and identical(gap, own)
  proved require footprint.shape == space.shape
  claim result.suit(space.shape) and identical(result.row, self)

  if footprint.is_recording { gap.explain(space, edit footprint) }
  shortlist = Shortlist { followed: List.filled(@head.search.plane_size, u64(0)) }
  Places { row: self, mode: :swept(gap, CellSet.new(@grid.cell_count()), shortlist) }
}

// Returns the first place whose anchor is at or after a cell, or the first that would change. It
// may leave out one that could never be taken.
pub fn Places.first_from(edit self, space: Workspace, from: Size, must_change: Bool) -> Place? {
  proved require @suit(space.shape)
  claim @suit(space.shape)
  claim if result is some(place) { @row.fits(place) and place.anchor >= from }

  var at = from
  while @next_head(space, at, must_change) is some(anchor) {
    decreases @row.grid.cell_count() - at

    if @place_at(space, anchor) is some(place) and (place.changes or not must_change) {
      return place
    }

    at = anchor + 1
  }

  none
}

inline fn Places.next_head(edit self, space: Workspace, from: Size, must_change: Bool) -> Size? {
  proved require @suit(space.shape)
  claim @suit(space.shape)
  claim if result is some(anchor) { anchor >= from and @row.head.search.fits_at(anchor) }

  match edit @mode {
    :no_gap if must_change => @row.head.next_changing(space, from)
    :no_gap | :scanned(_, _) => @row.head.search.next_anchor(space, from)
    :swept(gap, stops, shortlist) => {
      anchor = try shortlist.next(@row, gap, space, from, must_change)
      @row.follow(gap, space, anchor, edit shortlist.followed, edit stops)
      anchor
    }
  }
}

// Forgets the heads that end in the gap of a place that's been taken.
pub fn Places.skip_gap_of(edit self, place: Place, shape: ProofOnly<Shape>) {
  proved require @suit(shape) and @row.fits(place)
  claim @suit(shape)

  if edit @mode is :swept(_, _, shortlist) {
    for length in 0..place.gap_size { shortlist.remove(@row.cell_after(place.anchor, length)) }
  }
}

// Returns none if the rest of the row doesn't follow the head that's anchored there.
inline fn Places.place_at(self, space: Workspace, anchor: Size) -> Place? {
  proved require @suit(space.shape) and @row.head.search.fits_at(anchor)
  claim if result is some(place) { @row.fits(place) and place.anchor == anchor }

  (grid, direction) = (@row.grid, @row.direction)
  head = @row.head
  from = grid.number_along(direction, anchor + head.to_first)
  to = grid.number_along(direction, anchor + head.to_last) + 1
  changes = head.would_change(space, anchor)
  :scanned(gap, stops) | :swept(gap, stops, _) = @mode
    else return Place { anchor, tail_anchor: none, from, to, changes }

  stop = try stops.first_in(to, to + @row.room_after(anchor))
  tail_anchor = gap.tail_anchor(@row.cell_after(anchor, stop - to))
  if not gap.tail.search.is_at(space, tail_anchor) { return none }
  Place {
    anchor,
    tail_anchor,
    gap_size: stop - to,
    from,
    to: grid.number_along(direction, tail_anchor + gap.tail.to_last) + 1,
    changes: changes or gap.tail.would_change(space, tail_anchor),
  }
}
