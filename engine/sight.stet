// Looks along a gap, from a place where the row's head is found.
part of finder

// Why a line of sight stops. One that comes past another head goes on just as that head's does, so
// it stops there, and no cell is looked at twice.
type Ending = tail | blocked | edge | other_head

// How many cells of the gap a line of sight passed over, and what it then came to.
data Sight { length: Cells, ending: Ending }

// Returns the cell that comes after a head and so many cells of its gap.
inline fn Finder.cell_after(self, anchor: Int, length: Int) -> Int {
  proved require @has_head_at(anchor) and 0 <= length < @grid.extent(@direction)

  anchor + @head.to_last + (length + 1) * @grid.stride(@direction)
}

// Returns how many cells there are between a head and the edge.
inline fn Finder.room_after(self, anchor: Int) -> Cells {
  proved require @has_head_at(anchor)

  @grid.room_ahead(@direction, anchor + @head.to_last)
}

// Whether a head that's anchored at a cell would be on the board.
spec fn Finder.has_head_at(self, anchor: Int) -> Bool {
  0 <= anchor < @grid.cell_count()
    and 0 <= anchor + @head.to_first < @grid.cell_count()
    and 0 <= anchor + @head.to_last < @grid.cell_count()
}

// Returns where the tail is anchored, if it begins at a cell.
inline fn Gap.tail_anchor(self, cell: Int) -> Int { cell - @tail.to_first }

fn Finder.look(self, gap: Gap, space: Workspace, anchor: Int) -> Sight {
  proved require @suits(space.shape) and gap.suits(space.shape, @grid) and @has_head_at(anchor)

  // It never passes an edge, or a cell that the gap doesn't allow, or the tail.
  claim result.length <= @room_after(anchor)
  claim (result.ending == :edge) == (result.length == @room_after(anchor))
  claim every length in 0..result.length {
    gap.allowed.is_at(space, @cell_after(anchor, length))
      and not gap.tail.search.is_at(space, gap.tail_anchor(@cell_after(anchor, length)))
  }

  claim if result.ending == :tail {
    gap.tail.search.is_at(space, gap.tail_anchor(@cell_after(anchor, result.length)))
  }

  claim if result.ending == :other_head {
    @head.search.fits_at(anchor + result.length * @grid.stride(@direction))
  }

  room = @room_after(anchor)
  for length in 0..room {
    if length > 0 and @head.search.is_at(space, anchor + length * @grid.stride(@direction)) {
      return Sight { length, ending: :other_head }
    }

    cell = @cell_after(anchor, length)
    if gap.tail.search.is_at(space, gap.tail_anchor(cell)) {
      return Sight { length, ending: :tail }
    }

    if not gap.allowed.is_at(space, cell) { return Sight { length, ending: :blocked } }
  }

  Sight { length: room, ending: :edge }
}

// Why a scan ended. One that lost patience has left the rest to sweeps.
type Scanned = saw_all | had_enough | lost_patience

// Looks from each head in reading order, and records what that depends on. `is_enough` gets each
// head's anchor and what it saw, and returns whether to stop there.
inline fn Finder.scan(
  self,
  gap: Gap,
  space: Workspace,
  edit footprint: Footprint,
  is_enough: fn(Size, Sight, edit Footprint) -> Bool,
) -> Scanned {
  proved require @suits(space.shape) and gap.suits(space.shape, @grid)
  proved require footprint.shape == space.shape

  var from: Size = 0, patience = @patience(footprint)
  while @head.search.next_anchor(space, from) is some(anchor) {
    decreases @grid.cell_count() - from

    if patience < 0 { return :lost_patience }
    sight = @look(gap, space, anchor)
    patience -= head_effort + sight.length
    if footprint.is_recording { @explain_sight(gap, space, edit footprint, anchor, sight) }
    if is_enough(anchor, sight, edit footprint) { return :had_enough }
    from = anchor + 1
  }

  :saw_all
}

// Adds the cell at which a line of sight came to the tail or was blocked, if it did either.
inline fn Finder.add_stop(self, anchor: Int, sight: Sight, edit stops: Stops) {
  proved require @has_head_at(anchor) and stops.size == @grid.cell_count()
  proved require sight.ending == :edge or sight.length < @room_after(anchor)

  if sight.ending is :tail | :blocked {
    stops.add(@grid.number_along(@direction, @cell_after(anchor, sight.length)))
  }
}

// Looks from a head, and from each that it comes past, and adds the cell at which they all stop.
fn Finder.follow(
  self,
  gap: Gap,
  space: Workspace,
  first: Size,
  edit followed: [u64],
  edit stops: Stops,
) {
  proved require @suits(space.shape)
    and gap.suits(space.shape, @grid)
    and @head.search.fits_at(first)
  proved require followed.size == space.shape.plane_size and stops.size == @grid.cell_count()
  claim stops.size == old stops.size

  var anchor: Int = first

  // Each head is at least a cell further along the line.
  for _ in 0..@grid.extent(@direction) {
    invariant @head.search.fits_at(anchor)

    if has_bit(followed, anchor) { return }
    followed[anchor / 64] |= u64(1) << (anchor % 64)
    sight = @look(gap, space, anchor)
    @add_stop(anchor, sight, edit stops)
    if sight.ending != :other_head { return }
    anchor += sight.length * @grid.stride(@direction)
  }
}

// Records what a line of sight depends on, apart from where the heads are. One that comes to
// nothing doesn't depend on the cells that it passed being allowed, since it could only have
// stopped sooner.
fn Finder.explain_sight(
  self,
  gap: Gap,
  space: Workspace,
  edit footprint: Footprint,
  anchor: Int,
  sight: Sight,
) {
  proved require gap.suits(space.shape, @grid) and footprint.records(space)
  proved require @has_head_at(anchor) and sight.length <= @room_after(anchor)

  for length in 0..sight.length {
    cell = @cell_after(anchor, length)
    gap.tail.search.explain_at(space, edit footprint, gap.tail_anchor(cell))
    if sight.ending is :tail | :other_head { gap.allowed.explain_at(space, edit footprint, cell) }
  }

  if sight.ending is :edge | :other_head { return }
  last = @cell_after(anchor, sight.length)
  gap.tail.search.explain_at(space, edit footprint, gap.tail_anchor(last))
  if sight.ending == :blocked { gap.allowed.explain_at(space, edit footprint, last) }
}
