// Rules out heads that can't begin a match, 64 at a time, where there are too many to look from
// each. It never decides that there is a match, since the heads that remain are still looked from.
part of finder

// Looking from a head takes about as long as going along this many cells of a gap.
const head_effort = 16

// Returns how many cells to look at before a sweep is the better way. A sweep depends on the whole
// board, which makes a poor shortcut, so a turn that's being recorded holds out for longer.
inline fn Finder.patience(self, footprint: Footprint) -> Int {
  (2048 + 8 * @grid.plane_size()) * if footprint.is_recording { 16 } else { 1 }
}

// Records what a sweep depends on, apart from where the heads are.
fn Gap.explain(self, space: Workspace, edit footprint: Footprint) {
  proved require @allowed.suits(space.shape) and footprint.records(space)
  proved require @tail.search.suits(space.shape)
    and @tail.writes.suit(space.shape, @tail.search.fits)

  _ = @allowed.explain(space, edit footprint, [])
  @tail.explain(space, edit footprint)
}

// The last cells of the heads that are worth looking from, for any place and for one that would
// change. Each plane is empty until it's needed. That can be after some rewrites, since whether a
// head is listed only depends on the cells of its own place.
type Shortlist {
  all: List<u64> = [],
  changing: List<u64> = [],
  // The anchors of the heads that have been looked from.
  followed: List<u64>,
}

spec fn Shortlist.suits(self, shape: Shape) -> Bool { @followed.size == shape.plane_size }

// Returns the first listed head that's anchored at or after a cell, and is still on the board.
fn Shortlist.next(
  edit self,
  row: Finder,
  gap: Gap,
  space: Workspace,
  from: Size,
  must_change: Bool,
) -> Size? {
  proved require row.suits(space.shape) and gap.suits(space.shape, row.grid)
  claim if result is some(anchor) { anchor >= from and row.head.search.fits_at(anchor) }

  edit heads = if must_change { @changing } else { @all }
  if heads.is_empty() {
    heads = List.filled(row.grid.plane_size(), u64(0))

    // Both need this one, since a sweep for any head may leave out one that would change.
    row.sweep(gap, space, :changing_head, edit heads)
    row.sweep(gap, space, if must_change { :changing_tail } else { :any }, edit heads)
  }

  var at: Int = max(from + row.head.to_last, 0)
  while next_bit(heads, at) is some(last) {
    invariant at >= max(from + row.head.to_last, 0)
    decreases 64 * heads.size - at

    anchor = last - row.head.to_last
    if row.head.search.is_at(space, anchor) { return anchor }
    at = last + 1
  }

  none
}

inline fn Shortlist.remove(edit self, cell: Size) {
  others = ~(u64(1) << (cell % 64))
  if edit @all.get(cell / 64) is some(heads) { heads &= others }
  if edit @changing.get(cell / 64) is some(heads) { heads &= others }
}

// Which places a sweep is for.
type Wanted = any | changing_head | changing_tail

// Adds the last cell of each wanted place's head to a plane, by working back from the tails.
fn Finder.sweep(self, gap: Gap, space: Workspace, wanted: Wanted, edit found: [u64]) {
  proved require @suits(space.shape) and gap.suits(space.shape, @grid)
  proved require found.size == @grid.plane_size()

  (head_changes, tail_changes) = (wanted == :changing_head, wanted == :changing_tail)
  if head_changes and @head.writes.facts.is_empty() { return }
  if tail_changes and gap.tail.writes.facts.is_empty() { return }
  stride = @grid.stride(@direction)

  // The cells at which a gap could begin, and come to a wanted tail.
  var sees = List.filled(found.size, u64(0))
  for done in 0..found.size {
    word = if stride < 0 { done } else { found.size - 1 - done }
    cell = 64 * word
    tails = gap.tail.anchors_from(space, gap.tail_anchor(cell), tail_changes)
    ahead = bits_from(sees, cell + stride)
    if tails | ahead == 0 { continue }

    has_room = @grid.word_with_room(@direction, word)
    heads = has_room & @head.anchors_from(space, cell - @head.to_last, head_changes)
    var open = has_room & gap.allowed.matches(space, word)
    if tail_changes {
      open &= ~gap.tail.anchors_from(space, gap.tail_anchor(cell), false)
    }

    // Going up or left, a head's place covers that of any nearer wanted head, which comes before
    // it in reading order. So it would never be taken.
    if stride < 0 { open &= ~heads }
    sees[word] = spread(tails | (open & ahead), open, stride)
    found[word] |= heads & bits_from(sees, cell + stride)
  }
}

// Adds each open cell of a word from which steps of `stride` bits lead, over open cells, to one of
// some others. Each time round, it reaches twice as far.
inline fn spread(cells: u64, open: u64, stride: Int) -> u64 {
  proved require stride != 0 and stride > Int.min_value()

  var reached = cells, runs = open, distance = stride.abs()
  while distance < 64 {
    decreases 64 - distance

    reached |= runs & if stride > 0 { reached >> distance } else { reached <<% distance }
    runs &= if stride > 0 { runs >> distance } else { runs <<% distance }
    distance *= 2
  }

  reached
}
