// Takes a try's matches in order, one at a time, and rewrites each as it's taken.
//
// That comes to the same as rewriting them all at once. A place that has no taken cell is as it was
// when the try began, and any other is skipped, including one that a rewrite has just made.
import ./cell_set { CellSet }
import ./finder { Finder, Place, Places }
import ./footprint { Footprint }
import ./layout { Shape }
import ./workspace { Workspace }

// The cells of the matches that a try has taken so far.
type TakenCells { cells: CellSet }

spec fn TakenCells.is_free(self, place: Place) -> Bool {
  every cell in place.from..place.to { not @cells.has(cell) }
}

spec fn TakenCells.suits(self, places: Places, shape: Shape) -> Bool {
  places.suit(shape) and @cells.size == places.row.grid.cell_count()
}

// Every write goes through here, so no cell is rewritten twice.
fn TakenCells.rewrite(edit self, edit space: Workspace, edit places: Places, place: Place) {
  proved require @suits(places, space.shape) and places.row.fits(place)
  proved require @is_free(place)
  claim @cells.size == old @cells.size and places.suit(space.shape)
  claim every cell: Int {
    @cells.has(cell) == ((old @cells).has(cell) or place.from <= cell < place.to)
  }

  for cell in place.from..place.to { @cells.add(cell) }
  places.row.rewrite(edit space, place)
  places.skip_gap_of(place, space.shape)
}

// Goes through a row's places in reading order, or just through those that would change something.
type Queue {
  must_change: Bool,
  // No place that's anchored before this cell is still free.
  next: Size = 0,
  // Whether all the free places have been seen to overlap one place of the other row.
  is_cornered: Bool = false,
}

fn Queue.is_used_up(self, row: Finder) -> Bool { @next == row.grid.cell_count() }

fn Queue.first_free(
  self,
  edit places: Places,
  space: Workspace,
  taken: TakenCells,
  from: Size,
) -> Place? {
  proved require taken.suits(places, space.shape)
  claim places.suit(space.shape)
  claim if result is some(place) {
    places.row.fits(place) and place.anchor >= from and taken.is_free(place)
  }

  var at = from
  while places.first_from(space, at, @must_change) is some(place) {
    decreases places.row.grid.cell_count() - at

    if taken.cells.first_in(place.from, place.to) is none { return place }

    at = place.anchor + 1
  }

  none
}

// Returns the first free place that doesn't overlap one of the other row's, for the caller to take
// with it. Those have to come in reading order.
//
// Each place is only passed over once or twice in all. If a partner is found, the places before it
// overlap the match, and so are finished with. If none is, all the free places overlap this one.
// A later place on its line ends no earlier, so if it overlaps the first of them, it overlaps all.
fn Queue.partner(
  edit self,
  edit places: Places,
  space: Workspace,
  taken: TakenCells,
  place: Place,
) -> Place? {
  proved require taken.suits(places, space.shape)
  claim places.suit(space.shape)
  claim if result is some(other) {
    places.row.fits(other) and taken.is_free(other) and not other.overlaps(place)
  }

  var other = @first_free(edit places, space, taken, @next) else {
    @next = places.row.grid.cell_count()
    return none
  }

  @next = other.anchor
  while other.overlaps(place) {
    decreases places.row.grid.cell_count() - other.anchor

    if @is_cornered { return none }
    other = @first_free(edit places, space, taken, other.anchor + 1) else {
      @is_cornered = true
      return none
    }
  }

  @next = other.anchor + 1
  other
}

// Tries one changing row, and returns whether there was a match.
pub fn rewrite_places(row: Finder, edit space: Workspace, edit footprint: Footprint) -> Bool {
  proved require row.suits(space.shape) and footprint.shape == space.shape

  if not row.is_found(space, edit footprint) { return false }
  var places = row.survey(space, edit footprint)
  queue = Queue { must_change: true }
  var taken = TakenCells { cells: CellSet.new(row.grid.cell_count()) }, has_match = false
  var from: Size = 0
  while queue.first_free(edit places, space, taken, from) is some(place) {
    decreases row.grid.cell_count() - from

    from = place.anchor + 1
    taken.rewrite(edit space, edit places, place)
    has_match = true
  }

  has_match
}

// Tries two changing rows, and returns whether there was a match.
pub fn rewrite_pairs(
  first: Finder,
  second: Finder,
  edit space: Workspace,
  edit footprint: Footprint,
) -> Bool {
  proved require first.suits(space.shape)
    and second.suits(space.shape)
    and first.grid == second.grid
  proved require footprint.shape == space.shape

  if not first.is_found(space, edit footprint) or not second.is_found(space, edit footprint) {
    return false
  }

  var firsts = first.survey(space, edit footprint)
  var seconds = second.survey(space, edit footprint)
  var taken = TakenCells { cells: CellSet.new(first.grid.cell_count()) }
  var has_match = false
  var from: Size = 0
  var queue = Queue { must_change: false }
  var all_others = Queue { must_change: false }
  var changing_others = Queue { must_change: true }
  while queue.first_free(edit firsts, space, taken, from) is some(place) {
    decreases first.grid.cell_count() - from

    from = place.anchor + 1

    // One of a match's two places has to change.
    edit others = if place.changes { all_others } else { changing_others }
    other = others.partner(edit seconds, space, taken, place) else {
      // The first row may have far more places, so those that can't get a partner are left out.
      if all_others.is_used_up(second) { break }
      queue.must_change = changing_others.is_used_up(second)
      continue
    }

    taken.rewrite(edit space, edit firsts, place)
    taken.rewrite(edit space, edit seconds, other)
    has_match = true
  }

  has_match
}
