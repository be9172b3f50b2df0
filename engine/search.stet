// Finds a row of cells on the board, at 64 places at once.
//
// A search is a list of clauses that all have to hold. A clause is a list of facts, of which one
// has to hold, and a fact is one bit of one plane. So a search is ORs and ANDs of shifted words.
import ../language/names { Kind }
import ../language/rule { Cell, Intention }
import ./footprint { Footprint }
import ./grid { Direction, Grid, Offset }
import ./workspace { Layout, Workspace, live_bit }

// Says that a bit is set or clear. The offset is for a match that's anchored at cell 0.
pub data Fact { offset: Offset, is_set: Bool }

// A fact, as part of a flat list of clauses. `flip` is all ones if the bit has to be clear.
type Test { offset: Offset, flip: u64, ends_clause: Bool }

// A row of cells that's laid out in one direction. A match is known by where its anchor cell is.
pub data Placement { grid: Grid, layout: Layout, direction: Direction, size: Int, anchor: Int }

pub type Search {
  // The places for the anchor that keep the whole row on the board.
  fits: List<u64>,
  tests: List<Test>,
  // The intention planes that can't be empty if there's a match.
  needs: u64,
  is_anchored_on_mover: Bool,
}

// Anchors a row on something that's moving if it can, since few things are.
pub fn Placement.new(grid: Grid, layout: Layout, direction: Direction, cells: [Cell]) -> Placement {
  Placement {
    grid,
    layout,
    direction,
    size: cells.size,
    anchor: cells.find_where(has_mover) else 0,
  }
}

// Returns how many bits a cell of the row is from the anchor.
pub fn Placement.distance(self, cell: Int) -> Int { (cell - @anchor) * @grid.stride(@direction) }

// Returns the one direction that an intention names, if it names one.
pub fn Placement.heading(self, intention: Intention) -> Direction? {
  match intention {
    :toward(direction) => direction
    :relative(quarters) => @direction.turned(quarters)
    :unstated | :still | :moving => none
  }
}

pub fn Placement.object_fact(self, cell: Int, object: Int, is_set: Bool) -> Fact {
  Fact { offset: Offset(@layout.object_plane(object) * 64 + @distance(cell)), is_set }
}

// Returns a fact for each direction, which together say that a layer intends `heading` or nothing.
pub fn Placement.intention_facts(self, cell: Int, layer: Int, heading: Direction?) -> List<Fact> {
  Direction.all.map(direction => Fact {
    offset: Offset(@layout.intention_plane(layer, direction) * 64 + @distance(cell)),
    is_set: heading == direction,
  })
}

pub fn Fact.opposite(self) -> Fact { Fact { ..self, is_set: not @is_set } }

// Returns what has to hold for the cells to match, with the likeliest to fail first.
pub fn Placement.clauses(self, cells: [Cell]) -> List<List<Fact>> {
  var movers = List<List<Fact>>(), objects = List<List<Fact>>(), absences = List<Fact>()
  for index, cell in cells {
    for term in cell.present {
      objects.push(@kind_facts(index, term.kind, true))
      facts = @intention_facts(index, term.kind.layer, @heading(term.intention))
      match term.intention {
        :unstated => {}
        :still => absences.append(facts)
        :moving => movers.push(facts.map(fact => fact.opposite()))
        :toward(_) | :relative(_) => movers.push(facts.filter(fact => fact.is_set))
      }
    }

    for kind in cell.absent { absences.append(@kind_facts(index, kind, false)) }
  }

  for fact in absences { objects.push([fact]) }
  movers + objects
}

fn Placement.kind_facts(self, cell: Int, kind: Kind, is_set: Bool) -> List<Fact> {
  kind.objects.map(object => @object_fact(cell, object, is_set))
}

// Returns the `live` bits of the intentions that the cells name.
pub fn Placement.named_intentions(self, cells: [Cell]) -> u64 {
  var planes: u64 = 0
  for cell in cells {
    for term in cell.present {
      if @heading(term.intention) is some(heading) { planes |= live_bit(term.kind.layer, heading) }
    }
  }

  planes
}

fn has_mover(cell: Cell) -> Bool {
  cell.present.any(term => term.intention is not :unstated | :still)
}

// `clauses` are those of the cells, and any others that a match has to meet. None may be empty.
pub fn Search.compile(placement: Placement, cells: [Cell], clauses: [List<Fact>]) -> Search {
  var tests = List<Test>()
  for clause in clauses {
    for index, fact in clause {
      flip = if fact.is_set { 0 } else { u64.max_value() }
      tests.push(Test { offset: fact.offset, flip, ends_clause: index == clause.size - 1 })
    }
  }

  ahead = placement.size - 1 - placement.anchor
  Search {
    fits: placement.grid.cells_with_room(placement.direction, placement.anchor, ahead),
    tests,
    needs: placement.named_intentions(cells),
    is_anchored_on_mover: has_mover(cells[placement.anchor]),
  }
}

// Returns the range of words outside which there's no match.
pub inline fn Search.words(self, space: Workspace) -> (Int, Int) {
  if @needs & ~space.live != 0 { return (0, 0) }
  if @is_anchored_on_mover { (space.active_from, space.active_to) } else { (0, @fits.size) }
}

// Returns the anchors of the matches in one word.
pub inline fn Search.matches(self, space: Workspace, word: Int) -> u64 {
  var found = @fits[word], clause: u64 = 0
  if found == 0 { return 0 }
  for check in @tests {
    clause |= space.bits(word, check.offset) ^ check.flip
    if check.ends_clause {
      found &= clause
      if found == 0 { return 0 }
      clause = 0
    }
  }

  found
}

pub inline fn Search.has_match(self, space: Workspace) -> Bool {
  (from, to) = @words(space)
  for word in from..to {
    if @matches(space, word) != 0 { return true }
  }

  false
}

// Records enough of the board to show that these are all of a word's matches.
pub fn Search.explain(self, space: Workspace, edit footprint: Footprint, word: Int, matches: u64) {
  @explain_misses(space, edit footprint, word, @fits[word] & ~matches)
  if matches != 0 { @explain_matches(space, edit footprint, word, matches) }
}

// Records enough of the board to show whether there's a match, and returns whether there is.
pub fn Search.explain_any(self, space: Workspace, edit footprint: Footprint) -> Bool {
  (from, to) = @words(space)
  for word in from..to {
    matches = @matches(space, word)
    if matches == 0 { continue }
    @explain_matches(space, edit footprint, word, u64(1) << matches.trailing_zeros())
    return true
  }

  for word in from..to { @explain(space, edit footprint, word, 0) }
  false
}

// A match depends on the facts that hold.
fn Search.explain_matches(
  self,
  space: Workspace,
  edit footprint: Footprint,
  word: Int,
  anchors: u64,
) {
  for check in @tests {
    footprint.read_bits(word, check.offset, anchors & (space.bits(word, check.offset) ^ check.flip))
  }
}

// A place that doesn't match depends on one clause that fails, which is best if it's already known
// to.
fn Search.explain_misses(
  self,
  space: Workspace,
  edit footprint: Footprint,
  word: Int,
  anchors: u64,
) {
  var unexplained = anchors, clause: u64 = 0
  for check in @tests {
    clause |= (space.bits(word, check.offset) ^ check.flip)
      | ~footprint.known_bits(word, check.offset)
    if check.ends_clause {
      unexplained &= clause
      if unexplained == 0 { return }
      clause = 0
    }
  }

  var first = 0
  for index, check in @tests {
    clause |= space.bits(word, check.offset) ^ check.flip
    if not check.ends_clause { continue }
    for failed in @tests[first..index + 1] {
      footprint.read_bits(word, failed.offset, unexplained & ~clause)
    }

    (unexplained, clause, first) = (unexplained & clause, 0, index + 1)
  }
}
