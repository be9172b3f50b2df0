// Finds a row of cells on the board, at 64 places at once.
//
// A search is a list of clauses that all have to hold. A clause is a list of facts, of which one
// has to hold, and a fact is one bit of one plane. So a search is ORs and ANDs of shifted words.
import ../language/names { Kind }
import ../language/rule { Cell, Intention }
import ./footprint { Footprint }
import ./grid { Direction, Grid, Offset }
import ./workspace { Layout, Workspace, live_bit }

// Says that a bit is set or clear. The offset is for a match that's anchored at cell 0.
pub data Fact { plane: Int, offset: Offset, is_set: Bool }

// A fact, as part of a flat list of clauses. `flip` is all ones if the bit has to be clear.
type Test { offset: Offset, flip: u64, ends_clause: Bool }

// Returns the anchors in a word for which the fact holds.
inline fn Test.holds(self, space: Workspace, word: Int) -> u64 { space.bits(word, @offset) ^ @flip }

// A row of cells that's laid out in one direction. A match is known by where its anchor cell is.
pub data Placement { grid: Grid, layout: Layout, direction: Direction, size: Int, anchor: Int }

pub type Search {
  // The places for the anchor that keep the whole row on the board.
  fits: List<u64>,
  // The planes of the first clause, if that's about what the anchor's cell has to hold. Most words
  // fail it, and it needs no shifts.
  gate: List<Int>,
  tests: List<Test>,
  // The intention planes that can't be empty if there's a match.
  needs: u64,
  is_anchored_on_mover: Bool,
  // The planes of each thing that a match has to hold.
  kinds: List<List<Int>>,
  // The bits of `Workspace.changed` for the planes in which a change could make a new match.
  pub readonly inputs: u64,
  // Its bit in a set of watched searches, or 0 if it isn't one.
  pub readonly watch_bit: u64 = 0,
}

// Anchors a row on something that's moving if it can, or else on a player, since those are few.
pub fn Placement.new(grid: Grid, layout: Layout, direction: Direction, cells: [Cell]) -> Placement {
  Placement {
    grid,
    layout,
    direction,
    size: cells.size,
    anchor: cells.find_where(has_mover)
      else cells.find_where(cell => cell.present.any(term => is_player(layout, term.kind)))
      else cells.find_where(cell => not cell.present.is_empty())
      else 0,
  }
}

// Returns how many bits a cell of the row is from the anchor.
pub fn Placement.distance(self, cell: Int) -> Int { (cell - @anchor) * @grid.stride(@direction) }

// Returns the one direction that an intention names, if it names one.
pub fn Placement.heading(self, intention: Intention) -> Direction? {
  match intention {
    :toward(direction) => direction
    :relative(quarters) => @direction.turned(quarters)
    :unstated | :still | :moving => none
  }
}

pub fn Placement.object_fact(self, cell: Int, object: Int, is_set: Bool) -> Fact {
  @fact(cell, @layout.object_plane(object), is_set)
}

fn Placement.fact(self, cell: Int, plane: Int, is_set: Bool) -> Fact {
  Fact { plane, offset: Offset(plane * 64 + @distance(cell)), is_set }
}

// Returns a fact for each direction, which together say that a layer intends `heading` or nothing.
pub fn Placement.intention_facts(self, cell: Int, layer: Int, heading: Direction?) -> List<Fact> {
  Direction.all.map(direction => {
    @fact(cell, @layout.intention_plane(layer, direction), heading == direction)
  })
}

pub fn Fact.opposite(self) -> Fact { Fact { ..self, is_set: not @is_set } }

// Returns what has to hold for the cells to match, with the likeliest to fail first.
pub fn Placement.clauses(self, cells: [Cell]) -> List<List<Fact>> {
  var movers = List<List<Fact>>(), objects = List<List<Fact>>(), absences = List<Fact>()
  for index, cell in cells {
    for term in cell.present {
      goes_first = index == @anchor and is_player(@layout, term.kind)
      objects.insert(if goes_first { 0 } else { objects.size }, @kind_facts(index, term.kind, true))
      facts = @intention_facts(index, term.kind.layer, @heading(term.intention))
      match term.intention {
        :unstated => {}
        :still => absences.append(facts)
        :moving => movers.push(facts.map(fact => fact.opposite()))
        :toward(_) | :relative(_) => movers.push(facts.filter(fact => fact.is_set))
      }
    }

    for kind in cell.absent { absences.append(@kind_facts(index, kind, false)) }
  }

  for fact in absences { objects.push([fact]) }
  movers + objects
}

fn Placement.kind_facts(self, cell: Int, kind: Kind, is_set: Bool) -> List<Fact> {
  kind.objects.map(object => @object_fact(cell, object, is_set))
}

// Returns the `live` bits of the intentions that the cells name.
pub fn Placement.named_intentions(self, cells: [Cell]) -> u64 {
  var planes: u64 = 0
  for cell in cells {
    for term in cell.present {
      if @heading(term.intention) is some(heading) { planes |= live_bit(term.kind.layer, heading) }
    }
  }

  planes
}

fn is_player(layout: Layout, kind: Kind) -> Bool {
  kind.objects.all(object => layout.players.has(object))
}

fn has_mover(cell: Cell) -> Bool {
  cell.present.any(term => term.intention is not :unstated | :still)
}

// `clauses` are those of the cells, and any others that a match has to meet. None may be empty.
pub fn Search.compile(placement: Placement, cells: [Cell], clauses: [List<Fact>]) -> Search {
  var tests = List<Test>(), inputs: u64 = 0
  for clause in clauses {
    for index, fact in clause {
      flip = if fact.is_set { 0 } else { u64.max_value() }
      tests.push(Test { offset: fact.offset, flip, ends_clause: index == clause.size - 1 })

      // A turn starts with no intentions, so it can't come true that one is absent.
      is_object = fact.plane < placement.layout.object_plane(placement.layout.object_count)
      if is_object or fact.is_set { inputs |= placement.layout.plane_bit(fact.plane) }
    }
  }

  first = clauses.first() else []
  is_gate = first.all(fact => fact.is_set and fact.offset == Offset(fact.plane * 64))
  ahead = placement.size - 1 - placement.anchor
  Search {
    fits: placement.grid.cells_with_room(placement.direction, placement.anchor, ahead),
    gate: if is_gate { first.map(fact => fact.plane) } else { [] },
    tests,
    needs: placement.named_intentions(cells),
    is_anchored_on_mover: has_mover(cells[placement.anchor]),
    kinds: cells.flat_map(
      cell => cell.present.map(
        term => term.kind.objects.map(object => placement.layout.object_plane(object))
      )
    ),
    inputs,
  }
}

// Adds this to the watched searches, if it needs to be and there's room. A turn starts out knowing
// whether each of those has a match, so one that has none only depends on the cells around what the
// turn has changed.
pub fn Search.watch(edit self, players: [Int], edit watched: List<Search>) {
  if watched.size == 64 or not @looks_everywhere(players) { return }
  @watch_bit = u64(1) << watched.size
  watched.push(self)
}

// Whether a match could be anywhere, as far as a turn knows. It does know where the things are that
// are moving, and those in the `tracked` planes.
pub fn Search.looks_everywhere(self, tracked: [Int]) -> Bool {
  not @is_anchored_on_mover and not @kinds.any(planes => planes.all(plane => tracked.has(plane)))
}

// Returns the range of words outside which there's no match.
pub inline fn Search.words(self, space: Workspace) -> (Int, Int) {
  if @needs & ~space.live != 0 { return (0, 0) }
  if @is_anchored_on_mover { (space.active_from, space.active_to) } else { (0, @fits.size) }
}

// Returns the anchors of the matches in one word.
pub inline fn Search.matches(self, space: Workspace, word: Int) -> u64 {
  var found = @fits[word], clause: u64 = 0
  if not @gate.is_empty() { found &= space.union(@gate, word) }
  if found == 0 { return 0 }
  for check in @tests[@gate.size..] {
    clause |= check.holds(space, word)
    if check.ends_clause {
      found &= clause
      if found == 0 { return 0 }
      clause = 0
    }
  }

  found
}

pub inline fn Search.has_match(self, space: Workspace) -> Bool {
  (from, to) = @words(space)
  for word in from..to {
    if @matches(space, word) != 0 { return true }
  }

  false
}

// Does the same for a search of one cell that names no intention, on a board that has no margins.
pub inline fn Search.has_cell(self, board: [u64]) -> Bool {
  for word, fits in @fits {
    var found = fits, clause: u64 = 0
    for check in @tests {
      clause |= board[word + check.offset.words] ^ check.flip
      if check.ends_clause { (found, clause) = (found & clause, 0) }
    }

    if found != 0 { return true }
  }

  false
}

// Whether this had no match before the turn, and nothing has been written that could give it one.
pub inline fn Search.is_undisturbed(self, space: Workspace, footprint: Footprint) -> Bool {
  footprint.resting & @watch_bit != 0 and space.changed & @inputs == 0
}

// Returns the matches in a word, and records enough of the board to show that there are no others.
pub inline fn Search.explain(self, space: Workspace, edit footprint: Footprint, word: Int) -> u64 {
  suspects = @suspects(space, footprint, word)
  if suspects == 0 { return 0 }
  matches = @explain_misses(space, edit footprint, word, suspects)
  if matches != 0 { @explain_matches(space, edit footprint, word, matches) }
  matches
}

// Returns whether there's a match, and records enough of the board to show it.
pub fn Search.explain_any(self, space: Workspace, edit footprint: Footprint) -> Bool {
  if @is_undisturbed(space, footprint) { return false }
  if footprint.matching & @watch_bit != 0 and @keeps_matches(space, footprint) { return true }
  (from, to) = @words(space)
  for word in from..to {
    matches = @matches(space, word)
    if matches == 0 { continue }
    @explain_matches(space, edit footprint, word, u64(1) << matches.trailing_zeros())
    return true
  }

  for word in from..to { _ = @explain(space, edit footprint, word) }
  false
}

// Whether it's known that the turn hasn't spoiled any match that there was before it.
fn Search.keeps_matches(self, space: Workspace, footprint: Footprint) -> Bool {
  for word, fits in @fits {
    var spoiled: u64 = 0, possible = fits, clause: u64 = 0
    for check in @tests {
      held = footprint.start_bits(word, check.offset) ^ check.flip
      spoiled |= held & ~check.holds(space, word)
      clause |= held | ~footprint.known_bits(word, check.offset)
      if check.ends_clause { (possible, clause) = (possible & clause, 0) }
    }

    if spoiled & possible != 0 { return false }
  }

  true
}

// A match depends on the facts that hold.
fn Search.explain_matches(
  self,
  space: Workspace,
  edit footprint: Footprint,
  word: Int,
  anchors: u64,
) {
  for check in @tests {
    footprint.read_bits(word, check.offset, anchors & check.holds(space, word))
  }
}

// Returns the anchors in a word that could match, for all that's known. One can't if a clause is
// known to fail, or if it didn't match before the turn and no fact has come true since.
inline fn Search.suspects(self, space: Workspace, footprint: Footprint, word: Int) -> u64 {
  var anchors = @fits[word], clause: u64 = 0
  if not @gate.is_empty() {
    anchors &= space.union(@gate, word) | ~footprint.known_in(@gate, word)
  }

  if anchors == 0 { return 0 }
  if footprint.resting & @watch_bit != 0 {
    var come_true: u64 = 0
    for check in @tests {
      come_true |= check.holds(space, word)
        & ~(footprint.start_bits(word, check.offset) ^ check.flip)
    }

    anchors &= come_true
    if anchors == 0 { return 0 }
  }

  for check in @tests[@gate.size..] {
    clause |= check.holds(space, word) | ~footprint.known_bits(word, check.offset)
    if check.ends_clause {
      (anchors, clause) = (anchors & clause, 0)
      if anchors == 0 { return 0 }
    }
  }

  anchors
}

// A place that doesn't match depends on the first clause that fails. Returns those that do match.
fn Search.explain_misses(
  self,
  space: Workspace,
  edit footprint: Footprint,
  word: Int,
  suspects: u64,
) -> u64 {
  var anchors = suspects, clause: u64 = 0, first = 0
  for index, check in @tests {
    clause |= check.holds(space, word)
    if not check.ends_clause { continue }
    if anchors & ~clause != 0 {
      for failed in @tests[first..index + 1] {
        footprint.read_bits(word, failed.offset, anchors & ~clause)
      }
    }

    (anchors, clause, first) = (anchors & clause, 0, index + 1)
    if anchors == 0 { break }
  }

  anchors
}
