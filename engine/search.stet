// Finds a row of cells on the board, at 64 places at once.
//
// A search is a list of clauses that all have to hold. A clause is a list of facts, of which one
// has to hold, and a fact is one bit of one plane. So a search is ORs and ANDs of shifted words.
part explanation

import bitset { BitSet }
import ../language/names { Kind }
import ../language/rule { Cell, Intention, are_on }
import ./footprint { Footprint }
import ./grid {
  Cells, Direction, Grid, Offset, Vector, Words, bit, is_between, occupied_words, offset_bytes,
  vector_size, windows,
}
import ./layout { Layout, Shape, live_bit }
import ./memory { Memory, Price, added, list, list_bytes, word_bytes }
import ./workspace { Workspace }

// Says that a bit is set or clear. The offset is for a match that's anchored at cell 0.
pub data Fact { plane: Words, offset: Offset, is_set: Bool }

pub const fact_bytes = offset_bytes + 2 * word_bytes

// A fact, as part of a flat list of clauses. `flip` is all ones if the bit has to be clear.
type Test { plane: Words, offset: Offset, flip: u64, ends_clause: Bool }

const test_bytes = offset_bytes + 3 * word_bytes

// Returns the anchors in a word for which the fact holds.
inline fn Test.holds(self, space: Workspace, word: Int) -> u64 {
  proved require space.shape.reaches(@offset) and 0 <= word < space.shape.plane_size

  space.bits(word, @offset) ^ @flip
}

// A row of cells that's laid out in one direction. A match is known by where its anchor cell is.
pub type Placement {
  pub readonly grid: Grid,
  pub readonly layout: read Layout,
  pub readonly direction: Direction,
  pub readonly size: Cells,
  anchor: Cells,
}
  claim @layout.has_grid(@grid) and @anchor < @size <= @grid.extent(@direction)

// The distances from the anchor of the row's first and last cells in reading order.
pub spec fn Placement.lowest(self) -> Int {
  min(-@anchor * @grid.stride(@direction), (@size - 1 - @anchor) * @grid.stride(@direction))
}

pub spec fn Placement.highest(self) -> Int {
  max(-@anchor * @grid.stride(@direction), (@size - 1 - @anchor) * @grid.stride(@direction))
}

pub proof fn is_on_board(placement: Placement) {
  claim -placement.layout.cell_count
    < placement.lowest()
    <= 0
    <= placement.highest()
    < placement.layout.cell_count
  claim placement.size > 1 or placement.lowest() == placement.highest()
}

// Whether each fact is about a cell of the row, in a plane that ends by a certain word.
pub spec fn Placement.has(self, facts: [Fact], end: Int) -> Bool {
  every fact in facts {
    fact.plane + @layout.plane_size <= end
      and @lowest() <= fact.offset.bits() - 64 * fact.plane <= @highest()
  }
}

pub spec fn Placement.has_all(self, clauses: [List<Fact>], end: Int) -> Bool {
  every clause in clauses { @has(clause, end) }
}

// Whether two lists of cells are the two sides of this row.
pub spec fn Placement.can_rewrite(self, before: [Cell], after: [Cell]) -> Bool {
  before.size == after.size == @size
    and are_on(before, @layout.layers)
    and are_on(after, @layout.layers)
}

// Where the planes end that some cells are about.
pub spec fn Placement.end_for(self, cells: [Cell]) -> Int {
  if every cell in cells { cell.is_at_rest() } {
    @layout.shape().board_size
  } else {
    @layout.shape().size
  }
}

pub type Search {
  // The places for the anchor that keep all of the cells on the board, and zeros to fill a Vector.
  pub readonly fits: List<u64>,
  pub readonly plane_size: Words,
  tests: List<Test>,
  // The intention planes that can't be empty if there's a match.
  pub readonly needs: u64,
  is_anchored_on_mover: Bool,
  // The objects of each thing that a match has to hold.
  kinds: List<List<Size>>,
  // The bits of `Workspace.changed` for the planes in which a change could make a new match.
  pub readonly inputs: u64,
  // Its bit in a set of watched searches, or 0 if it isn't one.
  pub readonly watch_bit: u64 = 0,
}

pub const search_bytes = 3 * list_bytes + 5 * word_bytes

pub spec fn Search.suits(self, shape: Shape) -> Bool {
  @plane_size == shape.plane_size
    and @fits.size == @plane_size + vector_size - 1
    and (every word in @plane_size..@fits.size { @fits[word] == 0 })
    and every check in @tests { shape.reaches(check.offset) and check.plane < shape.size }
}

// Whether it only looks at the objects in one cell.
pub spec fn Search.suits_board(self, shape: Shape) -> Bool {
  @suits(shape) and every check in @tests { shape.has_object_plane(check.offset.words) }
}

// Anchors a row on something that's moving if it can, or else on a player, since those are few.
pub fn Placement.new(grid: Grid, layout: Layout, direction: Direction, cells: [Cell]) -> Placement {
  proved require layout.has_grid(grid) and 0 < cells.size <= grid.extent(direction)
  claim identical(result.layout, layout) and result.size == cells.size

  Placement {
    grid,
    layout,
    direction,
    size: cells.size,
    anchor: cells.find_where(has_mover)
      else cells.find_where(cell => cell.present.any(term => is_player(layout, term.kind)))
      else cells.find_where(cell => not cell.present.is_empty())
      else 0,
  }
}

// Returns how many bits a cell of the row is from the anchor.
pub fn Placement.distance(self, cell: Int) -> Int {
  proved require 0 <= cell < @size
  claim @lowest() <= result <= @highest() and result.abs() < @layout.cell_count

  (cell - @anchor) * @grid.stride(@direction)
}

// Returns the one direction that an intention names, if it names one.
pub fn Placement.heading(self, intention: Intention) -> Direction? {
  match intention {
    :toward(direction) => direction
    :relative(quarters) => @direction.turned(quarters)
    :unstated | :still | :moving => none
  }
}

pub fn Placement.object_fact(self, cell: Int, object: Int, is_set: Bool) -> Fact {
  proved require 0 <= cell < @size and 0 <= object < @layout.object_count
  claim @has([result], @layout.shape().board_size)

  @fact(cell, @layout.object_plane(object), is_set)
}

fn Placement.fact(self, cell: Int, plane: Words, is_set: Bool) -> Fact {
  proved require 0 <= cell < @size
  claim @has([result], plane + @layout.plane_size)

  Fact { plane, offset: Offset(plane * 64 + @distance(cell)), is_set }
}

// Returns a fact for each direction, which together say that a layer intends `heading` or nothing.
pub fn Placement.intention_facts(self, cell: Int, layer: Int, heading: Direction?) -> List<Fact> {
  proved require 0 <= cell < @size and 0 <= layer < @layout.layers.size
  claim @has(result, @layout.shape().size)

  var facts = List<Fact>()
  for direction in Direction.all {
    facts.push(@fact(cell, @layout.intention_plane(layer, direction), heading == direction))
  }

  facts
}

pub fn Fact.opposite(self) -> Fact { Fact { ..self, is_set: not @is_set } }

// Returns what has to hold for the cells to match, with the likeliest to fail first.
pub fn Placement.clauses(self, cells: [Cell], edit memory: Memory) -> List<List<Fact>> {
  spec end = @end_for(cells)
  proved require cells.size == @size and are_on(cells, @layout.layers)
  claim if succeeds { @has_all(result, end) }

  var movers = List<List<Fact>>(), players = List<List<Fact>>(), objects = List<List<Fact>>()
  var absences = List<Fact>()
  for index, cell in cells {
    invariant @has_all(movers, end) and @has_all(players, end) and @has_all(objects, end)
    invariant @has(absences, end)

    for term in cell.present {
      memory.borrow(clause_price(term.kind.objects.size) + intention_price(term.intention))
      clause = @kind_facts(index, term.kind, true)
      goes_first = index == @anchor and is_player(@layout, term.kind)
      if goes_first { players.push(clause) } else { objects.push(clause) }
      facts = @intention_facts(index, term.kind.layer, @heading(term.intention))
      match term.intention {
        :unstated => {}
        :still => absences.append(facts)
        :moving => movers.push(facts.map(fact => fact.opposite()))
        :toward(_) | :relative(_) => movers.push(facts.filter(fact => fact.is_set))
      }
    }

    for kind in cell.absent {
      memory.borrow(absence_price(kind.objects.size))
      absences.append(@kind_facts(index, kind, false))
    }
  }

  var clauses = movers
  players.reverse()
  clauses.append(players)
  clauses.append(objects)
  for fact in absences { clauses.push([fact]) }

  clauses
}

// A clause is in its own list, and then in that of all the clauses.
fn clause_price(facts: Size) -> Price { list(facts, fact_bytes) + added(2, list_bytes) }

// Each absent fact is in a list of them, and then has a clause to itself.
fn absence_price(facts: Size) -> Price {
  added(facts, fact_bytes + list_bytes) + facts * list(1, fact_bytes)
}

fn intention_price(intention: Intention) -> Price {
  match intention {
    :unstated => 0
    :still => absence_price(Direction.all.size)
    :moving => list(Direction.all.size, fact_bytes) + added(1, list_bytes)
    :toward(_) | :relative(_) => added(1, fact_bytes + list_bytes)
  }
}

fn Placement.kind_facts(self, cell: Int, kind: Kind, is_set: Bool) -> List<Fact> {
  proved require 0 <= cell < @size and kind.is_on(@layout.layers)
  claim @has(result, @layout.shape().board_size)

  var facts = List<Fact>()
  facts.reserve_exact(kind.objects.size)
  for object in kind.objects { facts.push(@object_fact(cell, object, is_set)) }

  facts
}

// Returns the `live` bits of the intentions that the cells name.
pub fn Placement.named_intentions(self, cells: [Cell]) -> u64 {
  var planes: u64 = 0
  for cell in cells {
    for term in cell.present {
      if @heading(term.intention) is some(heading) { planes |= live_bit(term.kind.layer, heading) }
    }
  }

  planes
}

fn is_player(layout: Layout, kind: Kind) -> Bool {
  kind.objects.all(object => layout.players.has(object))
}

fn has_mover(cell: Cell) -> Bool {
  cell.present.any(term => term.intention is not :unstated | :still)
}

// Returns a search for every place where the cells are.
pub fn Placement.search(self, cells: [Cell], edit memory: Memory) -> Search {
  proved require cells.size == @size and are_on(cells, @layout.layers)
  claim if succeeds { result.suits(@layout.shape()) }

  Search.compile(self, cells, @clauses(cells, edit memory), edit memory)
}

// `clauses` are those of the cells, and any others that a match has to meet. None may be empty.
pub fn Search.compile(
  placement: Placement,
  cells: [Cell],
  clauses: [List<Fact>],
  edit memory: Memory,
) -> Search {
  spec shape = placement.layout.shape()
  proved require cells.size == placement.size and placement.has_all(clauses, shape.size)
  claim if succeeds { result.suits(shape) }
  claim if succeeds {
    is_between(result.fits, -placement.lowest(), placement.layout.cell_count - placement.highest())
  }

  claim if succeeds and placement.size == 1 and placement.has_all(clauses, shape.board_size) {
    result.suits_board(shape)
  }

  spec is_plain = placement.size == 1 and placement.has_all(clauses, shape.board_size)
  var tests = List<Test>(), inputs: u64 = 0
  for clause in clauses {
    invariant every check in tests { shape.reaches(check.offset) and check.plane < shape.size }
    invariant not is_plain or every check in tests { shape.has_object_plane(check.offset.words) }

    memory.keep(added(clause.size, test_bytes))
    for index, fact in clause {
      flip = if fact.is_set { 0 } else { u64.max_value() }
      tests.push(Test {
        plane: fact.plane,
        offset: fact.offset,
        flip,
        ends_clause: index == clause.size - 1,
      })

      // A turn starts with no intentions, so it can't come true that one is absent.
      is_object = fact.plane < placement.layout.object_count * placement.layout.plane_size
      if is_object or fact.is_set { inputs |= placement.layout.plane_bit(fact.plane) }
    }
  }

  for cell in cells {
    for term in cell.present {
      memory.keep(added(1, list_bytes) + list(term.kind.objects.size, word_bytes))
    }
  }

  memory.borrow(list(placement.layout.plane_size, word_bytes))
  memory.keep(list(placement.layout.plane_size + vector_size - 1, word_bytes))
  ahead = placement.size - 1 - placement.anchor
  var fits = placement.grid.cells_with_room(placement.direction, placement.anchor, ahead)
  fits.reserve_exact(vector_size - 1)
  fits.grow_by(vector_size - 1, 0)
  Search {
    fits,
    plane_size: placement.layout.plane_size,
    tests,
    needs: placement.named_intentions(cells),
    is_anchored_on_mover: has_mover(cells[placement.anchor]),
    kinds: cells.flat_map(cell => cell.present.map(term => term.kind.objects)),
    inputs,
  }
}

// Adds this to the watched searches, if it needs to be and there's room. A turn starts out knowing
// whether each of those has a match, so one that has none only depends on the cells around what the
// turn has changed.
pub fn Search.watch(
  edit self,
  players: BitSet,
  edit watched: List<Search>,
  edit memory: Memory,
  shape: ProofOnly<Shape>,
) {
  proved require @suits(shape) and are_watched(watched, shape)
  claim @suits(shape) and are_watched(watched, shape)
  claim @fits == old @fits and @suits_board(shape) == (old self).suits_board(shape)

  if watched.size >= 64 or not @looks_everywhere(players) { return }
  memory.keep(added(1, search_bytes) + list(@fits.size, word_bytes))
  memory.keep(list(@tests.size, test_bytes) + list(@kinds.size, list_bytes))
  for objects in @kinds { memory.keep(list(objects.size, word_bytes)) }
  @watch_bit = u64(1) << watched.size
  watched.push(self)
}

pub spec fn are_watched(watched: [Search], shape: Shape) -> Bool {
  watched.size <= 64
    and every at, search in watched { search.suits(shape) and search.watch_bit == u64(1) << at }
}

// Whether a match could be anywhere, as far as a turn knows. It does know where the things are that
// are moving, and the `tracked` objects.
pub fn Search.looks_everywhere(self, tracked: BitSet) -> Bool {
  not @is_anchored_on_mover
    and not @kinds.any(objects => objects.all(object => tracked.has(object)))
}

// Returns the range of words outside which there's no match.
pub inline fn Search.words(self, space: Workspace) -> (Int, Int) {
  proved require @suits(space.shape)
  claim 0 <= result.0 and 0 <= result.1 <= @plane_size

  if @is_anchored_on_mover { (space.active_from, space.active_to) } else { (0, @plane_size) }
}

// Returns the first word in a range that has a match, and the anchors of its matches. If there's no
// such word, they're 0.
pub inline fn Search.next_matches(self, space: Workspace, from: Int, to: Int) -> (Int, u64) {
  proved require @suits(space.shape) and 0 <= from and 0 <= to <= @plane_size
  claim result.1 == 0 or (from <= result.0 < @plane_size and result.1 & ~@fits[result.0] == 0)

  if @plane_size == 1 {
    return (0, if from < 1 { @matches_in_one_word(space) } else { 0 })
  }

  word = if from < to - 1 { @next_word(space, from, to) } else { from }
  (word, if word < to { @matches(space, word) } else { 0 })
}

// Whether all of the cells would be on the board, if the anchor were at this one.
pub spec fn Search.fits_at(self, anchor: Int) -> Bool {
  0 <= anchor < 64 * @plane_size and bit(@fits[anchor / 64], anchor % 64)
}

// Returns the first anchor of a match, at or after a cell.
pub fn Search.next_anchor(self, space: Workspace, from: Size) -> Size? {
  proved require @suits(space.shape)
  claim if result is some(anchor) { anchor >= from and @fits_at(anchor) }

  (first, to) = @words(space)
  if first <= from / 64 < to {
    rest = @matches(space, from / 64) >> (from % 64)
    if rest != 0 { return from + rest.trailing_zeros() }
  }

  (word, matches) = @next_matches(space, max(first, from / 64 + 1), to)
  if matches == 0 { none } else { 64 * word + matches.trailing_zeros() }
}

// Whether a match is anchored at a cell, which needn't be on the board.
pub inline fn Search.is_at(self, space: Workspace, anchor: Int) -> Bool {
  proved require @suits(space.shape)
  claim if result { @fits_at(anchor) }

  0 <= anchor < 64 * @plane_size and @matches(space, anchor / 64, u64(1) << (anchor % 64)) != 0
}

// Returns the anchors of the matches in one word.
pub inline fn Search.matches(
  self,
  space: Workspace,
  word: Int,
  among: u64 = u64.max_value(),
) -> u64 {
  proved require @suits(space.shape) and 0 <= word < @plane_size
  claim result & ~(@fits[word] & among) == 0

  var found = @fits[word] & among, clause: u64 = 0
  for check in @tests {
    clause |= check.holds(space, word)
    if check.ends_clause {
      (found, clause) = (found & clause, 0)
      if found == 0 { break }
    }
  }

  found
}

// Where a plane is one word, a rotation shifts it either way, and `fits` masks off what wraps
// around.
inline fn Search.matches_in_one_word(self, space: Workspace) -> u64 {
  proved require @suits(space.shape)
  claim result & ~@fits[0] == 0

  planes = space.words[space.margin..]
  var found = @fits[0], clause: u64 = 0
  for check in @tests {
    invariant found & ~@fits[0] == 0

    clause |= planes[check.plane].rotate_right(check.offset.shift) ^ check.flip
    if check.ends_clause {
      (found, clause) = (found & clause, 0)
      if found == 0 { break }
    }
  }

  found
}

// Does the same tests on a vector of words at once, and returns the first word that passes, or
// `to`.
simd fn Search.next_word(self, space: Workspace, from: Int, to: Int) -> Int {
  proved require @suits(space.shape) and 0 <= from <= to <= @plane_size
  claim result >= from

  var word = from
  while word < to {
    var found = @fits_vector(word), clause = [u64(0); vector_size], words: u8 = 0xff
    for check in @tests {
      bits = windows(space.words, space.margin + word, check.offset)
      for k in 0..vector_size { clause[k] |= bits[k] ^ check.flip }
      if check.ends_clause {
        for k in 0..vector_size { (found[k], clause[k]) = (found[k] & clause[k], 0) }
        words = occupied_words(found)
        if words == 0 { break }
      }
    }

    if @tests.is_empty() { words = occupied_words(found) }
    if words != 0 { return word + words.trailing_zeros() }
    word += vector_size
  }

  to
}

inline fn Search.fits_vector(self, word: Int) -> Vector {
  proved require 0 <= word <= @fits.size - vector_size
  claim every k in 0..vector_size { result[k] == @fits[word + k] }

  fits = @fits[word..][..vector_size]
  var vector = [u64(0); vector_size]
  for k in 0..vector_size { vector[k] = fits[k] }
  vector
}

pub inline fn Search.has_match(self, space: Workspace) -> Bool {
  proved require @suits(space.shape)

  (from, to) = @words(space)
  @next_matches(space, from, to).1 != 0
}

// Does the same during a turn, which may be being recorded.
pub inline fn Search.is_found(self, space: Workspace, edit footprint: Footprint) -> Bool {
  proved require @suits(space.shape) and footprint.shape == space.shape

  if @needs & ~space.live != 0 { return false }
  if footprint.is_recording { @explain_any(space, edit footprint) } else { @has_match(space) }
}

// Does the same for a search of one cell that names no intention, on a board that has no margins.
pub inline fn Search.has_cell(self, board: [u64], shape: ProofOnly<Shape>) -> Bool {
  proved require @suits_board(shape) and board.size == shape.board_size

  for word, fits in @fits[..@plane_size] {
    var found = fits, clause: u64 = 0
    for check in @tests {
      clause |= board[word + check.offset.words] ^ check.flip
      if check.ends_clause { (found, clause) = (found & clause, 0) }
    }

    if found != 0 { return true }
  }

  false
}
