// One rule in one direction: a search, and the bits to write at each match.
import bitset { BitSet }
import ../language/rule { Cell, Rule, Term, are_on, terms_price }
import ./footprint { Footprint }
import ./grid { Cells, Direction, Grid, Offset, is_between, part_lands_in, window }
import ./layout { Layout, Shape }
import ./memory { Memory, Price, added, grown, list }
import ./search { Fact, Placement, Search, are_watched, is_on_board }
import ./workspace { Workspace }

pub type Pattern {
  search: Search,
  cancels: Bool,
  writes: List<Fact>,
  // Two matches share a cell if their anchors are less than `size` times `spacing` bits apart, and
  // a multiple of it. `shadow` has a bit for each such distance below 64, including 0.
  size: Cells,
  spacing: Cells,
  shadow: u64,
  // The intention planes that the writes may set, and the distances of the outermost such cells.
  gives: u64,
  gives_from: Int,
  gives_to: Int,
}

// Whether all that it reads and writes at a match is within the planes.
pub spec fn Pattern.suits(self, shape: Shape) -> Bool {
  @search.suits(shape)
    and (@size - 1) * @spacing < 64 * shape.plane_size
    and @shadow & 1 == 1
    and (every write in @writes {
      shape.reaches(write.offset)
        and is_between(@search.fits, -write.offset.bits(), 64 * shape.size - write.offset.bits())
    })
    and -64 * shape.plane_size < @gives_from <= @gives_to < 64 * shape.plane_size
    and is_between(@search.fits, -@gives_from, 64 * shape.plane_size - @gives_to)
}

// Room for the matches that a pass chooses.
pub type Chosen { anchors: Anchors }
  // No pass finds what an earlier one chose.
  claim @anchors.words.is_empty() and every word in @anchors.plane { word == 0 }

// A plane, after `margin` words of zeros that let a match look back past the top, and a list of its
// words that aren't empty.
type Anchors { plane: List<u64>, margin: Size, words: List<Int> = [] }

spec fn Anchors.suit(self, shape: Shape) -> Bool {
  @margin == shape.plane_size and @plane.size == 2 * @margin + 1
}

pub spec fn Chosen.suits(self, shape: Shape) -> Bool { @anchors.suit(shape) }

pub fn chosen_price(layout: Layout) -> Price {
  list(2 * layout.plane_size + 1, 8) + grown(layout.plane_size, 8)
}

pub fn Chosen.new(layout: Layout) -> Chosen {
  claim result.suits(layout.shape())

  plane = List.filled(2 * layout.plane_size + 1, u64(0))
  Chosen { anchors: Anchors { plane, margin: layout.plane_size } }
}

pub type Pass = no_match | rewrote | canceled

// Returns a rule's patterns, in the order that they run.
pub fn expand(grid: Grid, layout: Layout, rule: Rule, edit memory: Memory) -> List<Pattern> {
  proved require layout.has_grid(grid) and rule.is_on(layout.layers)
  claim if succeeds {
    every pattern in result { pattern.suits(layout.shape()) }
  }

  var patterns = List<Pattern>()
  for direction in rule.directions {
    if rule.before.size > grid.extent(direction) { continue }

    // A pattern that's dropped leaves nothing to pay for.
    var trial = memory
    trial.borrow(grown(patterns.size, 192))
    placement = Placement.new(grid, layout, direction, rule.before)
    pattern = Pattern.compile(placement, rule, edit trial) else continue

    // A rule about one cell is often the same in every direction, and once is then enough.
    if pattern.size == 1 and patterns.last() == pattern { continue }
    trial.keep(added(1, 192))
    patterns.push(pattern)
    memory = trial
    memory.give_back()
  }

  patterns
}

// Returns none if a match would change nothing.
fn Pattern.compile(placement: Placement, rule: Rule, edit memory: Memory) -> Pattern? {
  spec shape = placement.layout.shape()
  proved require rule.is_on(placement.layout.layers) and rule.before.size == placement.size
  claim if succeeds and result is some(pattern) { pattern.suits(shape) }

  proof is_on_board(placement)
  after = match rule.action {
    :rewrite(cells) => cells
    :cancel => rule.before
  }

  memory.borrow(terms_price(rule.before) + terms_price(after))
  var clauses = placement.clauses(rule.before, edit memory)
  var writes = List<Fact>()
  var given = List<Int>()
  for index, cell in after {
    invariant placement.has(writes, shape.size)
    invariant every distance in given { placement.lowest() <= distance <= placement.highest() }

    add_writes(placement, index, rule.before[index], cell, rule.is_late, edit writes, edit memory)
    if placement.named_intentions(after[index..=index]) == 0 { continue }
    memory.borrow(added(1, 8))
    given.push(placement.distance(index))
  }

  // A match only counts if it changes a bit. That takes a clause, unless every match does.
  cancels = rule.action is :cancel
  required = required_facts(clauses, edit memory)
  writes.retain(write => not cancels and not required.has(write))
  if writes.is_empty() and not cancels { return none }
  if not cancels and not writes.any(write => required.has(write.opposite())) {
    memory.borrow(added(1, 24) + list(writes.size, 32))
    clauses.push(writes.map(write => write.opposite()))
  }

  spacing = if after.size == 1 { 1 } else { placement.grid.stride(placement.direction).abs() }
  prove (after.size - 1) * spacing < placement.layout.cell_count
  var shadow: u64 = 1
  for distance in 0..min(after.size * spacing, 64) by spacing {
    invariant shadow & 1 == 1

    shadow |= u64(1) << distance
  }

  Pattern {
    search: Search.compile(placement, rule.before, clauses, edit memory),
    cancels,
    writes,
    size: after.size,
    spacing,
    shadow,
    gives: placement.named_intentions(after),
    gives_from: given.min() else 0,
    gives_to: given.max() else 0,
  }
}

// Returns the facts that have a clause to themselves.
fn required_facts(clauses: [List<Fact>], edit memory: Memory) -> Set<Fact> {
  var required = Set<Fact>()
  for clause in clauses {
    if clause.size != 1 or required.has(clause[0]) { continue }
    memory.borrow(added(1, 64))
    required.add(clause[0])
  }

  required
}

// Adds what to write to one cell. Placing an object clears whatever else could be on its layer,
// which is what keeps two objects from sharing it.
fn add_writes(
  placement: Placement,
  index: Int,
  before: Cell,
  after: Cell,
  is_late: Bool,
  edit writes: List<Fact>,
  edit memory: Memory,
) {
  proved require 0 <= index < placement.size and are_on([before, after], placement.layout.layers)
  proved require placement.has(writes, placement.layout.shape().size)
  claim placement.has(writes, placement.layout.shape().size)

  (left, right) = (before.terms_by_layer(), after.terms_by_layer())
  var named = (left.keys() + right.keys()).sorted()
  named.dedup()
  for layer_index in named {
    (was, now) = (left.get(layer_index), right.get(layer_index))
    if now?.kind != was?.kind {
      placed = now?.kind.objects[0]
      if was is some(term) {
        memory.keep(added(term.kind.objects.size + Int(placed is not none), 32))
        for object in term.kind.objects {
          if object != placed { writes.push(placement.object_fact(index, object, false)) }
        }

        if placed is some(object) { writes.push(placement.object_fact(index, object, true)) }
      } else {
        layer = placement.layout.layers[layer_index]
        memory.keep(added(layer.end - layer.first, 32))
        for object in layer.first..layer.end {
          writes.push(placement.object_fact(index, object, object == placed))
        }
      }
    }

    if not is_late and not keeps_intention(was, now) {
      heading = if now is some(term) { placement.heading(term.intention) } else { none }
      memory.keep(added(Direction.all.size, 32))
      writes.append(placement.intention_facts(index, layer_index, heading))
    }
  }
}

// An intention is left alone if both sides have an object and say the same about it.
fn keeps_intention(was: read Term?, now: read Term?) -> Bool {
  was is some(left) and now is some(right) and left.intention == right.intention
}

pub fn Pattern.watch(
  edit self,
  players: BitSet,
  edit watched: List<Search>,
  edit memory: Memory,
  shape: ProofOnly<Shape>,
) {
  proved require @suits(shape) and are_watched(watched, shape)
  claim @suits(shape) and are_watched(watched, shape)

  @search.watch(players, edit watched, edit memory, shape)
}

// Finds the matches on the board as it is, and then rewrites them all at once.
pub inline fn Pattern.run(
  self,
  edit space: Workspace,
  edit chosen: Chosen,
  edit footprint: Footprint,
) -> Pass {
  proved require @suits(space.shape)
    and chosen.suits(space.shape)
    and footprint.shape == space.shape

  if @search.needs & ~space.live != 0 { return :no_match }
  if footprint.is_recording and not @explain(space, edit footprint) { return :no_match }
  (from, to) = @search.words(space)
  (word, matches) = @search.next_matches(space, from, to)
  if matches == 0 { return :no_match }
  if @cancels { return :canceled }
  @rewrite_all(edit space, edit chosen.anchors, word, matches, to)
  :rewrote
}

// Records the bits that a run would depend on, and returns whether there's a match.
inline fn Pattern.explain(self, space: Workspace, edit footprint: Footprint) -> Bool {
  proved require @suits(space.shape) and footprint.records(space)

  if @search.is_undisturbed(space, footprint) { return false }
  if @cancels {
    @search.explain_any(space, edit footprint)
  } else {
    @search.explain(space, edit footprint, @writes)
  }
}

// Carries on from the first word that has a match.
fn Pattern.rewrite_all(
  self,
  edit space: Workspace,
  edit chosen: Anchors,
  first: Int,
  first_matches: u64,
  to: Int,
) {
  proved require @suits(space.shape) and chosen.suit(space.shape) and 0 <= to <= chosen.margin
  proved require 0 <= first < chosen.margin and first_matches & ~@search.fits[first] == 0
  proved require chosen.words.is_empty() and every bits in chosen.plane { bits == 0 }
  claim chosen.words.is_empty() and every bits in chosen.plane { bits == 0 }

  var word = first, matches = first_matches
  while matches != 0 {
    invariant matches == 0 or (0 <= word < chosen.margin and matches & ~@search.fits[word] == 0)
    invariant matches == 0 or every earlier in chosen.words { earlier < word }
    invariant @are_matches(chosen, chosen.words)
    decreases if matches == 0 { 0 } else { chosen.margin - word }

    @choose(edit chosen, word, matches)
    (word, matches) = @search.next_matches(space, word + 1, to)
  }

  for done, taken in chosen.words {
    invariant @are_matches(chosen, chosen.words[done..])
    invariant every at, bits in chosen.plane {
      bits == 0 or chosen.words[done..].has(at - chosen.margin)
    }

    @rewrite(edit space, taken, replace(edit chosen.plane[chosen.margin + taken], 0))
  }

  chosen.words.clear()
}

// Whether some words, in ascending order, each have anchors where the row fits.
spec fn Pattern.are_matches(self, chosen: Anchors, words: [Int]) -> Bool {
  (every word in words {
    0 <= word < @search.fits.size
      and word < chosen.margin
      and chosen.margin + word < chosen.plane.size
      and chosen.plane[chosen.margin + word] != 0
      and chosen.plane[chosen.margin + word] & ~@search.fits[word] == 0
  })
    and every i in 0..words.size {
      every j in 0..i { words[j] < words[i] }
    }
}

// Goes through a word's matches in reading order, and keeps each that shares no cell with one that
// was kept before it.
inline fn Pattern.choose(self, edit chosen: Anchors, word: Int, matches: u64) {
  proved require 0 <= word < chosen.margin
    and chosen.plane.size == 2 * chosen.margin + 1
    and matches != 0
  proved require (@size - 1) * @spacing < 64 * chosen.margin and @shadow & 1 == 1
  claim identical(chosen, old chosen)
    or (chosen.words == old chosen.words + [word]
      and chosen.plane
        == (old chosen.plane).with_item_at(chosen.margin + word, chosen.plane[chosen.margin + word])
      and chosen.plane[chosen.margin + word] != 0
      and chosen.plane[chosen.margin + word] & ~matches == 0)

  var rest = matches, kept: u64 = 0
  if not chosen.words.is_empty() {
    for cell in 1..@size {
      invariant rest & ~matches == 0

      rest &= ~window(chosen.plane, chosen.margin + word, Offset(-cell * @spacing))
    }

    if rest == 0 { return }
  }

  while rest != 0 {
    invariant rest | kept != 0 and (rest | kept) & ~matches == 0
    decreases rest

    first = rest.trailing_zeros()
    kept |= u64(1) << first
    rest &= ~(@shadow <<% first)
  }

  chosen.plane[chosen.margin + word] = kept
  chosen.words.push(word)
}

inline fn Pattern.rewrite(self, edit space: Workspace, word: Int, anchors: u64) {
  proved require @suits(space.shape) and 0 <= word < space.shape.plane_size
  proved require anchors != 0 and anchors & ~@search.fits[word] == 0

  for write in @writes {
    proof part_lands_in(
      @search.fits,
      word,
      anchors,
      -write.offset.bits(),
      64 * space.shape.size - write.offset.bits(),
    )
    space.write_bits(word, write.offset, anchors, write.is_set)
  }

  if @gives != 0 {
    first = word * 64 + anchors.trailing_zeros()
    last = word * 64 + 63 - anchors.leading_zeros()
    proof part_lands_in(
      @search.fits,
      word,
      anchors,
      -@gives_from,
      64 * space.shape.plane_size - @gives_to,
    )
    space.note_intentions(@gives, first + @gives_from, last + @gives_to)
  }
}
