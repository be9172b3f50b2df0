// A row of touching cells in one direction: a search, and the bits to write at each match.
import bitset { BitSet }
import ../language/rule { Cell }
import ./footprint { Footprint }
import ./grid { Cells, Offset, window }
import ./layout { Layout, Shape }
import ./memory { Memory, Price, added, grown, list, list_bytes, word_bytes }
import ./scratch { Scratch }
import ./search { Placement, Search, are_watched, fact_bytes, is_on_board, search_bytes }
import ./workspace { Workspace }
import ./writes { Writes, required_facts, writes_bytes }

pub type Pattern {
  search: Search,
  writes: Writes,
  // Two matches share a cell if their anchors are less than `size` times `spacing` bits apart, and
  // a multiple of it. `shadow` has a bit for each such distance below 64, including 0.
  pub readonly size: Cells,
  spacing: Cells,
  shadow: u64,
}

pub const pattern_bytes = search_bytes + writes_bytes + 3 * word_bytes

// Whether all that it reads and writes at a match is within the planes.
pub spec fn Pattern.suits(self, shape: Shape) -> Bool {
  @search.suits(shape)
    and (@size - 1) * @spacing < 64 * shape.plane_size
    and @shadow & 1 == 1
    and @writes.suit(shape, @search.fits)
}

// Room for the matches that a try chooses.
pub type Chosen { anchors: Anchors }
  // No try finds what an earlier one chose.
  claim @anchors.words.is_empty() and every word in @anchors.plane { word == 0 }

// A plane, after `margin` words of zeros that let a match look back past the top, and a list of its
// words that aren't empty.
type Anchors { plane: List<u64>, margin: Size, words: List<Int> = [] }

spec fn Anchors.suit(self, shape: Shape) -> Bool {
  @margin == shape.plane_size and @plane.size == 2 * @margin + 1
}

pub spec fn Chosen.suits(self, shape: Shape) -> Bool { @anchors.suit(shape) }

pub fn chosen_price(layout: Layout) -> Price {
  list(2 * layout.plane_size + 1, word_bytes) + grown(layout.plane_size, word_bytes)
}

pub fn Chosen.new(layout: Layout) -> Chosen {
  claim result.suits(layout.shape())

  plane = List.filled(2 * layout.plane_size + 1, u64(0))
  Chosen { anchors: Anchors { plane, margin: layout.plane_size } }
}

pub type Tried = no_match | rewrote | canceled | asked

// Returns none if a match would change nothing.
pub fn Pattern.compile(
  placement: Placement,
  before: [Cell],
  after: [Cell],
  is_late: Bool,
  edit memory: Memory,
) -> Pattern? {
  proved require placement.can_rewrite(before, after)
  claim if succeeds and result is some(pattern) { pattern.suits(placement.layout.shape()) }

  proof is_on_board(placement)
  var clauses = placement.clauses(before, edit memory)
  required = required_facts(clauses, edit memory)
  writes = Writes.compile(placement, before, after, is_late, required, edit memory)

  // A match only counts if it changes a bit. That takes a clause, unless every match does.
  if writes.facts.is_empty() { return none }
  if not writes.facts.any(write => required.has(write.opposite())) {
    memory.borrow(added(1, list_bytes) + list(writes.facts.size, fact_bytes))
    clauses.push(writes.facts.map(write => write.opposite()))
  }

  spacing = if after.size == 1 { 1 } else { placement.grid.stride(placement.direction).abs() }
  var shadow: u64 = 1
  for distance in 0..min(after.size * spacing, 64) by spacing { shadow |= u64(1) << distance }

  search = Search.compile(placement, before, clauses, edit memory)
  Pattern { search, writes, size: after.size, spacing, shadow }
}

pub fn Pattern.watch(
  edit self,
  players: BitSet,
  edit watched: List<Search>,
  edit memory: Memory,
  shape: ProofOnly<Shape>,
) {
  proved require @suits(shape) and are_watched(watched, shape)
  claim @suits(shape) and are_watched(watched, shape)

  @search.watch(players, edit watched, edit memory, shape)
}

// Finds the matches on the board as it is, and then rewrites them all at once.
pub inline fn Pattern.run(self, edit scratch: Scratch) -> Tried {
  proved require @suits(scratch.space.shape) and scratch.is_valid()

  if @search.needs & ~scratch.space.live != 0 { return :no_match }
  if scratch.footprint.is_recording and not @explain(scratch.space, edit scratch.footprint) {
    return :no_match
  }

  (from, to) = @search.words(scratch.space)
  (word, matches) = @search.next_matches(scratch.space, from, to)
  if matches == 0 { return :no_match }
  @rewrite_all(edit scratch.space, edit scratch.chosen.anchors, word, matches, to)
  :rewrote
}

// Records the bits that a run would depend on, and returns whether there's a match.
inline fn Pattern.explain(self, space: Workspace, edit footprint: Footprint) -> Bool {
  proved require @suits(space.shape) and footprint.records(space)

  not @search.is_undisturbed(space, footprint)
    and @search.explain(space, edit footprint, @writes.facts)
}

// Carries on from the first word that has a match.
fn Pattern.rewrite_all(
  self,
  edit space: Workspace,
  edit chosen: Anchors,
  first: Int,
  first_matches: u64,
  to: Int,
) {
  proved require @suits(space.shape) and chosen.suit(space.shape) and 0 <= to <= chosen.margin
  proved require 0 <= first < chosen.margin and first_matches & ~@search.fits[first] == 0
  proved require chosen.words.is_empty() and every bits in chosen.plane { bits == 0 }
  claim chosen.words.is_empty() and every bits in chosen.plane { bits == 0 }

  var word = first, matches = first_matches
  while matches != 0 {
    invariant matches == 0 or (0 <= word < chosen.margin and matches & ~@search.fits[word] == 0)
    invariant matches == 0 or every earlier in chosen.words { earlier < word }
    invariant @are_matches(chosen, chosen.words)
    decreases if matches == 0 { 0 } else { chosen.margin - word }

    @choose(edit chosen, word, matches)
    (word, matches) = @search.next_matches(space, word + 1, to)
  }

  for done, taken in chosen.words {
    invariant @are_matches(chosen, chosen.words[done..])
    invariant every at, bits in chosen.plane {
      bits == 0 or chosen.words[done..].has(at - chosen.margin)
    }

    anchors = replace(edit chosen.plane[chosen.margin + taken], 0)
    @writes.apply(edit space, taken, anchors, proof_only(@search.fits))
  }

  chosen.words.clear()
}

// Whether some words, in ascending order, each have anchors where the row fits.
spec fn Pattern.are_matches(self, chosen: Anchors, words: [Int]) -> Bool {
  (every word in words {
    0 <= word < @search.fits.size
      and word < chosen.margin
      and chosen.margin + word < chosen.plane.size
      and chosen.plane[chosen.margin + word] != 0
      and chosen.plane[chosen.margin + word] & ~@search.fits[word] == 0
  })
    and every i in 0..words.size {
      every j in 0..i { words[j] < words[i] }
    }
}

// Goes through a word's matches in reading order, and keeps each that shares no cell with one that
// was kept before it.
inline fn Pattern.choose(self, edit chosen: Anchors, word: Int, matches: u64) {
  proved require 0 <= word < chosen.margin
    and chosen.plane.size == 2 * chosen.margin + 1
    and matches != 0
  proved require (@size - 1) * @spacing < 64 * chosen.margin and @shadow & 1 == 1
  claim identical(chosen, old chosen)
    or (chosen.words == old chosen.words + [word]
      and chosen.plane
        == (old chosen.plane).with_item_at(chosen.margin + word, chosen.plane[chosen.margin + word])
      and chosen.plane[chosen.margin + word] != 0
      and chosen.plane[chosen.margin + word] & ~matches == 0)

  var rest = matches, kept: u64 = 0
  if not chosen.words.is_empty() {
    for cell in 1..@size {
      invariant rest & ~matches == 0

      rest &= ~window(chosen.plane, chosen.margin + word, Offset(-cell * @spacing))
    }

    if rest == 0 { return }
  }

  while rest != 0 {
    invariant rest | kept != 0 and (rest | kept) & ~matches == 0
    decreases rest

    first = rest.trailing_zeros()
    kept |= u64(1) << first
    rest &= ~(@shadow <<% first)
  }

  chosen.plane[chosen.margin + word] = kept
  chosen.words.push(word)
}
