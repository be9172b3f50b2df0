// One rule in one direction: a search, and the bits to write at each match.
import ../language/rule { Cell, Rule, Term }
import ./footprint { Footprint }
import ./grid { Direction, Grid, Offset, window }
import ./layout { Layout }
import ./search { Fact, Placement, Search }
import ./workspace { Workspace }

pub type Pattern {
  search: Search,
  cancels: Bool,
  writes: List<Fact>,
  // Two matches share a cell if their anchors are less than `size` times `spacing` bits apart, and
  // a multiple of it. `shadow` has a bit for each such distance below 64, including 0.
  size: Int,
  spacing: Int,
  shadow: u64,
  // The intention planes that the writes may set, and the distances of the outermost such cells.
  gives: u64,
  gives_from: Int,
  gives_to: Int,
}

// Room for the matches that a pass chooses.
pub type Chosen { anchors: Anchors }
  // No pass finds what an earlier one chose.
  claim @anchors.words.is_empty() and every word in @anchors.plane { word == 0 }

// A plane, after `margin` words of zeros that let a match look back past the top, and a list of its
// words that aren't empty.
type Anchors { plane: List<u64>, margin: Size, words: List<Int> = [] }

pub fn Chosen.new(layout: Layout) -> Chosen {
  plane = List.filled(2 * layout.plane_size + 1, u64(0))
  Chosen { anchors: Anchors { plane, margin: layout.plane_size } }
}

pub type Pass = no_match | rewrote | canceled

// Returns a rule's patterns, in the order that they run.
pub fn expand(grid: Grid, layout: Layout, rule: Rule) -> List<Pattern> {
  var patterns = List<Pattern>()
  for direction in rule.directions {
    pattern = Pattern.compile(Placement.new(grid, layout, direction, rule.before), rule)
    has_effect = pattern.search.has_room() and (pattern.cancels or not pattern.writes.is_empty())

    // A rule about one cell is often the same in every direction, and once is then enough.
    is_repeat = pattern.size == 1 and patterns.last() == pattern
    if has_effect and not is_repeat { patterns.push(pattern) }
  }

  patterns
}

fn Pattern.compile(placement: Placement, rule: Rule) -> Pattern {
  after = match rule.action {
    :rewrite(cells) => cells
    :cancel => rule.before
  }

  var clauses = placement.clauses(rule.before), writes = List<Fact>(), given = List<Int>()
  for index, cell in after {
    writes.append(cell_writes(placement, index, rule.before[index], cell, rule.is_late))
    if placement.named_intentions([cell]) != 0 { given.push(placement.distance(index)) }
  }

  // A match only counts if it changes a bit. That takes a clause, unless every match does.
  cancels = rule.action is :cancel
  writes.retain(write => not cancels and not clauses.has([write]))
  if not writes.is_empty() and not writes.any(write => clauses.has([write.opposite()])) {
    clauses.push(writes.map(write => write.opposite()))
  }

  spacing = if after.size == 1 { 1 } else { placement.grid.stride(placement.direction).abs() }
  var shadow: u64 = 0
  for distance in 0..min(after.size * spacing, 64) by spacing { shadow |= u64(1) << distance }
  Pattern {
    search: Search.compile(placement, rule.before, clauses),
    cancels,
    writes,
    size: after.size,
    spacing,
    shadow,
    gives: placement.named_intentions(after),
    gives_from: given.min() else 0,
    gives_to: given.max() else 0,
  }
}

// Returns what to write to one cell. Placing an object clears whatever else could be on its layer,
// which is what keeps two objects from sharing it.
fn cell_writes(
  placement: Placement,
  index: Int,
  before: Cell,
  after: Cell,
  is_late: Bool,
) -> List<Fact> {
  var writes = List<Fact>()
  for layer_index, layer in placement.layout.layers {
    was = before.term_on(layer_index)
    now = after.term_on(layer_index)
    if was is none and now is none { continue }
    if now?.kind != was?.kind {
      placed = now?.kind.objects[0]
      for object in layer.first..layer.end {
        could_be_there = was is not some(term) or term.kind.objects.has(object)
        if object == placed or could_be_there {
          writes.push(placement.object_fact(index, object, object == placed))
        }
      }
    }

    if not is_late and not keeps_intention(was, now) {
      heading = if now is some(term) { placement.heading(term.intention) } else { none }
      writes.append(placement.intention_facts(index, layer_index, heading))
    }
  }

  writes
}

// An intention is left alone if both sides have an object and say the same about it.
fn keeps_intention(was: read Term?, now: read Term?) -> Bool {
  was is some(left) and now is some(right) and left.intention == right.intention
}

pub fn Pattern.watch(edit self, players: [Int], edit watched: List<Search>) {
  @search.watch(players, edit watched)
}

// Finds the matches on the board as it is, and then rewrites them all at once.
pub inline fn Pattern.run(
  self,
  edit space: Workspace,
  edit chosen: Chosen,
  edit footprint: Footprint,
) -> Pass {
  if @search.needs & ~space.live != 0 { return :no_match }
  if footprint.is_recording and not @explain(space, edit footprint) { return :no_match }
  (from, to) = @search.words(space)
  (word, matches) = @search.next_matches(space, from, to)
  if matches == 0 { return :no_match }
  if @cancels { return :canceled }
  @rewrite_all(edit space, edit chosen.anchors, word, matches, to)
  :rewrote
}

// Records the bits that a run would depend on, and returns whether there's a match.
inline fn Pattern.explain(self, space: Workspace, edit footprint: Footprint) -> Bool {
  if @search.is_undisturbed(space, footprint) { return false }
  if @cancels {
    @search.explain_any(space, edit footprint)
  } else {
    @search.explain(space, edit footprint, @writes)
  }
}

// Carries on from the first word that has a match.
fn Pattern.rewrite_all(
  self,
  edit space: Workspace,
  edit chosen: Anchors,
  first: Int,
  first_matches: u64,
  to: Int,
) {
  proved require every bits in chosen.plane { bits == 0 }
  claim chosen.words.is_empty() and every bits in chosen.plane { bits == 0 }

  var word = first, matches = first_matches
  while matches != 0 {
    invariant every at, bits in chosen.plane { bits == 0 or chosen.words.has(at - chosen.margin) }

    @choose(edit chosen, word, matches)
    (word, matches) = @search.next_matches(space, word + 1, to)
  }

  for done, taken in chosen.words {
    invariant every at, bits in chosen.plane {
      bits == 0 or chosen.words[done..].has(at - chosen.margin)
    }

    @rewrite(edit space, taken, replace(edit chosen.plane[chosen.margin + taken], 0))
  }

  chosen.words.clear()
}

// Goes through a word's matches in reading order, and keeps each that shares no cell with one that
// was kept before it.
inline fn Pattern.choose(self, edit chosen: Anchors, word: Int, matches: u64) {
  var rest = matches, kept: u64 = 0
  if not chosen.words.is_empty() {
    for cell in 1..@size {
      rest &= ~window(chosen.plane, chosen.margin + word, Offset(-cell * @spacing))
    }

    if rest == 0 { return }
  }

  while rest != 0 {
    first = rest.trailing_zeros()
    kept |= u64(1) << first
    rest &= ~(@shadow <<% first)
  }

  chosen.plane[chosen.margin + word] = kept
  chosen.words.push(word)
}

inline fn Pattern.rewrite(self, edit space: Workspace, word: Int, anchors: u64) {
  for write in @writes { space.write_bits(word, write.offset, anchors, write.is_set) }

  if @gives != 0 {
    first = word * 64 + anchors.trailing_zeros()
    last = word * 64 + 63 - anchors.leading_zeros()
    space.note_intentions(@gives, first + @gives_from, last + @gives_to)
  }
}
