// The bits to set and clear wherever a row of touching cells is rewritten.
import ../language/rule { Cell, Term, are_on, terms_price }
import ./grid { Direction, is_between, part_lands_in }
import ./layout { Shape }
import ./memory { Memory, added, entry_bytes, list_bytes, word_bytes }
import ./search { Fact, Placement, fact_bytes, is_on_board }
import ./workspace { Workspace }

pub type Writes {
  pub readonly facts: List<Fact>,
  // The intention planes that they may set, and the distances of the outermost such cells.
  gives: u64,
  gives_from: Int,
  gives_to: Int,
}

pub const writes_bytes = list_bytes + 3 * word_bytes

// Whether they stay within the planes, from any anchor that's in `fits`.
pub spec fn Writes.suit(self, shape: Shape, fits: [u64]) -> Bool {
  (every write in @facts {
    shape.reaches(write.offset)
      and is_between(fits, -write.offset.bits(), 64 * shape.size - write.offset.bits())
  })
    and -64 * shape.plane_size < @gives_from <= @gives_to < 64 * shape.plane_size
    and is_between(fits, -@gives_from, 64 * shape.plane_size - @gives_to)
}

// Whether they only touch the cells of a row.
pub spec fn Writes.are_within(self, placement: Placement) -> Bool {
  placement.has(@facts, placement.layout.shape().size)
    and placement.lowest() <= @gives_from <= @gives_to <= placement.highest()
}

// Leaves out the facts that a match is required to have already.
pub fn Writes.compile(
  placement: Placement,
  before: [Cell],
  after: [Cell],
  is_late: Bool,
  required: Set<Fact>,
  edit memory: Memory,
) -> Writes {
  proved require placement.can_rewrite(before, after)
  claim if succeeds { result.are_within(placement) }

  memory.borrow(terms_price(before) + terms_price(after))
  var facts = List<Fact>()
  var given = List<Int>()
  for index, cell in after {
    invariant every distance in given { placement.lowest() <= distance <= placement.highest() }

    add_writes(placement, index, before[index], cell, is_late, edit facts, edit memory)
    if placement.named_intentions(after[index..=index]) == 0 { continue }
    memory.borrow(added(1, word_bytes))
    given.push(placement.distance(index))
  }

  facts.retain(write => not required.has(write))
  Writes {
    facts,
    gives: placement.named_intentions(after),
    gives_from: given.min() else 0,
    gives_to: given.max() else 0,
  }
}

// Returns the facts that have a clause to themselves.
pub fn required_facts(clauses: [List<Fact>], edit memory: Memory) -> Set<Fact> {
  var required = Set<Fact>()
  for clause in clauses {
    if clause.size != 1 or required.has(clause[0]) { continue }
    memory.borrow(added(1, entry_bytes + fact_bytes))
    required.add(clause[0])
  }

  required
}

// Adds what to write to one cell. Placing an object clears whatever else could be on its layer,
// which is what keeps two objects from sharing it.
fn add_writes(
  placement: Placement,
  index: Int,
  before: Cell,
  after: Cell,
  is_late: Bool,
  edit writes: List<Fact>,
  edit memory: Memory,
) {
  proved require 0 <= index < placement.size and are_on([before, after], placement.layout.layers)
  proved require placement.has(writes, placement.layout.shape().size)
  claim placement.has(writes, placement.layout.shape().size)

  (left, right) = (before.terms_by_layer(), after.terms_by_layer())
  var named = (left.keys() + right.keys()).sorted()
  named.dedup()
  for layer_index in named {
    (was, now) = (left.get(layer_index), right.get(layer_index))
    if now?.kind != was?.kind {
      placed = now?.kind.objects[0]
      if was is some(term) {
        memory.keep(added(term.kind.objects.size + Int(placed is not none), fact_bytes))
        for object in term.kind.objects {
          if object != placed { writes.push(placement.object_fact(index, object, false)) }
        }

        if placed is some(object) { writes.push(placement.object_fact(index, object, true)) }
      } else {
        layer = placement.layout.layers[layer_index]
        memory.keep(added(layer.end - layer.first, fact_bytes))
        for object in layer.first..layer.end {
          writes.push(placement.object_fact(index, object, object == placed))
        }
      }
    }

    if not is_late and not keeps_intention(was, now) {
      heading = if now is some(term) { placement.heading(term.intention) } else { none }
      memory.keep(added(Direction.all.size, fact_bytes))
      writes.append(placement.intention_facts(index, layer_index, heading))
    }
  }
}

// An intention is left alone if both sides have an object and say the same about it.
fn keeps_intention(was: read Term?, now: read Term?) -> Bool {
  was is some(left) and now is some(right) and left.intention == right.intention
}

// Rewrites the matches that have some of one word's anchors.
pub inline fn Writes.apply(
  self,
  edit space: Workspace,
  word: Int,
  anchors: u64,
  fits: ProofOnly<List<u64>>,
) {
  proved require @suit(space.shape, fits) and 0 <= word < space.shape.plane_size <= fits.size
  proved require anchors != 0 and anchors & ~fits[word] == 0

  for write in @facts {
    proof part_lands_in(
      fits,
      word,
      anchors,
      -write.offset.bits(),
      64 * space.shape.size - write.offset.bits(),
    )
    space.write_bits(word, write.offset, anchors, write.is_set)
  }

  if @gives != 0 {
    first = word * 64 + anchors.trailing_zeros()
    last = word * 64 + 63 - anchors.leading_zeros()
    proof part_lands_in(fits, word, anchors, -@gives_from, 64 * space.shape.plane_size - @gives_to)
    space.note_intentions(@gives, first + @gives_from, last + @gives_to)
  }
}
