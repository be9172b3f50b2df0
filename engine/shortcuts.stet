// Turns that have been played before, each kept as the bits that it depended on and the bits that
// it flipped. On a board that agrees with it, a shortcut does the whole turn with a few XORs.
//
// The shortcuts for one situation and one input form a ternary search tree. Its checks are stored
// in runs, so a board that passes a check goes on to the next in the list.
import ./footprint { Footprint }
import ./turn { Input, Outcome }

// The index of a check, or `first_shortcut` plus that of a shortcut, or `nowhere`.
type Link = u32

const first_shortcut = 0x8000_0000
const nowhere = 0xffff_ffff

// Compares some bits of a word. The checks at `less` and `more` are of the same bits. `finish` is
// `nowhere`, unless this ends a run.
type Check {
  mask: u64,
  value: u64,
  index: u16,
  less: Link = nowhere,
  more: Link = nowhere,
  finish: Link = nowhere,
}

pub data Flip { index: u16, bits: u64 }

pub type Situation = u32
pub type ShortcutId = u32

pub data Shortcut {
  first_flip: u32,
  flip_count: u16,
  outcome: Outcome,
  from: Situation,
  to: Situation,
}

pub type Shortcuts {
  // A tree for each input, in each situation.
  roots: List<Link> = List.filled(Input.all.size, nowhere),
  checks: List<Check> = [],
  pub readonly all: List<Shortcut> = [],
  flips: List<Flip> = [],
}

// The situation that never has a shortcut.
pub const unknown: Situation = 0

pub fn Shortcuts.new() -> Shortcuts { Shortcuts {} }

pub fn Shortcuts.clear(edit self) {
  @roots.fill(nowhere)
  @checks.clear()
  @all.clear()
  @flips.clear()
}

// Returns roughly how much memory they take.
pub fn Shortcuts.bytes(self) -> Int { 32 * @checks.size + 16 * @all.size + 16 * @flips.size }

pub fn Shortcuts.make_room(edit self, situation: Situation) {
  @roots.grow_to((Int(situation) + 1) * Input.all.size, nowhere)
}

inline fn root(situation: Situation, input: Input) -> Int {
  Int(situation) * Input.all.size + Int(input)
}

pub inline fn Shortcuts.find(
  self,
  board: [u64],
  situation: Situation,
  input: Input,
) -> ShortcutId? {
  var at = Int(@roots[root(situation, input)])
  while at < @checks.size {
    check = @checks[at]
    seen = board[check.index] & check.mask
    if seen != check.value {
      at = if seen < check.value { check.less } else { check.more }
    } else if check.finish == nowhere {
      at += 1
    } else {
      at = check.finish
      break
    }
  }

  id = at - first_shortcut
  if 0 <= id < @all.size { ShortcutId(id) } else { none }
}

pub inline fn Shortcuts.flips_of(self, shortcut: Shortcut) -> [Flip] {
  @flips[shortcut.first_flip..Int(shortcut.first_flip) + shortcut.flip_count]
}

// Goes down a tree that has no shortcut for a board, and returns the check that it fell off, unless
// the tree is empty. The footprint is told of the bits that were checked on the way.
pub fn Shortcuts.retrace(
  self,
  board: [u64],
  situation: Situation,
  input: Input,
  edit footprint: Footprint,
) -> Int? {
  var at = Int(@roots[root(situation, input)]), last: Int? = none
  while at != nowhere {
    check = @checks[at]
    footprint.assume(check.index, check.mask)
    seen = board[check.index] & check.mask
    last = at
    at = if seen == check.value {
      at + 1
    } else if seen < check.value {
      check.less
    } else {
      check.more
    }
  }

  last
}

// Adds a turn that was played on a board, below the check that `retrace` returned.
pub fn Shortcuts.add(
  edit self,
  board: [u64],
  input: Input,
  parent: Int?,
  footprint: Footprint,
  outcome: Outcome,
  from: Situation,
  to: Situation,
  flips: [Flip],
) -> ShortcutId {
  finish = Link(first_shortcut + @all.size)
  @all.push(Shortcut {
    first_flip: u32(@flips.size),
    flip_count: u16(flips.size),
    outcome,
    from,
    to,
  })

  @flips.extend(flips)

  start = Link(@checks.size)
  if parent is some(at) {
    Check { index, mask, value, .. } = @checks[at]
    seen = board[index] & mask
    if seen < value { @checks[at].less = start } else { @checks[at].more = start }
    @checks.push(Check { index, mask, value: seen })
  } else {
    @roots[root(from, input)] = if footprint.read_order.is_empty() { finish } else { start }
  }

  for index in footprint.read_order {
    mask = footprint.reads[index]
    @checks.push(Check { index: u16(index), mask, value: board[index] & mask })
  }

  if @checks.size > start { @checks[@checks.size - 1].finish = finish }
  ShortcutId(@all.size - 1)
}
