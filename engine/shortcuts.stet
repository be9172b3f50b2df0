// Turns that have been played before, each kept as the bits that it depended on and the bits that
// it flipped. On a board that agrees with it, a shortcut does the whole turn with a few XORs.
//
// The shortcuts for one situation and one input form a decision tree, which is stored as runs of
// nodes in one list. A run is any number of checks, then a head, and then any other flips.
import ./board { Board }
import ./footprint { Footprint }
import ./turn { Input, Outcome }

// The most words that a board may have, for a node to hold an index.
pub const max_words = 4096

const head_mark = 0x8000
const nowhere = 0xffff_ffff

// The three kinds share a record, so that one test tells a check from a head and keeps its index in
// bounds.
// - A *check* passes if the `bits` of a word are all clear, or all set if `flag` is -1. A board
//   that passes goes on to the next node, and any other to the run at `link`, or `nowhere`.
// - A *flip* is the `bits` to flip in a word. Another follows it if `flag` is -1.
// - A *head* has `head_mark` added to its index, and has the outcome. If the turn changes the
//   board, it's also the first flip, and `link` is the situation that it leads to.
type Node { bits: u64, link: u32, index: u16, flag: i8 = 0, outcome: Outcome = :unchanged }

pub type Situation = u32

// The index of its head.
pub type Shortcut = u32

pub data Flip { index: u16, bits: u64 }

// What a turn did. It has flips exactly if it changed the board.
pub data Effect { outcome: Outcome, flips: List<Flip>, to: Situation }

// Where a board fell off a tree: at the root, which has no run yet, or at a check.
pub type Gap = root(Int) | check(Int)

pub type Shortcuts {
  // The first run for each input, in each situation.
  roots: List<u32> = List.filled(Input.all.size, nowhere),
  nodes: List<Node> = [],
}

// The situation that never has a shortcut.
pub const unknown: Situation = 0

pub fn Shortcuts.new() -> Shortcuts { Shortcuts {} }

pub fn Shortcuts.clear(edit self) {
  @roots.fill(nowhere)
  @nodes.clear()
}

pub fn Shortcuts.bytes(self) -> Int { 16 * @nodes.size }
pub fn Shortcuts.count(self) -> Int { @nodes.count(node => node.index >= head_mark) }

pub fn Shortcuts.make_room(edit self, situation: Situation) {
  @roots.grow_to((Int(situation) + 1) * Input.all.size, nowhere)
}

inline fn root(situation: Situation, input: Input) -> Int {
  Int(situation) * Input.all.size + Int(input)
}

inline fn Node.passes(self, word: u64) -> Bool { (word ^ u64.wrap(@flag)) & @bits == 0 }

// The inner loop keeps each check a branch. As a conditional move, it would wait for the one
// before.
pub inline fn Shortcuts.find(self, board: [u64], situation: Situation, input: Input) -> Shortcut? {
  var at = Int(@roots[root(situation, input)])
  while at < @nodes.size {
    loop {
      node = @nodes[at]
      if node.index >= board.size { return Shortcut.wrap(at) }
      if not node.passes(board[node.index]) { break }
      at += 1
    }

    at = @nodes[at].link
  }

  none
}

pub inline fn Shortcuts.outcome(self, shortcut: Shortcut) -> Outcome { @nodes[shortcut].outcome }

// This and the next two are only for a shortcut that changes the board.
pub inline fn Shortcuts.destination(self, shortcut: Shortcut) -> Situation { @nodes[shortcut].link }

// Does a turn or undoes it, and returns how many words that changed.
pub inline fn Shortcuts.apply(self, shortcut: Shortcut, edit board: Board) -> Int {
  var at = Int(shortcut)
  board.flip(@nodes[at].index & (head_mark - 1), @nodes[at].bits)
  while @nodes[at].flag != 0 {
    at += 1
    board.flip(@nodes[at].index, @nodes[at].bits)
  }

  at - shortcut + 1
}

pub fn Shortcuts.flips(self, shortcut: Shortcut) -> List<Flip> {
  rest = @nodes[shortcut..]
  last = rest.find_where(node => node.flag == 0) else panic("every run ends")
  rest[..last + 1].map(node => Flip { index: node.index & (head_mark - 1), bits: node.bits })
}

// Goes down a tree that has no shortcut for a board, and tells the footprint which bits that
// showed.
pub fn Shortcuts.retrace(
  self,
  board: [u64],
  situation: Situation,
  input: Input,
  edit footprint: Footprint,
) -> Gap {
  var gap = Gap.root(root(situation, input)), at = Int(@roots[root(situation, input)])
  while at != nowhere {
    node = @nodes[at]
    passes = node.passes(board[node.index])
    if passes or node.bits.is_power_of_two() { footprint.assume(node.index, node.bits) }
    (gap, at) = (Gap.check(at), if passes { at + 1 } else { node.link })
  }

  gap
}

// Adds a turn that was played on a board, in the gap that `retrace` found.
pub fn Shortcuts.add(
  edit self,
  gap: Gap,
  board: [u64],
  footprint: Footprint,
  effect: Effect,
) -> Shortcut {
  match gap {
    :root(at) => @roots[at] = u32(@nodes.size)
    :check(at) => @nodes[at].link = u32(@nodes.size)
  }

  for index in footprint.read_order {
    @add_checks(u16(index), footprint.reads[index], board[index])
  }

  shortcut = Shortcut(@nodes.size)
  for at, flip in effect.flips {
    flag: i8 = if at + 1 < effect.flips.size { -1 } else { 0 }
    @nodes.push(Node { bits: flip.bits, link: nowhere, index: flip.index, flag })
  }

  if effect.flips.is_empty() { @nodes.push(Node { bits: 0, link: nowhere, index: 0 }) }
  edit head = @nodes[shortcut]
  head = Node { ..head, link: effect.to, index: head_mark + head.index, outcome: effect.outcome }
  shortcut
}

// Each set bit gets a check of its own, so that a board which fails it has shown what that bit is.
fn Shortcuts.add_checks(edit self, index: u16, mask: u64, word: u64) {
  var set = mask & word
  while set != 0 {
    @nodes.push(Node { bits: u64(1) << set.trailing_zeros(), link: nowhere, index, flag: -1 })
    set &= set - 1
  }

  if mask & ~word != 0 {
    @nodes.push(Node { bits: mask & ~word, link: nowhere, index })
  }
}
