// Turns that have been played before, each kept as the bits that it depended on and the bits that
// it flipped. On a board that agrees with it, a shortcut does the whole turn with a few XORs.
//
// The shortcuts for one situation and one input form a decision tree, which is stored as runs of
// nodes in one list. A run is any number of checks, then a head, and then any other flips.
import ./board { Board }
import ./footprint { Footprint }
import ./history { Change, is_turn, leads_to }
import ./situations { Situation, unknown }
import ./turn { Input, Outcome }

// The most words that a board may have, for a node to hold an index.
pub const max_words = 4096

const head_mark = 0x8000
const nowhere = 0xffff_ffff

// The three kinds share a record, so that one test tells a check from a head and keeps its index in
// bounds.
// - A *check* passes if the `bits` of a word are all clear, or all set if `flag` is -1. A board
//   that passes goes on to the next node, and any other to the run at `link`, or `nowhere`.
// - A *flip* is the `bits` to flip in a word. Another follows it if `flag` is -1.
// - A *head* has `head_mark` added to its index, and has the outcome. If the turn changes the
//   board, it's also the first flip, and `link` is the situation that it leads to.
type Node { bits: u64, link: u32, index: u16, flag: i8 = 0, outcome: Outcome = :unchanged }

// The index of its head.
pub type Shortcut = u32

// What a turn did. It has changes exactly if it changed the board.
pub data Effect { outcome: Outcome, changes: List<Change>, to: Situation }

// Where a board fell off a tree: at the root, which has no run yet, or at a check.
pub type Gap = root(Int) | check(Int)

pub type Shortcuts {
  // The first run for each input, in each situation.
  roots: List<u32> = List.filled(Input.all.size, nowhere),
  nodes: List<Node> = [],
  pub readonly board_size: ProofOnly<Int>,
  // What each shortcut was given to store.
  turns: ProofOnly<SpecMap<Int, List<Change>>> = proof_only(SpecMap()),
} where nodes.size <= nowhere
  // The `unknown` situation has no tree.
  claim @roots.size >= Input.all.size and every at in 0..Input.all.size { @roots[at] == nowhere }
  claim stores_turns(@nodes, @turns, @board_size)

// Whether each node that reports a change begins the flips of a whole turn.
spec fn stores_turns(nodes: [Node], turns: SpecMap<Int, List<Change>>, board_size: Int) -> Bool {
  every head in 0..nodes.size {
    if nodes[head].outcome.is_change() {
      nodes[head].link != unknown
        and turns.get(head) is some(turn)
        and is_turn(turn, board_size)
        and spells(nodes, head, turn)
    }
  }
}

spec fn spells(nodes: [Node], head: Int, turn: [Change]) -> Bool {
  0 <= head and head + turn.size <= nodes.size and every at in head..head + turn.size {
    nodes[at].index == turn[at - head].index + if at == head { head_mark } else { 0 }
      and turn[at - head].index < max_words
      and nodes[at].bits == turn[at - head].bits
      and (nodes[at].flag != 0) == (at + 1 < head + turn.size)
  }
}

pub spec fn Shortcuts.has(self, shortcut: Shortcut) -> Bool { shortcut < @nodes.size }

pub spec fn Shortcuts.changes_board(self, shortcut: Shortcut) -> Bool {
  @has(shortcut) and @nodes[shortcut].outcome.is_change()
}

pub spec fn Shortcuts.turn(self, shortcut: Shortcut) -> List<Change> {
  @turns.get(shortcut) else []
}

pub fn Shortcuts.new(board_size: ProofOnly<Int>) -> Shortcuts { Shortcuts { board_size } }

pub fn Shortcuts.clear(edit self) {
  @roots.fill(nowhere)
  @nodes.clear()
}

pub fn Shortcuts.bytes(self) -> Int { 16 * @nodes.size }
pub fn Shortcuts.count(self) -> Int { @nodes.count(node => node.index >= head_mark) }

pub fn Shortcuts.make_room(edit self, situation: Situation) {
  @roots.grow_to((Int(situation) + 1) * Input.all.size, nowhere)
}

inline fn root(situation: Situation, input: Input) -> Int {
  Int(situation) * Input.all.size + Int(input)
}

inline fn Node.passes(self, word: u64) -> Bool { (word ^ u64.wrap(@flag)) & @bits == 0 }

// The inner loop keeps each check a branch. As a conditional move, it would wait for the one
// before.
pub inline fn Shortcuts.find(self, board: [u64], situation: Situation, input: Input) -> Shortcut? {
  claim if result is some(shortcut) { situation != unknown and @has(shortcut) }

  var at = Int(@roots[root(situation, input)])
  while at < @nodes.size {
    loop {
      node = @nodes[at]
      if node.index >= board.size { return Shortcut.wrap(at) }
      if not node.passes(board[node.index]) { break }
      at += 1
    }

    at = @nodes[at].link
  }

  none
}

pub inline fn Shortcuts.outcome(self, shortcut: Shortcut) -> Outcome { @nodes[shortcut].outcome }

// This and the next two are only for a shortcut that changes the board.
pub inline fn Shortcuts.destination(self, shortcut: Shortcut) -> Situation { @nodes[shortcut].link }

// Does a turn or undoes it, and returns how many words that changed.
pub inline fn Shortcuts.apply(self, shortcut: Shortcut, edit board: Board) -> Int {
  spec turn = @turn(shortcut)
  proved require @changes_board(shortcut) and board.words.size == @board_size
  claim result == turn.size and board.turns() == (old board).turns()
  claim leads_to(old board.words, turn, board.words)

  var at = Int(shortcut)
  board.flip(@nodes[at].index & (head_mark - 1), @nodes[at].bits)
  while @nodes[at].flag != 0 {
    invariant shortcut <= at < shortcut + turn.size
    invariant leads_to(old board.words, turn[..at - shortcut + 1], board.words)

    at += 1
    board.flip(@nodes[at].index, @nodes[at].bits)
  }

  at - shortcut + 1
}

pub fn Shortcuts.changes(self, shortcut: Shortcut) -> List<Change> {
  proved require @changes_board(shortcut)
  claim result == @turn(shortcut)

  rest = @nodes[shortcut..]
  last = rest.find_where(node => node.flag == 0) else panic("every run ends")
  rest[..last + 1].map(node => Change { index: node.index & (head_mark - 1), bits: node.bits })
}

// Goes down a tree that has no shortcut for a board, and tells the footprint which bits that
// showed.
pub fn Shortcuts.retrace(
  self,
  board: [u64],
  situation: Situation,
  input: Input,
  edit footprint: Footprint,
) -> Gap {
  claim if result is :root(at) { at == root(situation, input) }

  var gap = Gap.root(root(situation, input)), at = Int(@roots[root(situation, input)])
  while at != nowhere {
    node = @nodes[at]
    passes = node.passes(board[node.index])
    if passes or node.bits.is_power_of_two() { footprint.assume(node.index, node.bits) }
    (gap, at) = (Gap.check(at), if passes { at + 1 } else { node.link })
  }

  gap
}

// Adds a turn that was played on a board, in the gap that `retrace` found.
pub fn Shortcuts.add(
  edit self,
  gap: Gap,
  board: [u64],
  footprint: Footprint,
  effect: Effect,
) -> Shortcut {
  proved require if gap is :root(at) { at >= Input.all.size }
  proved require @board_size <= max_words
  proved require if effect.outcome.is_change() {
    is_turn(effect.changes, @board_size) and effect.to != unknown
  }

  claim @has(result)
  claim every earlier: Shortcut {
    if (old self).changes_board(earlier) {
      @changes_board(earlier) and @turn(earlier) == (old self).turn(earlier)
    }
  }

  match gap {
    :root(at) => @roots[at] = u32(@nodes.size)
    :check(at) => @nodes[at].link = u32(@nodes.size)
  }

  spec linked = @nodes
  prove stores_turns(linked, @turns, @board_size)
  for index in footprint.read_order {
    invariant extends_by_checks(@nodes, linked)

    add_checks(edit @nodes, u16(index), footprint.reads[index], board[index])
  }

  shortcut = Shortcut(@nodes.size)
  add_effect(edit @nodes, effect)
  @turns = proof_only(@turns.with_entry(shortcut, effect.changes))
  shortcut
}

fn add_effect(edit nodes: List<Node>, effect: Effect) {
  spec head = old nodes.size
  proved require if effect.outcome.is_change() { is_turn(effect.changes, max_words) }
  claim nodes.size > head and nodes[..head] == old nodes
  claim nodes[head].outcome == effect.outcome and nodes[head].link == effect.to
  claim every at in head + 1..nodes.size { nodes[at].outcome == :unchanged }
  claim if effect.outcome.is_change() { spells(nodes, head, effect.changes) }

  first = effect.changes.first() else Change { index: 0, bits: 0 }
  nodes.push(Node {
    bits: first.bits,
    link: effect.to,
    index: u16(head_mark + first.index),
    flag: if effect.changes.size > 1 { -1 } else { 0 },
    outcome: effect.outcome,
  })

  for at in 1..effect.changes.size {
    change = effect.changes[at]
    flag: i8 = if at + 1 < effect.changes.size { -1 } else { 0 }
    nodes.push(Node { bits: change.bits, link: nowhere, index: u16(change.index), flag })
  }
}

spec fn extends_by_checks(nodes: [Node], earlier: [Node]) -> Bool {
  earlier.size <= nodes.size
    and nodes[..earlier.size] == earlier
    and every at in earlier.size..nodes.size { nodes[at].outcome == :unchanged }
}

// Each set bit gets a check of its own, so that a board which fails it has shown what that bit is.
fn add_checks(edit nodes: List<Node>, index: u16, mask: u64, word: u64) {
  claim extends_by_checks(nodes, old nodes)

  var set = mask & word
  while set != 0 {
    invariant extends_by_checks(nodes, old nodes)

    nodes.push(Node { bits: u64(1) << set.trailing_zeros(), link: nowhere, index, flag: -1 })
    set &= set - 1
  }

  if mask & ~word != 0 {
    nodes.push(Node { bits: mask & ~word, link: nowhere, index })
  }
}
