// Turns that have been played before, each kept as the bits that it depended on and the bits that
// it flipped. On a board that agrees with it, a shortcut does the whole turn with a few XORs.
//
// The shortcuts for one situation and one input form a decision tree, which is stored as runs of
// nodes in one list. A run is any number of checks, then a head, and then any other flips.
part proofs/shortcuts

import ./board { Board }
import ./footprint { Footprint }
import ./grid { fewer_ones }
import ./history { Change, is_turn, leads_to }
import ./layout { Layout }
import ./position {
  agree, check_shown, covers, covers_more, is_legal, shown_stays_legal, stays_legal,
}
import ./situations { Situation, Situations, max_words, unknown }
import ./turn { Input, Outcome }

const flip_mark = 0x8000
const nowhere = 0xffff_ffff

// The three kinds share a record, so that one test tells a check from a head and keeps its index in
// bounds.
// - A *check* passes if the `bits` of a word are all clear, or all set if `flag` is -1. A board
//   that passes goes on to the next node, and any other to the run at `link`, or `nowhere`.
// - A *flip* is the `bits` to flip in a word, and has `flip_mark` added to its index. Another
//   follows it if `flag` is -1.
// - A *head* is a run's first flip, which has no bits if the turn leaves the board as it is. It
//   also has the outcome, and its `link` is the situation that the turn leads to.
type Node { bits: u64, link: u32, index: u16, flag: i8 = 0, outcome: Outcome = :unchanged }

// The index of its head.
pub type Shortcut = u32

// What a turn did. It has changes exactly if it changed the board.
pub data Effect { outcome: Outcome, changes: List<Change>, to: Situation }

// Where a board fell off a tree: at the root, which has no run yet, or at a check.
type Exit = root(Size) | check(Size)

// Where a tree has room for a new shortcut. `shown` has the bits that are the same on each board
// that falls off the tree at that exit.
pub type Vacancy { exit: Exit, shown: List<u64> }

// What the trees were made for, which is all that they need to know of the Situations.
pub spec data Setting { layout: Layout, given: List<u64>, samples: List<List<u64>> }

pub spec fn Setting.of(layout: Layout, situations: Situations) -> Setting {
  Setting { layout, given: situations.given, samples: situations.samples }
}

pub spec fn Setting.includes(self, situation: Int, board: [u64]) -> Bool {
  unknown < situation < @samples.size and agree(board, @samples[situation], @given)
}

pub type Shortcuts {
  // The first run for each input, in each situation.
  roots: List<u32> = List.filled(Input.all.size, nowhere),
  nodes: List<Node> = [],
  pub readonly setting: ProofOnly<Setting>,
  // What each shortcut was given to store.
  turns: ProofOnly<SpecMap<Int, List<Change>>> = proof_only(SpecMap()),
  // The boards that can get to each node.
  visitors: ProofOnly<List<Visitors>> = proof_only([]),
} where nodes.size <= nowhere
  claim @setting.given.size <= max_words and @setting.samples.size > 0
  claim @roots.size >= Input.all.size * @setting.samples.size
  claim @visitors.size == @nodes.size
  claim stores_turns(@nodes, @turns, @setting.given.size)
  claim roots_are_entered(@roots, @visitors, @setting)
  claim checks_are_linked(@nodes, @visitors, @setting.given.size)
  claim heads_are_safe(@nodes, @visitors, @turns, @setting)

// Whether a board is one of those that a shortcut can be taken on.
pub spec fn Shortcuts.suits(self, shortcut: Shortcut, board: [u64]) -> Bool {
  shortcut < @nodes.size and @visitors[shortcut].include(board)
}

pub spec fn Shortcuts.has(self, shortcut: Shortcut) -> Bool { shortcut < @nodes.size }

pub spec fn Shortcuts.changes_board(self, shortcut: Shortcut) -> Bool {
  @has(shortcut) and @nodes[shortcut].outcome.is_change()
}

pub spec fn Shortcuts.turn(self, shortcut: Shortcut) -> List<Change> {
  @turns.get(shortcut) else []
}

pub fn Shortcuts.new(setting: ProofOnly<Setting>) -> Shortcuts {
  proved require setting.given.size <= max_words and setting.samples.size == 1
  claim identical(result.setting, setting)

  Shortcuts { setting }
}

pub fn Shortcuts.clear(edit self, setting: ProofOnly<Setting>) {
  proved require setting.given.size <= max_words and setting.samples.size == 1
  claim identical(@setting, setting)

  @roots.fill(nowhere)
  @nodes.clear()
  @setting = setting
  @visitors = proof_only([])
}

pub fn Shortcuts.bytes(self) -> Int { 16 * @nodes.size }

pub fn Shortcuts.count(self) -> Int {
  @nodes.count(node => node.index >= flip_mark and node.link != nowhere)
}

// Catches up with the situations that have been added.
pub fn Shortcuts.make_room(edit self, situations: Situations) {
  proved require situations.given == @setting.given
    and @setting.samples.is_prefix_of(situations.samples)
  claim identical(@setting, Setting.of((old @setting).layout, situations))

  @roots.grow_to(situations.count() * Input.all.size, nowhere)
  @setting = proof_only(Setting.of(@setting.layout, situations))
}

inline fn root(situation: Situation, input: Input) -> Size {
  Int(situation) * Input.all.size + Int(input)
}

inline fn check_passes(bits: u64, flag: i8, word: u64) -> Bool {
  (word ^ u64.wrap(flag)) & bits == 0
}

// Failing a check of several bits doesn't show what any of them is.
inline fn bits_shown(bits: u64, passes: Bool) -> u64 {
  if passes or bits.is_power_of_two() { bits } else { 0 }
}

pub spec fn Shortcuts.has_one_for(self, board: [u64], situation: Situation, input: Input) -> Bool {
  comes_to_head(@nodes, board, @roots.get(root(situation, input)) else nowhere)
}

// The inner loop keeps each check a branch. As a conditional move, it would wait for the one
// before.
pub inline fn Shortcuts.find(self, board: [u64], situation: Situation, input: Input) -> Shortcut? {
  proved require situation == unknown or @setting.includes(situation, board)
  claim (result is not none) == @has_one_for(board, situation, input)
  claim if result is some(shortcut) { situation != unknown and @suits(shortcut, board) }

  var at = Int(@roots[root(situation, input)])
  while at < @nodes.size {
    invariant at == nowhere
      or (situation != unknown and 0 <= at < @nodes.size and @visitors[at].include(board))
    invariant comes_to_head(@nodes, board, at) == @has_one_for(board, situation, input)
    decreases nowhere - at

    loop {
      invariant comes_to_head(@nodes, board, at) == @has_one_for(board, situation, input)
      decreases @nodes.size - at

      node = @nodes[at]
      if node.index >= board.size { return Shortcut.wrap(at) }
      if not check_passes(node.bits, node.flag, board[node.index]) { break }
      proof is_sent(@visitors[at], node.index, node.bits, node.flag, true, @visitors[at + 1], board)
      at += 1
    }

    spec node = @nodes[at]
    proof if node.link != nowhere {
      is_sent(@visitors[at], node.index, node.bits, node.flag, false, @visitors[node.link], board)
    }

    at = @nodes[at].link
  }

  none
}

pub inline fn Shortcuts.outcome(self, shortcut: Shortcut) -> Outcome {
  proved require @has(shortcut)

  @nodes[shortcut].outcome
}

// This and the next two are only for a shortcut that changes the board.
pub inline fn Shortcuts.destination(self, shortcut: Shortcut) -> Situation {
  proved require @has(shortcut)

  @nodes[shortcut].link
}

// Does a turn or undoes it, and returns how many words that changed.
pub inline fn Shortcuts.apply(self, shortcut: Shortcut, edit board: Board) -> Int {
  spec turn = @turn(shortcut)
  proved require @changes_board(shortcut) and board.words.size == @setting.given.size
  claim result == turn.size and board.turns() == (old board).turns()
  claim leads_to(old board.words, turn, board.words)

  var at = Int(shortcut)
  board.flip(@nodes[at].index & (flip_mark - 1), @nodes[at].bits)
  while @nodes[at].flag != 0 {
    invariant shortcut <= at < shortcut + turn.size
    invariant leads_to(old board.words, turn[..at - shortcut + 1], board.words)

    at += 1
    board.flip(@nodes[at].index & (flip_mark - 1), @nodes[at].bits)
  }

  at - shortcut + 1
}

pub fn Shortcuts.changes(self, shortcut: Shortcut) -> List<Change> {
  proved require @changes_board(shortcut)
  claim result == @turn(shortcut)

  var changes = List<Change>()
  for at, node in @nodes[shortcut..] {
    invariant at < @turn(shortcut).size and changes == @turn(shortcut)[..at]

    changes.push(Change { index: node.index & (flip_mark - 1), bits: node.bits })
    if node.flag == 0 { break }
  }

  changes
}

// Goes down a tree that has no shortcut for a board, and tells the footprint which bits that
// showed.
pub fn Shortcuts.retrace(
  self,
  board: [u64],
  given: [u64],
  situation: Situation,
  input: Input,
  edit footprint: Footprint,
) -> Vacancy {
  proved require footprint.is_recording and footprint.shape.board_size == board.size
  proved require given == @setting.given and @setting.includes(situation, board)
  proved require not @has_one_for(board, situation, input)
  claim @falls_into(result, board)

  var vacancy = Vacancy { exit: :root(root(situation, input)), shown: copy given }
  var at = Int(@roots[root(situation, input)])
  while at != nowhere {
    invariant covers(vacancy.shown, given) and not comes_to_head(@nodes, board, at)
    invariant if at == nowhere {
      @falls_into(vacancy, board)
    } else {
      0 <= at < @nodes.size and @visitors[at].include(board) and @visitors[at].mask == vacancy.shown
    }

    decreases nowhere - at

    node = @nodes[at]
    passes = check_passes(node.bits, node.flag, board[node.index])
    footprint.assume(node.index, bits_shown(node.bits, passes))
    proof covers_more(vacancy.shown, given, node.index, bits_shown(node.bits, passes))
    vacancy.shown[node.index] |= bits_shown(node.bits, passes)
    vacancy.exit = :check(at)
    next = if passes { at + 1 } else { Int(node.link) }
    proof if next != nowhere {
      is_sent(@visitors[at], node.index, node.bits, node.flag, passes, @visitors[next], board)
    }

    at = next
  }

  vacancy
}

// Adds a turn that was played on a board, in the vacancy that `retrace` found. `next` is where it
// led.
pub fn Shortcuts.add(
  edit self,
  layout: Layout,
  take vacancy: Vacancy,
  board: [u64],
  footprint: Footprint,
  effect: Effect,
  next: ProofOnly<List<u64>>,
) -> Shortcut {
  proved require identical(layout, @setting.layout)
    and is_legal(layout, board)
    and @falls_into(vacancy, board)
  proved require if effect.outcome.is_change() {
    is_turn(effect.changes, board.size)
      and leads_to(board, effect.changes, next)
      and is_legal(layout, next)
      and @setting.includes(effect.to, next)
  } else {
    effect.changes.is_empty()
  }

  proved require footprint.reads.size == board.size and @bytes() <= 1 << 30
  claim @suits(result, board)
  claim every earlier: Shortcut {
    if (old self).changes_board(earlier) {
      @changes_board(earlier) and @turn(earlier) == (old self).turn(earlier)
    }
  }

  match vacancy.exit {
    :root(at) => @roots[at] = u32(@nodes.size)
    :check(at) => @nodes[at].link = u32(@nodes.size)
  }

  var shown = take vacancy.shown
  @visitors = proof_only(@visitors + [Visitors { board, mask: shown }])
  spec linked = @nodes
  spec entered = @visitors
  prove stores_turns(linked, @turns, board.size)
  prove roots_are_entered(@roots, entered, @setting)
  prove checks_are_linked(linked, entered, board.size)
  prove heads_are_safe(linked, entered, @turns, @setting)
  for at, index in footprint.read_order {
    invariant @nodes.size <= linked.size + 64 * at
    invariant extends_by_checks(@nodes, linked) and entered.is_prefix_of(@visitors)
    invariant is_open(@nodes, @visitors, board, shown) and covers(shown, @setting.given)

    add_checks(edit @nodes, edit @visitors, edit shown, board, u16(index), footprint.reads[index])
  }

  proof if effect.changes.size > 0 {
    pigeonhole_in_range(effect.changes, change => change.index, 0, max_words)
  }

  check_shown(layout, board, shown, effect.changes)
  spec last = Visitors { board, mask: shown }
  proof if effect.outcome.is_change() {
    shown_stays_legal(layout, board, shown, effect.changes, next)
    made_safe(layout, last, effect.changes, next, @setting.samples[effect.to], @setting.given)
  }

  shortcut = Shortcut(@nodes.size)
  add_effect(edit @nodes, effect)
  @turns = proof_only(@turns.with_entry(shortcut, effect.changes))
  @visitors = proof_only(@visitors + range_list(@visitors.size, @nodes.size).map(_ => last))
  shortcut
}

fn add_effect(edit nodes: List<Node>, effect: Effect) {
  spec head = old nodes.size
  proved require effect.changes.is_empty() or is_turn(effect.changes, max_words)
  proved require effect.changes.size > 0 or not effect.outcome.is_change()
  claim nodes.size == head + max(effect.changes.size, 1) and nodes[..head] == old nodes
  claim nodes[head].outcome == effect.outcome and nodes[head].link == effect.to
  claim every at in head + 1..nodes.size { nodes[at].outcome == :unchanged }
  claim every at in head..nodes.size { nodes[at].index >= flip_mark }
  claim if effect.outcome.is_change() { spells(nodes, head, effect.changes) }

  first = effect.changes.first() else Change { index: 0, bits: 0 }
  nodes.push(Node {
    bits: first.bits,
    link: effect.to,
    index: u16(flip_mark + first.index),
    flag: if effect.changes.size > 1 { -1 } else { 0 },
    outcome: effect.outcome,
  })

  for at in 1..effect.changes.size {
    change = effect.changes[at]
    flag: i8 = if at + 1 < effect.changes.size { -1 } else { 0 }
    nodes.push(Node {
      bits: change.bits,
      link: nowhere,
      index: u16(flip_mark + change.index),
      flag,
    })
  }
}

// Each set bit gets a check of its own, so that a board which fails it has shown what that bit is.
fn add_checks(
  edit nodes: List<Node>,
  edit visitors: ProofOnly<List<Visitors>>,
  edit shown: [u64],
  board: [u64],
  index: u16,
  mask: u64,
) {
  proved require is_open(nodes, visitors, board, shown) and index < board.size
  claim is_open(nodes, visitors, board, shown) and covers(shown, old shown)
  claim nodes.size <= old nodes.size + 64
  claim extends_by_checks(nodes, old nodes) and (old visitors).is_prefix_of(visitors)

  var rest = mask
  while rest != 0 {
    invariant is_open(nodes, visitors, board, shown) and covers(shown, old shown)
    invariant nodes.size + rest.count_ones() <= old nodes.size + 64
    decreases rest.count_ones()

    set = rest & board[index]
    bits = if set != 0 { u64(1) << set.trailing_zeros() } else { rest }
    flag: i8 = if set != 0 { -1 } else { 0 }
    prove check_passes(bits, flag, board[index])
    nodes.push(Node { bits, link: nowhere, index, flag })
    proof covers_more(shown, old shown, index, bits)
    shown[index] |= bits
    visitors = proof_only(visitors + [Visitors { board, mask: shown }])
    prove rest & ~bits != rest by bits
    rest &= ~bits
  }
}
