// Turns that have been played before, each kept as the bits that it depended on and the bits that
// it flipped. On a board that agrees with it, a shortcut does the whole turn with a few XORs.
//
// The shortcuts for one situation and one input form a decision tree, which is stored as runs of
// nodes in one list. A run is any number of checks, then a head, and then any other flips.
import ./board { Board }
import ./footprint { Footprint }
import ./grid { fewer_ones }
import ./history { Change, is_turn, leads_to }
import ./layout { Layout }
import ./position {
  agree, check_shown, covers, covers_more, is_legal, shown_stays_legal, stays_legal,
}
import ./situations { Situation, Situations, max_words, unknown }
import ./turn { Input, Outcome }

const flip_mark = 0x8000
const nowhere = 0xffff_ffff

// The three kinds share a record, so that one test tells a check from a head and keeps its index in
// bounds.
// - A *check* passes if the `bits` of a word are all clear, or all set if `flag` is -1. A board
//   that passes goes on to the next node, and any other to the run at `link`, or `nowhere`.
// - A *flip* is the `bits` to flip in a word, and has `flip_mark` added to its index. Another
//   follows it if `flag` is -1.
// - A *head* is a run's first flip, which has no bits if the turn leaves the board as it is. It
//   also has the outcome, and its `link` is the situation that the turn leads to.
type Node { bits: u64, link: u32, index: u16, flag: i8 = 0, outcome: Outcome = :unchanged }

// The index of its head.
pub type Shortcut = u32

// What a turn did. It has changes exactly if it changed the board.
pub data Effect { outcome: Outcome, changes: List<Change>, to: Situation }

// Where a board fell off a tree: at the root, which has no run yet, or at a check.
type Exit = root(Size) | check(Size)

// `shown` has the bits that are the same on each board that falls off a tree at that exit.
pub type Gap { exit: Exit, shown: List<u64> }

// The boards that get to a node, which agree with this one in a mask.
spec data Visitors { board: List<u64>, mask: List<u64> }

// What the trees were made for, which is all that they need to know of the Situations.
pub spec data Setting { layout: Layout, given: List<u64>, samples: List<List<u64>> }

pub spec fn Setting.of(layout: Layout, situations: Situations) -> Setting {
  Setting { layout, given: situations.given, samples: situations.samples }
}

pub spec fn Setting.includes(self, situation: Int, board: [u64]) -> Bool {
  unknown < situation < @samples.size and agree(board, @samples[situation], @given)
}

pub type Shortcuts {
  // The first run for each input, in each situation.
  roots: List<u32> = List.filled(Input.all.size, nowhere),
  nodes: List<Node> = [],
  pub readonly setting: ProofOnly<Setting>,
  // What each shortcut was given to store.
  turns: ProofOnly<SpecMap<Int, List<Change>>> = proof_only(SpecMap()),
  visitors: ProofOnly<List<Visitors>> = proof_only([]),
} where nodes.size <= nowhere
  claim @setting.given.size <= max_words and @setting.samples.size > 0
  claim @roots.size >= Input.all.size * @setting.samples.size
  claim @visitors.size == @nodes.size
  claim stores_turns(@nodes, @turns, @setting.given.size)
  claim roots_are_entered(@roots, @visitors, @setting)
  claim checks_are_linked(@nodes, @visitors, @setting.given.size)
  claim heads_are_safe(@nodes, @visitors, @turns, @setting)

// Whether all of a situation's boards get to the roots of its trees. `unknown` has none.
spec fn roots_are_entered(roots: [u32], visitors: [Visitors], setting: Setting) -> Bool {
  every at, first in roots {
    first == nowhere
      or (first < visitors.size
        and visitors[first].mask == setting.given
        and setting.includes(at / Input.all.size, visitors[first].board))
  }
}

// Whether each check sends on the boards that pass it, and those that don't, to later nodes.
spec fn checks_are_linked(nodes: [Node], visitors: [Visitors], board_size: Int) -> Bool {
  every at, node in nodes {
    if node.index < flip_mark {
      node.index < board_size
        and at + 1 < visitors.size
        and sends(visitors[at], node.index, node.bits, node.flag, true, visitors[at + 1])
        and (node.link == nowhere
          or (at < node.link < visitors.size
            and sends(visitors[at], node.index, node.bits, node.flag, false, visitors[node.link])))
    }
  }
}

spec fn sends(
  from: Visitors,
  index: Size,
  bits: u64,
  flag: i8,
  passes: Bool,
  to: Visitors,
) -> Bool {
  index < from.mask.size
    and to.mask == from.mask.with_item_at(index, from.mask[index] | bits_shown(bits, passes))
    and agree(to.board, from.board, from.mask)
    and check_passes(bits, flag, to.board[index]) == passes
}

spec fn Visitors.include(self, board: [u64]) -> Bool { agree(board, @board, @mask) }

proof fn is_sent(
  from: Visitors,
  index: Size,
  bits: u64,
  flag: i8,
  passes: Bool,
  to: Visitors,
  board: [u64],
) {
  require sends(from, index, bits, flag, passes, to) and from.include(board)
  require check_passes(bits, flag, board[index]) == passes
  claim to.include(board)

  prove (board[index] ^ to.board[index]) & bits_shown(bits, passes) == 0
}

spec fn heads_are_safe(
  nodes: [Node],
  visitors: [Visitors],
  turns: SpecMap<Int, List<Change>>,
  setting: Setting,
) -> Bool {
  every at, node in nodes {
    if node.outcome.is_change() {
      at < visitors.size
        and unknown < node.link < setting.samples.size
        and is_safe(
          setting.layout,
          visitors[at],
          turns.get(at) else [],
          setting.samples[node.link],
          setting.given,
        )
    }
  }
}

// Whether a turn takes each legal visitor to a legal position that's in the situation of a sample.
spec fn is_safe(
  layout: Layout,
  visitors: Visitors,
  turn: [Change],
  sample: [u64],
  given: [u64],
) -> Bool {
  opaque
  every before: List<u64> {
    every after: List<u64> {
      if is_legal(layout, before) and visitors.include(before) and leads_to(before, turn, after) {
        is_legal(layout, after) and agree(after, sample, given)
      }
    }
  }
}

proof fn made_safe(
  layout: Layout,
  visitors: Visitors,
  turn: [Change],
  next: [u64],
  sample: [u64],
  given: [u64],
) {
  require stays_legal(layout, visitors.board, visitors.mask, turn)
  require leads_to(visitors.board, turn, next)
    and agree(next, sample, given)
    and covers(visitors.mask, given)
  claim is_safe(layout, visitors, turn, sample, given)
}

// Whether a board is one of those that a shortcut can be taken on.
pub spec fn Shortcuts.suits(self, shortcut: Shortcut, board: [u64]) -> Bool {
  shortcut < @nodes.size and @visitors[shortcut].include(board)
}

// A shortcut keeps a board legal, and knows which situation that leaves it in.
pub proof fn taken_safely(
  shortcuts: Shortcuts,
  shortcut: Shortcut,
  before: List<u64>,
  after: List<u64>,
) {
  require shortcuts.changes_board(shortcut) and shortcuts.suits(shortcut, before)
  require is_legal(shortcuts.setting.layout, before)
    and leads_to(before, shortcuts.turn(shortcut), after)
  claim is_legal(shortcuts.setting.layout, after)
  claim shortcuts.setting.includes(shortcuts.destination(shortcut), after)
}

// Whether each node that reports a change begins the flips of a whole turn.
spec fn stores_turns(nodes: [Node], turns: SpecMap<Int, List<Change>>, board_size: Int) -> Bool {
  every head in 0..nodes.size {
    if nodes[head].outcome.is_change() {
      turns.get(head) is some(turn)
        and is_turn(turn, board_size)
        and turn.size <= max_words
        and spells(nodes, head, turn)
    }
  }
}

spec fn spells(nodes: [Node], head: Int, turn: [Change]) -> Bool {
  0 <= head and head + turn.size <= nodes.size and every at in head..head + turn.size {
    nodes[at].index == turn[at - head].index + flip_mark
      and turn[at - head].index < max_words
      and nodes[at].bits == turn[at - head].bits
      and (nodes[at].flag != 0) == (at + 1 < head + turn.size)
  }
}

pub spec fn Shortcuts.has(self, shortcut: Shortcut) -> Bool { shortcut < @nodes.size }

pub spec fn Shortcuts.changes_board(self, shortcut: Shortcut) -> Bool {
  @has(shortcut) and @nodes[shortcut].outcome.is_change()
}

pub spec fn Shortcuts.turn(self, shortcut: Shortcut) -> List<Change> {
  @turns.get(shortcut) else []
}

pub fn Shortcuts.new(setting: ProofOnly<Setting>) -> Shortcuts {
  proved require setting.given.size <= max_words and setting.samples.size == 1
  claim identical(result.setting, setting)

  Shortcuts { setting }
}

pub fn Shortcuts.clear(edit self, setting: ProofOnly<Setting>) {
  proved require setting.given.size <= max_words and setting.samples.size == 1
  claim identical(@setting, setting)

  @roots.fill(nowhere)
  @nodes.clear()
  @setting = setting
  @visitors = proof_only([])
}

pub fn Shortcuts.bytes(self) -> Int { 16 * @nodes.size }

pub fn Shortcuts.count(self) -> Int {
  @nodes.count(node => node.index >= flip_mark and node.link != nowhere)
}

// Catches up with the situations that have been added.
pub fn Shortcuts.make_room(edit self, situations: Situations) {
  proved require situations.given == @setting.given
    and @setting.samples.is_prefix_of(situations.samples)
  claim identical(@setting, Setting.of((old @setting).layout, situations))

  @roots.grow_to(situations.count() * Input.all.size, nowhere)
  @setting = proof_only(Setting.of(@setting.layout, situations))
}

inline fn root(situation: Situation, input: Input) -> Size {
  Int(situation) * Input.all.size + Int(input)
}

inline fn check_passes(bits: u64, flag: i8, word: u64) -> Bool {
  (word ^ u64.wrap(flag)) & bits == 0
}

// Failing a check of several bits doesn't show what any of them is.
inline fn bits_shown(bits: u64, passes: Bool) -> u64 {
  if passes or bits.is_power_of_two() { bits } else { 0 }
}

pub spec fn Shortcuts.has_one_for(self, board: [u64], situation: Situation, input: Input) -> Bool {
  comes_to_head(@nodes, board, @roots.get(root(situation, input)) else nowhere)
}

spec fn comes_to_head(nodes: [Node], board: [u64], at: Int) -> Bool {
  decreases max(nodes.size - at, 0)

  node = nodes.get(at) else return false
  word = board.get(node.index) else return true
  next = if check_passes(node.bits, node.flag, word) { at + 1 } else { Int(node.link) }
  next > at and comes_to_head(nodes, board, next)
}

// The inner loop keeps each check a branch. As a conditional move, it would wait for the one
// before.
pub inline fn Shortcuts.find(self, board: [u64], situation: Situation, input: Input) -> Shortcut? {
  proved require situation == unknown or @setting.includes(situation, board)
  claim (result is not none) == @has_one_for(board, situation, input)
  claim if result is some(shortcut) { situation != unknown and @suits(shortcut, board) }

  var at = Int(@roots[root(situation, input)])
  while at < @nodes.size {
    invariant at == nowhere
      or (situation != unknown and 0 <= at < @nodes.size and @visitors[at].include(board))
    invariant comes_to_head(@nodes, board, at) == @has_one_for(board, situation, input)
    decreases nowhere - at

    loop {
      invariant comes_to_head(@nodes, board, at) == @has_one_for(board, situation, input)
      decreases @nodes.size - at

      node = @nodes[at]
      if node.index >= board.size { return Shortcut.wrap(at) }
      if not check_passes(node.bits, node.flag, board[node.index]) { break }
      proof is_sent(@visitors[at], node.index, node.bits, node.flag, true, @visitors[at + 1], board)
      at += 1
    }

    spec node = @nodes[at]
    proof if node.link != nowhere {
      is_sent(@visitors[at], node.index, node.bits, node.flag, false, @visitors[node.link], board)
    }

    at = @nodes[at].link
  }

  none
}

pub inline fn Shortcuts.outcome(self, shortcut: Shortcut) -> Outcome {
  proved require @has(shortcut)

  @nodes[shortcut].outcome
}

// This and the next two are only for a shortcut that changes the board.
pub inline fn Shortcuts.destination(self, shortcut: Shortcut) -> Situation {
  proved require @has(shortcut)

  @nodes[shortcut].link
}

// Does a turn or undoes it, and returns how many words that changed.
pub inline fn Shortcuts.apply(self, shortcut: Shortcut, edit board: Board) -> Int {
  spec turn = @turn(shortcut)
  proved require @changes_board(shortcut) and board.words.size == @setting.given.size
  claim result == turn.size and board.turns() == (old board).turns()
  claim leads_to(old board.words, turn, board.words)

  var at = Int(shortcut)
  board.flip(@nodes[at].index & (flip_mark - 1), @nodes[at].bits)
  while @nodes[at].flag != 0 {
    invariant shortcut <= at < shortcut + turn.size
    invariant leads_to(old board.words, turn[..at - shortcut + 1], board.words)

    at += 1
    board.flip(@nodes[at].index & (flip_mark - 1), @nodes[at].bits)
  }

  at - shortcut + 1
}

pub fn Shortcuts.changes(self, shortcut: Shortcut) -> List<Change> {
  proved require @changes_board(shortcut)
  claim result == @turn(shortcut)

  var changes = List<Change>()
  for at, node in @nodes[shortcut..] {
    invariant at < @turn(shortcut).size and changes == @turn(shortcut)[..at]

    changes.push(Change { index: node.index & (flip_mark - 1), bits: node.bits })
    if node.flag == 0 { break }
  }

  changes
}

// Goes down a tree that has no shortcut for a board, and tells the footprint which bits that
// showed.
pub fn Shortcuts.retrace(
  self,
  board: [u64],
  given: [u64],
  situation: Situation,
  input: Input,
  edit footprint: Footprint,
) -> Gap {
  proved require footprint.is_recording and footprint.shape.board_size == board.size
  proved require given == @setting.given and @setting.includes(situation, board)
  proved require not @has_one_for(board, situation, input)
  claim @falls_into(result, board)

  var gap = Gap { exit: :root(root(situation, input)), shown: copy given }
  var at = Int(@roots[root(situation, input)])
  while at != nowhere {
    invariant covers(gap.shown, given) and not comes_to_head(@nodes, board, at)
    invariant if at == nowhere {
      @falls_into(gap, board)
    } else {
      0 <= at < @nodes.size and @visitors[at].include(board) and @visitors[at].mask == gap.shown
    }

    decreases nowhere - at

    node = @nodes[at]
    passes = check_passes(node.bits, node.flag, board[node.index])
    footprint.assume(node.index, bits_shown(node.bits, passes))
    proof covers_more(gap.shown, given, node.index, bits_shown(node.bits, passes))
    gap.shown[node.index] |= bits_shown(node.bits, passes)
    gap.exit = :check(at)
    next = if passes { at + 1 } else { Int(node.link) }
    proof if next != nowhere {
      is_sent(@visitors[at], node.index, node.bits, node.flag, passes, @visitors[next], board)
    }

    at = next
  }

  gap
}

pub spec fn Shortcuts.falls_into(self, gap: Gap, board: [u64]) -> Bool {
  covers(gap.shown, @setting.given) and board.size == gap.shown.size and match gap.exit {
    :root(at) => at < @roots.size
      and gap.shown == @setting.given
      and @setting.includes(at / Input.all.size, board)
    :check(at) => at < @nodes.size
      and @nodes[at].index < flip_mark
      and sends(@visitors[at], @nodes[at].index, @nodes[at].bits, @nodes[at].flag, false, Visitors {
        board,
        mask: gap.shown,
      })
  }
}

// Adds a turn that was played on a board, in the gap that `retrace` found. `next` is where it led.
pub fn Shortcuts.add(
  edit self,
  layout: Layout,
  take gap: Gap,
  board: [u64],
  footprint: Footprint,
  effect: Effect,
  next: ProofOnly<List<u64>>,
) -> Shortcut {
  proved require identical(layout, @setting.layout)
    and is_legal(layout, board)
    and @falls_into(gap, board)
  proved require if effect.outcome.is_change() {
    is_turn(effect.changes, board.size)
      and leads_to(board, effect.changes, next)
      and is_legal(layout, next)
      and @setting.includes(effect.to, next)
  } else {
    effect.changes.is_empty()
  }

  proved require footprint.reads.size == board.size and @bytes() <= 1 << 30
  claim @suits(result, board)
  claim every earlier: Shortcut {
    if (old self).changes_board(earlier) {
      @changes_board(earlier) and @turn(earlier) == (old self).turn(earlier)
    }
  }

  match gap.exit {
    :root(at) => @roots[at] = u32(@nodes.size)
    :check(at) => @nodes[at].link = u32(@nodes.size)
  }

  var shown = take gap.shown
  @visitors = proof_only(@visitors + [Visitors { board, mask: shown }])
  spec linked = @nodes
  spec entered = @visitors
  prove stores_turns(linked, @turns, board.size)
  prove roots_are_entered(@roots, entered, @setting)
  prove checks_are_linked(linked, entered, board.size)
  prove heads_are_safe(linked, entered, @turns, @setting)
  for at, index in footprint.read_order {
    invariant @nodes.size <= linked.size + 64 * at
    invariant extends_by_checks(@nodes, linked) and entered.is_prefix_of(@visitors)
    invariant is_open(@nodes, @visitors, board, shown) and covers(shown, @setting.given)

    add_checks(edit @nodes, edit @visitors, edit shown, board, u16(index), footprint.reads[index])
  }

  proof if effect.changes.size > 0 {
    pigeonhole_in_range(effect.changes, change => change.index, 0, max_words)
  }

  check_shown(layout, board, shown, effect.changes)
  spec last = Visitors { board, mask: shown }
  proof if effect.outcome.is_change() {
    shown_stays_legal(layout, board, shown, effect.changes, next)
    made_safe(layout, last, effect.changes, next, @setting.samples[effect.to], @setting.given)
  }

  shortcut = Shortcut(@nodes.size)
  add_effect(edit @nodes, effect)
  @turns = proof_only(@turns.with_entry(shortcut, effect.changes))
  @visitors = proof_only(@visitors + range_list(@visitors.size, @nodes.size).map(_ => last))
  shortcut
}

// Whether a run is being added, whose next node will be visited by the boards that agree with one.
spec fn is_open(nodes: [Node], visitors: [Visitors], board: [u64], shown: [u64]) -> Bool {
  visitors.size == nodes.size + 1
    and board.size == shown.size <= max_words
    and visitors[nodes.size] == Visitors { board, mask: shown }
    and checks_are_linked(nodes, visitors, board.size)
}

fn add_effect(edit nodes: List<Node>, effect: Effect) {
  spec head = old nodes.size
  proved require effect.changes.is_empty() or is_turn(effect.changes, max_words)
  proved require effect.changes.size > 0 or not effect.outcome.is_change()
  claim nodes.size == head + max(effect.changes.size, 1) and nodes[..head] == old nodes
  claim nodes[head].outcome == effect.outcome and nodes[head].link == effect.to
  claim every at in head + 1..nodes.size { nodes[at].outcome == :unchanged }
  claim every at in head..nodes.size { nodes[at].index >= flip_mark }
  claim if effect.outcome.is_change() { spells(nodes, head, effect.changes) }

  first = effect.changes.first() else Change { index: 0, bits: 0 }
  nodes.push(Node {
    bits: first.bits,
    link: effect.to,
    index: u16(flip_mark + first.index),
    flag: if effect.changes.size > 1 { -1 } else { 0 },
    outcome: effect.outcome,
  })

  for at in 1..effect.changes.size {
    change = effect.changes[at]
    flag: i8 = if at + 1 < effect.changes.size { -1 } else { 0 }
    nodes.push(Node {
      bits: change.bits,
      link: nowhere,
      index: u16(flip_mark + change.index),
      flag,
    })
  }
}

spec fn extends_by_checks(nodes: [Node], earlier: [Node]) -> Bool {
  earlier.size <= nodes.size
    and nodes[..earlier.size] == earlier
    and every at in earlier.size..nodes.size { nodes[at].outcome == :unchanged }
}

// Each set bit gets a check of its own, so that a board which fails it has shown what that bit is.
fn add_checks(
  edit nodes: List<Node>,
  edit visitors: ProofOnly<List<Visitors>>,
  edit shown: [u64],
  board: [u64],
  index: u16,
  mask: u64,
) {
  proved require is_open(nodes, visitors, board, shown) and index < board.size
  claim is_open(nodes, visitors, board, shown) and covers(shown, old shown)
  claim nodes.size <= old nodes.size + 64
  claim extends_by_checks(nodes, old nodes) and (old visitors).is_prefix_of(visitors)

  var rest = mask
  while rest != 0 {
    invariant is_open(nodes, visitors, board, shown) and covers(shown, old shown)
    invariant nodes.size + rest.count_ones() <= old nodes.size + 64
    decreases rest.count_ones()

    set = rest & board[index]
    bits = if set != 0 { u64(1) << set.trailing_zeros() } else { rest }
    flag: i8 = if set != 0 { -1 } else { 0 }
    prove check_passes(bits, flag, board[index])
    nodes.push(Node { bits, link: nowhere, index, flag })
    proof covers_more(shown, old shown, index, bits)
    shown[index] |= bits
    visitors = proof_only(visitors + [Visitors { board, mask: shown }])
    prove rest & ~bits != rest by bits
    rest &= ~bits
  }
}
