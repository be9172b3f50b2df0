// What holds of the trees. Each node has a record of the boards that can get to it, and each head
// was checked to be safe on all of those.
part of shortcuts

// The boards that get to a node, which agree with this one in a mask.
spec data Visitors { board: List<u64>, mask: List<u64> }

// Whether all of a situation's boards get to the roots of its trees. `unknown` has none.
spec fn roots_are_entered(roots: [u32], visitors: [Visitors], setting: Setting) -> Bool {
  every at, first in roots {
    first == nowhere
      or (first < visitors.size
        and visitors[first].mask == setting.given
        and setting.includes(at / Input.all.size, visitors[first].board))
  }
}

// Whether each check sends on the boards that pass it, and those that don't, to later nodes.
spec fn checks_are_linked(nodes: [Node], visitors: [Visitors], board_size: Int) -> Bool {
  every at, node in nodes {
    if node.index < flip_mark {
      node.index < board_size
        and at + 1 < visitors.size
        and sends(visitors[at], node.index, node.bits, node.flag, true, visitors[at + 1])
        and (node.link == nowhere
          or (at < node.link < visitors.size
            and sends(visitors[at], node.index, node.bits, node.flag, false, visitors[node.link])))
    }
  }
}

spec fn sends(
  from: Visitors,
  index: Size,
  bits: u64,
  flag: i8,
  passes: Bool,
  to: Visitors,
) -> Bool {
  index < from.mask.size
    and to.mask == from.mask.with_item_at(index, from.mask[index] | bits_shown(bits, passes))
    and agree(to.board, from.board, from.mask)
    and check_passes(bits, flag, to.board[index]) == passes
}

spec fn Visitors.include(self, board: [u64]) -> Bool { agree(board, @board, @mask) }

proof fn is_sent(
  from: Visitors,
  index: Size,
  bits: u64,
  flag: i8,
  passes: Bool,
  to: Visitors,
  board: [u64],
) {
  require sends(from, index, bits, flag, passes, to) and from.include(board)
  require check_passes(bits, flag, board[index]) == passes
  claim to.include(board)

  prove (board[index] ^ to.board[index]) & bits_shown(bits, passes) == 0
}

spec fn heads_are_safe(
  nodes: [Node],
  visitors: [Visitors],
  turns: SpecMap<Int, List<Change>>,
  setting: Setting,
) -> Bool {
  every at, node in nodes {
    if node.outcome.is_change() {
      at < visitors.size
        and unknown < node.link < setting.samples.size
        and is_safe(
          setting.layout,
          visitors[at],
          turns.get(at) else [],
          setting.samples[node.link],
          setting.given,
        )
    }
  }
}

// Whether a turn takes each legal visitor to a legal position that's in the situation of a sample.
spec fn is_safe(
  layout: Layout,
  visitors: Visitors,
  turn: [Change],
  sample: [u64],
  given: [u64],
) -> Bool {
  opaque
  every before: List<u64> {
    every after: List<u64> {
      if is_legal(layout, before) and visitors.include(before) and leads_to(before, turn, after) {
        is_legal(layout, after) and agree(after, sample, given)
      }
    }
  }
}

proof fn made_safe(
  layout: Layout,
  visitors: Visitors,
  turn: [Change],
  next: [u64],
  sample: [u64],
  given: [u64],
) {
  require stays_legal(layout, visitors.board, visitors.mask, turn)
  require leads_to(visitors.board, turn, next)
    and agree(next, sample, given)
    and covers(visitors.mask, given)
  claim is_safe(layout, visitors, turn, sample, given)
}

// A shortcut keeps a board legal, and knows which situation that leaves it in.
pub proof fn taken_safely(
  shortcuts: Shortcuts,
  shortcut: Shortcut,
  before: List<u64>,
  after: List<u64>,
) {
  require shortcuts.changes_board(shortcut) and shortcuts.suits(shortcut, before)
  require is_legal(shortcuts.setting.layout, before)
    and leads_to(before, shortcuts.turn(shortcut), after)
  claim is_legal(shortcuts.setting.layout, after)
  claim shortcuts.setting.includes(shortcuts.destination(shortcut), after)
}

// Whether each node that reports a change begins the flips of a whole turn.
spec fn stores_turns(nodes: [Node], turns: SpecMap<Int, List<Change>>, board_size: Int) -> Bool {
  every head in 0..nodes.size {
    if nodes[head].outcome.is_change() {
      turns.get(head) is some(turn)
        and is_turn(turn, board_size)
        and turn.size <= max_words
        and spells(nodes, head, turn)
    }
  }
}

spec fn spells(nodes: [Node], head: Int, turn: [Change]) -> Bool {
  0 <= head and head + turn.size <= nodes.size and every at in head..head + turn.size {
    nodes[at].index == turn[at - head].index + flip_mark
      and turn[at - head].index < max_words
      and nodes[at].bits == turn[at - head].bits
      and (nodes[at].flag != 0) == (at + 1 < head + turn.size)
  }
}

spec fn comes_to_head(nodes: [Node], board: [u64], at: Int) -> Bool {
  decreases max(nodes.size - at, 0)

  node = nodes.get(at) else return false
  word = board.get(node.index) else return true
  next = if check_passes(node.bits, node.flag, word) { at + 1 } else { Int(node.link) }
  next > at and comes_to_head(nodes, board, next)
}

pub spec fn Shortcuts.falls_into(self, vacancy: Vacancy, board: [u64]) -> Bool {
  covers(vacancy.shown, @setting.given)
    and board.size == vacancy.shown.size
    and match vacancy.exit {
      :root(at) => at < @roots.size
        and vacancy.shown == @setting.given
        and @setting.includes(at / Input.all.size, board)
      :check(at) => at < @nodes.size
        and @nodes[at].index < flip_mark
        and sends(
          @visitors[at],
          @nodes[at].index,
          @nodes[at].bits,
          @nodes[at].flag,
          false,
          Visitors { board, mask: vacancy.shown },
        )
    }
}

// Whether a run is being added, whose next node will be visited by the boards that agree with one.
spec fn is_open(nodes: [Node], visitors: [Visitors], board: [u64], shown: [u64]) -> Bool {
  visitors.size == nodes.size + 1
    and board.size == shown.size <= max_words
    and visitors[nodes.size] == Visitors { board, mask: shown }
    and checks_are_linked(nodes, visitors, board.size)
}

spec fn extends_by_checks(nodes: [Node], earlier: [Node]) -> Bool {
  earlier.size <= nodes.size
    and nodes[..earlier.size] == earlier
    and every at in earlier.size..nodes.size { nodes[at].outcome == :unchanged }
}
