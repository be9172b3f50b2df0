// One rule in one direction.
import bitset { BitSet }
import ../language/rule { Rule }
import ./general_try { GeneralTry, general_try_bytes }
import ./grid { Direction, Grid }
import ./layout { Layout, Shape }
import ./memory { Memory, added, boxed, word_bytes }
import ./pattern { Tried, Pattern, pattern_bytes }
import ./scratch { Scratch }
import ./search { Placement, Search, are_watched }

// A *plain* rule rewrites or cancels with one row of touching cells, as most do. A GeneralTry could
// do the same, but these two cases are kept for speed: they run inline, with no Box and no lists.
pub type Try = plain_rewrite(Pattern) | plain_cancel(Search) | general(Box<GeneralTry>)

// A word says which case it is, and a Pattern is the largest.
const try_bytes = word_bytes + pattern_bytes

pub spec fn Try.suits(self, shape: Shape) -> Bool {
  match self {
    :plain_rewrite(pattern) => pattern.suits(shape)
    :plain_cancel(search) => search.suits(shape)
    :general(general) => general.suits(shape)
  }
}

pub spec fn all_suit(tries: [Try], shape: Shape) -> Bool {
  every attempt in tries { attempt.suits(shape) }
}

// Adds a rule's tries, in the order that they run.
pub fn add_tries(
  grid: Grid,
  layout: Layout,
  rule: Rule,
  edit tries: List<Try>,
  edit memory: Memory,
) {
  proved require layout.has_grid(grid) and rule.is_on(layout.layers)
  proved require all_suit(tries, layout.shape())
  claim all_suit(tries, layout.shape())

  earlier = tries.size
  for direction in rule.directions {
    if rule.rows.any(row => row.least_size() > grid.extent(direction)) { continue }

    // A try that's dropped leaves nothing to pay for.
    var trial = memory
    attempt = Try.compile(grid, layout, rule, direction, edit trial) else continue

    // A rule about single cells is often the same in every direction, and once is then enough.
    if attempt.is_enough_once() and tries[earlier..].last() == attempt { continue }
    trial.keep(added(1, try_bytes))
    tries.push(attempt)
    memory = trial
    memory.give_back()
  }
}

// Returns none if it could never do anything.
fn Try.compile(
  grid: Grid,
  layout: Layout,
  rule: Rule,
  direction: Direction,
  edit memory: Memory,
) -> Try? {
  proved require layout.has_grid(grid) and rule.is_on(layout.layers)
  proved require every row in rule.rows { row.least_size() <= grid.extent(direction) }
  claim if succeeds and result is some(attempt) { attempt.suits(layout.shape()) }

  if rule.rows[..] is [row] and row.gap is none and rule.response != :again {
    placement = Placement.new(grid, layout, direction, row.before)
    if rule.response == :cancel {
      return :plain_cancel(placement.search(row.before, edit memory))
    }

    if row.is_condition { return none }
    return :plain_rewrite(
      try Pattern.compile(placement, row.before, row.after, rule.is_late, edit memory)
    )
  }

  general = try GeneralTry.compile(grid, layout, rule, direction, edit memory)
  memory.keep(boxed(general_try_bytes))
  :general(Box.of(general))
}

// Whether running it again at once could never do anything more.
fn Try.is_enough_once(self) -> Bool {
  match self {
    :plain_rewrite(pattern) => pattern.size == 1
    :plain_cancel(_) => true
    :general(general) => general.is_enough_once()
  }
}

pub fn Try.watch(
  edit self,
  players: BitSet,
  edit watched: List<Search>,
  edit memory: Memory,
  shape: ProofOnly<Shape>,
) {
  proved require @suits(shape) and are_watched(watched, shape)
  claim @suits(shape) and are_watched(watched, shape)

  match edit self {
    :plain_rewrite(pattern) => pattern.watch(players, edit watched, edit memory, shape)
    :plain_cancel(search) => search.watch(players, edit watched, edit memory, shape)
    :general(general) => general.watch(players, edit watched, edit memory, shape)
  }
}

pub inline fn Try.run(self, edit scratch: Scratch) -> Tried {
  proved require @suits(scratch.space.shape) and scratch.is_valid()

  match self {
    :plain_rewrite(pattern) => pattern.run(edit scratch)
    :plain_cancel(search) => if search.is_found(scratch.space, edit scratch.footprint) {
      :canceled
    } else {
      :no_match
    }
    :general(general) => general.run(edit scratch)
  }
}
