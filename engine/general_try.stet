// Any rule in one direction, as some conditions and an action. It's used for the rules that Try has
// no plain case for: those with several rows, a gap or `again`.
import bitset { BitSet }
import ../language/rule { Rule }
import ./finder { Finder, finder_bytes }
import ./grid { Direction, Grid }
import ./layout { Layout, Shape }
import ./matches { rewrite_pairs, rewrite_places }
import ./memory { Memory, added, list_bytes, word_bytes }
import ./pattern { Tried, Pattern, pattern_bytes }
import ./room { Sets, sets_to_find, sets_to_rewrite }
import ./scratch { Scratch }
import ./search { Placement, Search, are_watched, search_bytes }

// `sights` are the conditions that have a gap.
pub type GeneralTry { conditions: List<Search>, sights: List<Finder>, action: Action }

pub const general_try_bytes = 2 * list_bytes + action_bytes

// What's done if all the conditions are found. `cancel` and `rewrite` do what Try's plain cases do,
// for a rule that has more to find first, such as a switch that opens doors.
type Action = cancel | again | rewrite(Pattern) | across_gap(Finder) | pair(Finder, Finder)

const action_bytes = word_bytes + max(pattern_bytes, 2 * finder_bytes)

pub spec fn GeneralTry.suits(self, shape: Shape) -> Bool {
  (every search in @conditions { search.suits(shape) })
    and (every row in @sights { row.suits(shape) })
    and @action.suits(shape)
}

spec fn Action.suits(self, shape: Shape) -> Bool {
  match self {
    :cancel | :again => true
    :rewrite(pattern) => pattern.suits(shape)
    :across_gap(row) => row.suits(shape)
    :pair(first, second) => first.suits(shape) and second.suits(shape) and first.grid == second.grid
  }
}

// Returns none if it could never do anything.
pub fn GeneralTry.compile(
  grid: Grid,
  layout: Layout,
  rule: Rule,
  direction: Direction,
  edit memory: Memory,
) -> GeneralTry? {
  proved require layout.has_grid(grid) and rule.is_on(layout.layers)
  proved require every row in rule.rows { row.least_size() <= grid.extent(direction) }
  claim if succeeds and result is some(general) { general.suits(layout.shape()) }

  action = try Action.compile(grid, layout, rule, direction, edit memory)
  var conditions = List<Search>(), sights = List<Finder>()
  for row in rule.rows {
    if not row.is_condition { continue }
    memory.give_back()
    if row.gap is none {
      memory.keep(added(1, search_bytes))
      placement = Placement.new(grid, layout, direction, row.before)
      conditions.push(placement.search(row.before, edit memory))
    } else {
      memory.keep(added(1, finder_bytes))
      sights.push(Finder.compile(grid, layout, direction, row, rule.is_late, edit memory))
    }
  }

  GeneralTry { conditions, sights, action }
}

fn Action.compile(
  grid: Grid,
  layout: Layout,
  rule: Rule,
  direction: Direction,
  edit memory: Memory,
) -> Action? {
  proved require layout.has_grid(grid) and rule.is_on(layout.layers)
  proved require every row in rule.rows { row.least_size() <= grid.extent(direction) }
  claim if succeeds and result is some(action) { action.suits(layout.shape()) }

  if rule.response == :cancel { return :cancel }
  if rule.response == :again { return :again }
  at = try rule.rows.find_where(row => not row.is_condition)
  row = rule.rows[at]
  if rule.rows[at + 1..].first_where(other => not other.is_condition) is some(second) {
    return :pair(
      Finder.compile(grid, layout, direction, row, rule.is_late, edit memory),
      Finder.compile(grid, layout, direction, second, rule.is_late, edit memory),
    )
  }

  if row.gap is not none {
    return :across_gap(Finder.compile(grid, layout, direction, row, rule.is_late, edit memory))
  }

  placement = Placement.new(grid, layout, direction, row.before)
  :rewrite(try Pattern.compile(placement, row.before, row.after, rule.is_late, edit memory))
}

// Returns the most sets of cells that a run can hold at once. Each condition frees its own before
// the next is looked for, or the action runs.
pub fn GeneralTry.sets_needed(self) -> Sets {
  for_action = match @action {
    :cancel | :again | :rewrite(_) => 0
    :across_gap(_) => sets_to_rewrite(1)
    :pair(first, second) => sets_to_rewrite(Int(first.has_gap()) + Int(second.has_gap()))
  }

  max(for_action, if @sights.is_empty() { 0 } else { sets_to_find })
}

// Whether running it again at once could never do anything more.
pub fn GeneralTry.is_enough_once(self) -> Bool {
  match @action {
    :cancel | :again => true
    :rewrite(pattern) => pattern.size == 1
    :across_gap(_) | :pair(_, _) => false
  }
}

pub fn GeneralTry.watch(
  edit self,
  players: BitSet,
  edit watched: List<Search>,
  edit memory: Memory,
  shape: ProofOnly<Shape>,
) {
  proved require @suits(shape) and are_watched(watched, shape)
  claim @suits(shape) and are_watched(watched, shape)

  for at in 0..@conditions.size {
    @conditions[at].watch(players, edit watched, edit memory, shape)
  }

  for at in 0..@sights.size { @sights[at].watch(players, edit watched, edit memory, shape) }
  match edit @action {
    :cancel | :again => {}
    :rewrite(pattern) => pattern.watch(players, edit watched, edit memory, shape)
    :across_gap(row) => row.watch(players, edit watched, edit memory, shape)
    :pair(first, second) => {
      first.watch(players, edit watched, edit memory, shape)
      second.watch(players, edit watched, edit memory, shape)
    }
  }
}

pub fn GeneralTry.run(self, edit scratch: Scratch) -> Tried {
  proved require @suits(scratch.space.shape) and scratch.is_valid()

  if not @conditions.all(search => search.is_found(scratch.space, edit scratch.footprint)) {
    return :no_match
  }

  if not @sights.all(row => row.is_found(scratch.space, edit scratch.footprint)) {
    return :no_match
  }

  match @action {
    :cancel => :canceled
    :again => :asked
    :rewrite(pattern) => pattern.run(edit scratch)
    :across_gap(row) => if rewrite_places(row, edit scratch.space, edit scratch.footprint) {
      :rewrote
    } else {
      :no_match
    }
    :pair(first, second) => if rewrite_pairs(
      first,
      second,
      edit scratch.space,
      edit scratch.footprint,
    ) {
      :rewrote
    } else {
      :no_match
    }
  }
}
