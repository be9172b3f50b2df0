// A game that's compiled for one size of level, and the order of a turn.
import ../language/definition { Condition, Definition }
import ./block { Block, Stop }
import ./footprint { Footprint }
import ./grid { Direction, Grid, max_level_words }
import ./layout { Layout, live_bit, plane_count }
import ./movement { Movement }
import ./pattern { Chosen }
import ./search { Placement, Search }
import ./workspace { Workspace }

pub type Input = up | down | left | right | wait

pub type Outcome =
  // The board changed, and doesn't meet the goal.
  | changed
  // The board changed, and meets the goal.
  | won
  // The turn ran to its end, and the board is as it was.
  | unchanged
  // A rule canceled the turn. In this case and those below, the board is as it was.
  | canceled
  // A rule went round in a loop, and would never have settled.
  | endless
  // A rule was still changing the board after `max_rounds` rounds.
  | out_of_rounds

pub spec fn Outcome.is_change(self) -> Bool { self is :changed | :won }

table direction_of(input: Input) -> Direction? {
  :up    => :up
  :down  => :down
  :left  => :left
  :right => :right
  :wait  => none
}

pub table outcome_of(stop: Stop) -> Outcome {
  :canceled      => :canceled
  :endless       => :endless
  :out_of_rounds => :out_of_rounds
}

// An object that the input moves.
pub data Player { plane: Int, layer: Int }

type GoalSearch { search: Search, is_wanted: Bool }

pub type Program {
  pub readonly layout: Layout,
  pub readonly players: List<Player>,
  early: List<Block>,
  movements: List<Movement>,
  late: List<Block>,
  max_rounds: Int,
  goal: List<GoalSearch>,
  // Copies of the searches whose matches are part of a situation.
  pub readonly watched: List<Search> = [],
}

pub fn Program.compile(definition: Definition, grid: Grid, max_rounds: Int) -> Program {
  proved require plane_count(definition.names) * grid.plane_size() <= max_level_words
  claim result.layout.is_for(definition, grid)

  layout = Layout.new(definition, grid)
  var program = Program {
    layout,
    players: definition.players.flat_map(kind => {
      kind.objects.map(object => Player { plane: layout.object_plane(object), layer: kind.layer })
    }),
    early: compile_blocks(definition, grid, layout, false),
    movements: List.filled_by(layout.layers.size, n => Movement.compile(grid, layout, n)),
    late: compile_blocks(definition, grid, layout, true),
    max_rounds,
    goal: definition.goal.map(condition => GoalSearch.compile(grid, layout, condition)),
  }

  program.watch_searches()
  program
}

fn Program.watch_searches(edit self) {
  players = @players.map(player => player.plane)
  for edit part in @goal { part.search.watch(players, edit @watched) }
  for edit block in @late { block.watch(players, edit @watched) }
  for edit block in @early { block.watch(players, edit @watched) }
}

fn compile_blocks(
  definition: Definition,
  grid: Grid,
  layout: Layout,
  is_late: Bool,
) -> List<Block> {
  blocks = definition.blocks.filter(rules => rules[0].is_late == is_late)
  blocks.map(rules => Block.compile(grid, layout, rules))
}

fn GoalSearch.compile(grid: Grid, layout: Layout, condition: Condition) -> GoalSearch {
  cells = [condition.cell]
  placement = Placement.new(grid, layout, :right, cells)
  search = Search.compile(placement, cells, placement.clauses(cells))
  GoalSearch { search, is_wanted: condition.is_wanted }
}

// A game with no goal is never won.
pub fn Program.is_won(self, board: [u64]) -> Bool {
  not @goal.is_empty() and @goal.all(part => part.search.has_cell(board) == part.is_wanted)
}

// Returns whether the goal is met, and records enough of the board to show it.
pub fn Program.explain_goal(self, space: Workspace, edit footprint: Footprint) -> Bool {
  not @goal.is_empty()
    and @goal.all(part => part.search.explain_any(space, edit footprint) == part.is_wanted)
}

// Plays a turn in the workspace. Returns none if it ran to its end. A footprint has to take the
// players' planes as given.
pub fn Program.play(
  self,
  edit space: Workspace,
  edit chosen: Chosen,
  edit footprint: Footprint,
  input: Input,
  board: ProofOnly<List<u64>>,
) -> Stop? {
  // Whatever was played, canceled, undone or loaded before, the rules only see the board.
  proved require space.is_fresh(board)

  if direction_of(input) is some(direction) { @steer(edit space, direction) }
  if @settle(@early, edit space, edit chosen, edit footprint) is some(stop) { return stop }
  for movement in @movements { movement.run(edit space, edit footprint) }
  @settle(@late, edit space, edit chosen, edit footprint)
}

inline fn Program.settle(
  self,
  blocks: [Block],
  edit space: Workspace,
  edit chosen: Chosen,
  edit footprint: Footprint,
) -> Stop? {
  for block in blocks {
    if block.settle(edit space, edit chosen, edit footprint, @max_rounds) is some(stop) {
      return stop
    }
  }

  none
}

fn Program.steer(self, edit space: Workspace, direction: Direction) {
  for player in @players {
    intentions = @layout.intention_plane(player.layer, direction)
    var from: Size = 0
    while next_occupied(space.objects()[player.plane..][..@layout.plane_size], from) is some(word) {
      from = word + 1
      cells = space.word(player.plane + word)
      space.write_word(intentions + word, cells, cells)
      space.note_intentions(live_bit(player.layer, direction), word * 64, word * 64)
    }
  }
}

// Returns the first word that isn't empty, at or after `from`.
inline fn next_occupied(plane: [u64], from: Size) -> Int? {
  var at = from
  while at + 16 <= plane.size {
    var cells: u64 = 0
    for k in 0..16 { cells |= plane[at + k] }
    if cells != 0 { break }
    at += 16
  }

  for word in at..plane.size {
    if plane[word] != 0 { return word }
  }

  none
}
