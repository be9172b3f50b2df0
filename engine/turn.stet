// A game that's compiled for one size of level, and the order of a turn.
import ../language/definition { Definition }
import ./block { Block, Stop, Tally, block_bytes }
import ./cell_set { Sets, cell_set_price }
import ./footprint { Footprint }
import ./grid { Direction, Grid, Words, max_level_words, next_occupied }
import ./layout { Layout, Shape, layout_price, live_bit, plane_count }
import ./memory { Memory, Price, added, list, word_bytes }
import ./movement { Movement, movement_bytes }
import ./scratch { Scratch }
import ./search { Placement, Search, are_watched, search_bytes }
import ./workspace { Workspace, landmark_price }

pub type Input = up | down | left | right | wait

pub type Outcome =
  // The board changed, and doesn't meet the goal.
  | changed
  // The board changed, and meets the goal.
  | won
  // The turn ran to its end, and the board is as it was.
  | unchanged
  // A rule canceled the turn. In this case and those below, the board is as it was.
  | canceled
  // A rule or the passes went round in a loop, and would never have settled.
  | endless
  // A rule was still changing the board after `max_rounds` rounds, or `max_passes` further passes
  // weren't enough.
  | out_of_rounds

pub spec fn Outcome.is_change(self) -> Bool { self is :changed | :won }

table direction_of(input: Input) -> Direction? {
  :up    => :up
  :down  => :down
  :left  => :left
  :right => :right
  :wait  => none
}

pub table outcome_of(stop: Stop) -> Outcome {
  :canceled      => :canceled
  :endless       => :endless
  :out_of_rounds => :out_of_rounds
}

// An object that the input moves.
pub data Player { plane: Words, layer: Size }

const player_bytes = 2 * word_bytes

type GoalSearch { search: Search, is_wanted: Bool }

// This has a word to spare.
const goal_search_bytes = search_bytes + 2 * word_bytes

pub type Program {
  pub readonly layout: Layout,
  pub readonly players: List<Player>,
  // The late blocks, and then the early ones. A Tally knows each by its place here.
  blocks: List<Block>,
  late_count: Size,
  movements: List<Movement>,
  has_again: Bool,
  max_rounds: Size,
  // How many passes may follow the first.
  pub readonly max_passes: Size,
  goal: List<GoalSearch>,
  // Copies of the searches whose matches are part of a situation.
  pub readonly watched: List<Search>,
}
  claim every player in @players { player.suits(@layout) }
  claim all_suit(@blocks, @layout.shape()) and @late_count <= @blocks.size
  claim every movement in @movements { movement.suits(@layout.shape()) }
  claim every part in @goal { part.search.suits_board(@layout.shape()) }
  claim are_watched(@watched, @layout.shape())

spec fn Player.suits(self, layout: Layout) -> Bool {
  layout.shape().has_object_plane(@plane) and @layer < layout.layers.size
}

spec fn all_suit(blocks: [Block], shape: Shape) -> Bool {
  every block in blocks { block.suits(shape) }
}

pub fn Program.compile(
  definition: Definition,
  grid: Grid,
  max_rounds: Size,
  max_passes: Size,
  edit memory: Memory,
) -> Program {
  proved require definition.is_valid()
    and plane_count(definition.names) * grid.plane_size() <= max_level_words
  claim if succeeds {
    result.layout.is_for(definition, grid) and result.max_passes == max_passes
  }

  memory.keep(layout_price(definition.names))
  layout = Layout.new(definition, grid)
  var watched = List<Search>()
  goal = compile_goal(definition, grid, layout, edit watched, edit memory)
  var blocks = List<Block>()
  add_blocks(definition, grid, layout, true, edit blocks, edit watched, edit memory)
  late_count = blocks.size
  add_blocks(definition, grid, layout, false, edit blocks, edit watched, edit memory)
  var movements = List<Movement>()
  for layer in 0..layout.layers.size {
    memory.keep(added(1, movement_bytes))
    movements.push(Movement.compile(grid, layout, layer, edit memory))
  }

  memory.keep(added(layout.players.count(), player_bytes))
  Program {
    players: compile_players(layout),
    layout,
    blocks,
    late_count,
    movements,
    has_again: definition.blocks.any(rules => rules.any(rule => rule.response == :again)),
    max_rounds,
    max_passes,
    goal,
    watched,
  }
}

fn compile_players(layout: Layout) -> List<Player> {
  claim every player in result { player.suits(layout) }

  var players = List<Player>()
  for layer, objects in layout.layers {
    for object in objects.first..objects.end {
      if layout.players.has(object) {
        players.push(Player { plane: layout.object_plane(object), layer })
      }
    }
  }

  players
}

fn add_blocks(
  definition: Definition,
  grid: Grid,
  layout: Layout,
  is_late: Bool,
  edit blocks: List<Block>,
  edit watched: List<Search>,
  edit memory: Memory,
) {
  spec shape = layout.shape()
  proved require definition.is_valid()
    and layout.is_for(definition, grid)
    and are_watched(watched, shape)
  proved require all_suit(blocks, shape)
  claim if succeeds { all_suit(blocks, shape) and are_watched(watched, shape) }
  claim blocks.size >= old blocks.size

  for rules in definition.blocks {
    if rules[0].is_late != is_late { continue }
    memory.keep(added(1, block_bytes))
    var block = Block.compile(grid, layout, rules, edit memory)
    block.watch(layout.players, edit watched, edit memory, proof_only(shape))
    blocks.push(block)
  }
}

fn compile_goal(
  definition: Definition,
  grid: Grid,
  layout: Layout,
  edit watched: List<Search>,
  edit memory: Memory,
) -> List<GoalSearch> {
  spec shape = layout.shape()
  proved require definition.is_valid()
    and layout.is_for(definition, grid)
    and are_watched(watched, shape)
  claim if succeeds {
    are_watched(watched, shape) and every part in result { part.search.suits_board(shape) }
  }

  var goal = List<GoalSearch>()
  for condition in definition.goal {
    memory.keep(added(1, goal_search_bytes))
    condition.cell.pay_for_copy(edit memory)
    cells = [condition.cell]
    placement = Placement.new(grid, layout, :right, cells)
    var search =
      Search.compile(placement, cells, placement.clauses(cells, edit memory), edit memory)
    search.watch(layout.players, edit watched, edit memory, proof_only(shape))
    goal.push(GoalSearch { search, is_wanted: condition.is_wanted })
    memory.give_back()
  }

  goal
}

// The price of the room that a try can need, to keep track of its places.
pub fn Program.places_price(self) -> Price {
  var most: Sets = 0
  for block in @blocks { most = max(most, block.sets_needed()) }

  most * cell_set_price(@layout.cell_count)
}

// The price of what `run_passes` keeps from one pass to the next.
pub fn Program.passes_price(self) -> Price {
  if @has_again { 2 * landmark_price(@layout) + list(@blocks.size, word_bytes) } else { 0 }
}

// A game with no goal is never won.
pub fn Program.is_won(self, board: [u64]) -> Bool {
  proved require board.size == @layout.board_size()

  for part in @goal {
    if part.search.has_cell(board, proof_only(@layout.shape())) != part.is_wanted { return false }
  }

  not @goal.is_empty()
}

// Returns whether the goal is met, and records enough of the board to show it.
pub fn Program.explain_goal(self, space: Workspace, edit footprint: Footprint) -> Bool {
  proved require space.shape == @layout.shape() and footprint.records(space)

  not @goal.is_empty()
    and @goal.all(part => part.search.explain_any(space, edit footprint) == part.is_wanted)
}

// Plays a turn in the workspace. Returns none if it ran to its end. A footprint has to take the
// players' planes as given.
pub inline fn Program.play(self, edit scratch: Scratch, input: Input, board: [u64]) -> Stop? {
  // Whatever was played, canceled, undone or loaded before, the rules only see the board.
  proved require scratch.space.is_fresh(board)
  proved require scratch.suits(@layout.shape())

  // The input is given once, however many passes there are.
  claim Program.steer.calls.size <= 1
  claim Program.run_pass.calls.size <= 1 + @max_passes

  if direction_of(input) is some(direction) { @steer(edit scratch.space, direction) }
  if @has_again { return @run_passes(edit scratch, board) }

  var tally = Tally.for_one_pass(@max_rounds)
  @run_pass(edit scratch, edit tally)
}

// Runs passes until one doesn't ask for another, or doesn't change the board. A footprint needs no
// more for that, since it already has each bit that a pass flips.
fn Program.run_passes(self, edit scratch: Scratch, board: [u64]) -> Stop? {
  proved require scratch.space.start == board
  proved require scratch.suits(@layout.shape())

  var tally = Tally.for_many_passes(@max_rounds, @blocks.size)
  var repeats = 0, before = List<u64>(), landmark = List<u64>()
  loop {
    // Each pass after the first begins with everything still.
    invariant repeats == 0 or scratch.space.is_at_rest()
    decreases @max_passes - repeats

    if @run_pass(edit scratch, edit tally) is some(stop) { return stop }
    if not tally.take_request() { return none }
    scratch.space.drop_intentions()
    if scratch.space.is_same_as(before, board) { return none }

    // This finds a loop as a Block does. The turn's start is no landmark, since only the first pass
    // has the input.
    if repeats > 1 and scratch.space.is_same_as(landmark, board) { return :endless }
    if repeats == @max_passes { return :out_of_rounds }
    if repeats.is_power_of_two() { swap(edit landmark, edit before) }
    repeats += 1
    before = []  // There's only room for two.
    before = scratch.space.landmark()
  }
}

fn Program.run_pass(self, edit scratch: Scratch, edit tally: Tally) -> Stop? {
  proved require scratch.suits(@layout.shape())

  if settle(@blocks[@late_count..], @late_count, edit scratch, edit tally) is some(stop) {
    return stop
  }

  for movement in @movements { movement.run(edit scratch.space, edit scratch.footprint) }
  settle(@blocks[..@late_count], 0, edit scratch, edit tally)
}

// The blocks are numbered from `first`.
inline fn settle(blocks: [Block], first: Size, edit scratch: Scratch, edit tally: Tally) -> Stop? {
  proved require all_suit(blocks, scratch.space.shape) and scratch.is_valid()

  for at, block in blocks {
    if block.settle(edit scratch, edit tally, first + at) is some(stop) { return stop }
  }

  none
}

fn Program.steer(self, edit space: Workspace, direction: Direction) {
  proved require space.shape == @layout.shape()

  for player in @players {
    intentions = @layout.intention_plane(player.layer, direction)
    var from: Size = 0
    while next_occupied(space.objects()[player.plane..][..@layout.plane_size], from) is some(word) {
      decreases @layout.plane_size - from

      from = word + 1
      cells = space.word(player.plane + word)
      space.write_word(intentions + word, cells, cells)
      space.note_intentions(live_bit(player.layer, direction), word * 64, word * 64)
    }
  }
}
