// A game that's compiled for one size of level. turn.stet plays it.
import ../language/definition { Definition }
import ./block { Block, block_bytes }
import ./footprint { Footprint }
import ./grid { Grid, Words, max_level_words }
import ./layout { Layout, Shape, layout_price, plane_count }
import ./memory { Memory, Price, added, word_bytes }
import ./movement { Movement, movement_bytes }
import ./room { Sets, sets_price }
import ./search { Placement, Search, are_watched, search_bytes }
import ./workspace { Workspace }

// An object that the input moves.
pub data Player { plane: Words, layer: Size }

const player_bytes = 2 * word_bytes

type GoalSearch { search: Search, is_wanted: Bool }

// This has a word to spare.
const goal_search_bytes = search_bytes + 2 * word_bytes

pub type Program {
  pub readonly layout: Layout,
  pub readonly players: List<Player>,
  // The three parts of a pass, in the order that they run.
  pub readonly early: List<Block>,
  pub readonly movements: List<Movement>,
  pub readonly late: List<Block>,
  pub readonly has_again: Bool,
  pub readonly max_rounds: Size,
  // How many passes may follow the first.
  pub readonly max_passes: Size,
  goal: List<GoalSearch>,
  // Copies of the searches whose matches are part of a situation.
  pub readonly watched: List<Search>,
}
  claim every player in @players { player.suits(@layout) }
  claim all_suit(@early, @layout.shape()) and all_suit(@late, @layout.shape())
  claim every movement in @movements { movement.suits(@layout.shape()) }
  claim every part in @goal { part.search.suits_board(@layout.shape()) }
  claim are_watched(@watched, @layout.shape())

spec fn Player.suits(self, layout: Layout) -> Bool {
  layout.shape().has_object_plane(@plane) and @layer < layout.layers.size
}

pub spec fn all_suit(blocks: [Block], shape: Shape) -> Bool {
  every block in blocks { block.suits(shape) }
}

pub fn Program.compile(
  definition: Definition,
  grid: Grid,
  max_rounds: Size,
  max_passes: Size,
  edit memory: Memory,
) -> Program {
  proved require definition.is_valid()
    and plane_count(definition.names) * grid.plane_size() <= max_level_words
  claim if succeeds {
    result.layout.is_for(definition, grid) and result.max_passes == max_passes
  }

  memory.keep(layout_price(definition.names))
  layout = Layout.new(definition, grid)

  // Keep this order. It decides which searches get the 64 places in `watched`, and so a large
  // game's speed, and when the most memory is in use, and so which games fit a limit.
  var watched = List<Search>()
  goal = compile_goal(definition, grid, layout, edit watched, edit memory)
  late = compile_blocks(definition, grid, layout, is_late: true, edit watched, edit memory)
  early = compile_blocks(definition, grid, layout, is_late: false, edit watched, edit memory)
  var movements = List<Movement>()
  for layer in 0..layout.layers.size {
    memory.keep(added(1, movement_bytes))
    movements.push(Movement.compile(grid, layout, layer, edit memory))
  }

  memory.keep(added(layout.players.count(), player_bytes))
  Program {
    players: compile_players(layout),
    layout,
    early,
    movements,
    late,
    has_again: definition.blocks.any(rules => rules.any(rule => rule.response == :again)),
    max_rounds,
    max_passes,
    goal,
    watched,
  }
}

fn compile_players(layout: Layout) -> List<Player> {
  claim every player in result { player.suits(layout) }

  var players = List<Player>()
  for layer, objects in layout.layers {
    for object in objects.first..objects.end {
      if layout.players.has(object) {
        players.push(Player { plane: layout.object_plane(object), layer })
      }
    }
  }

  players
}

fn compile_blocks(
  definition: Definition,
  grid: Grid,
  layout: Layout,
  is_late: Bool,
  edit watched: List<Search>,
  edit memory: Memory,
) -> List<Block> {
  spec shape = layout.shape()
  proved require definition.is_valid()
    and layout.is_for(definition, grid)
    and are_watched(watched, shape)
  claim if succeeds { all_suit(result, shape) and are_watched(watched, shape) }

  var blocks = List<Block>()
  for rules in definition.blocks {
    if rules[0].is_late != is_late { continue }
    memory.keep(added(1, block_bytes))
    var block = Block.compile(grid, layout, rules, edit memory)
    block.watch(layout.players, edit watched, edit memory, proof_only(shape))
    blocks.push(block)
  }

  blocks
}

fn compile_goal(
  definition: Definition,
  grid: Grid,
  layout: Layout,
  edit watched: List<Search>,
  edit memory: Memory,
) -> List<GoalSearch> {
  spec shape = layout.shape()
  proved require definition.is_valid()
    and layout.is_for(definition, grid)
    and are_watched(watched, shape)
  claim if succeeds {
    are_watched(watched, shape) and every part in result { part.search.suits_board(shape) }
  }

  var goal = List<GoalSearch>()
  for part in definition.goal {
    memory.keep(added(1, goal_search_bytes))
    part.cell.pay_for_copy(edit memory)
    cells = [part.cell]
    placement = Placement.new(grid, layout, :right, cells)
    var search =
      Search.compile(placement, cells, placement.clauses(cells, edit memory), edit memory)
    search.watch(layout.players, edit watched, edit memory, proof_only(shape))
    goal.push(GoalSearch { search, is_wanted: part.is_wanted })
    memory.give_back()
  }

  goal
}

pub inline fn Program.block_count(self) -> Size { @early.size + @late.size }

// The price of the room that a try can need, to keep track of its places.
pub fn Program.places_price(self) -> Price {
  var most: Sets = 0
  for block in @early { most = max(most, block.sets_needed()) }
  for block in @late { most = max(most, block.sets_needed()) }

  sets_price(most, @layout.cell_count)
}

// A game with no goal is never won.
pub fn Program.is_won(self, board: [u64]) -> Bool {
  proved require board.size == @layout.board_size()

  for part in @goal {
    if part.search.has_cell(board, proof_only(@layout.shape())) != part.is_wanted { return false }
  }

  not @goal.is_empty()
}

// Returns whether the goal is met, and records enough of the board to show it.
pub fn Program.explain_goal(self, space: Workspace, edit footprint: Footprint) -> Bool {
  proved require space.shape == @layout.shape() and footprint.records(space)

  not @goal.is_empty()
    and @goal.all(part => part.search.explain_any(space, edit footprint) == part.is_wanted)
}
