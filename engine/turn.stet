// A game that's compiled for one size of level, and the order of a turn.
import ../language/definition { Condition, Definition }
import ./grid { Direction, Grid }
import ./movement { Movement }
import ./search { Placement, Search }
import ./workspace { Layout, Workspace, live_bit }

// An object that the input moves.
type Player { plane: Int, layer: Int }

type GoalSearch { search: Search, is_wanted: Bool }

pub type Program {
  pub readonly layout: Layout,
  players: List<Player>,
  movements: List<Movement>,
  goal: List<GoalSearch>,
}

pub fn Program.compile(definition: Definition, grid: Grid) -> Program {
  layers = definition.names.layers
  layout = Layout {
    plane_size: grid.plane_size(),
    object_count: definition.names.objects.size,
    layer_count: layers.size,
  }

  Program {
    layout,
    players: definition.players.flat_map(kind => {
      kind.objects.map(object => Player { plane: layout.object_plane(object), layer: kind.layer })
    }),
    movements: List.filled_by(layers.size, n => Movement.compile(grid, layout, n, layers[n])),
    goal: definition.goal.map(condition => GoalSearch.compile(grid, layout, condition)),
  }
}

fn GoalSearch.compile(grid: Grid, layout: Layout, condition: Condition) -> GoalSearch {
  cells = [condition.cell]
  placement = Placement.new(grid, layout, :right, cells)
  search = Search.compile(placement, cells, placement.clauses(cells))
  GoalSearch { search, is_wanted: condition.is_wanted }
}

// A game with no goal is never won.
pub fn Program.is_won(self, space: Workspace) -> Bool {
  not @goal.is_empty() and @goal.all(part => part.search.has_match(space) == part.is_wanted)
}

pub fn Program.play(self, edit space: Workspace, input: Direction?) {
  if input is some(direction) { @steer(edit space, direction) }
  for movement in @movements { movement.run(edit space) }
}

inline fn Program.steer(self, edit space: Workspace, direction: Direction) {
  for player in @players {
    intentions = @layout.intention_plane(player.layer, direction)
    for word in 0..@layout.plane_size {
      cells = space.word(player.plane + word)
      if cells == 0 { continue }
      space.write_word(intentions + word, cells, cells)
      space.note_intentions(live_bit(player.layer, direction), word * 64, word * 64)
    }
  }
}
