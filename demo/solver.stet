// A breadth-first solver, as a caller of the package might write one.
import gridrules { Game, Input }

// How a position was first reached: by an input, from the position at an index of the queue.
type Route { from: Int, input: Input }

pub data Search { solution: List<Input>?, positions: Int }

// Finds a shortest list of inputs that wins. Of two that are as short, it's the one whose first
// differing input comes earlier in `Input.all`. It keeps every position that it sees in memory.
pub fn solve(start: Game) -> Search {
  var game = copy start, routes = List<Route?>.filled(1, none)
  var queue: List<List<u64>> = [copy game.position()], seen = Set.of(queue), next = 0
  if game.is_won() { return Search { solution: some([]), positions: 1 } }
  while next < queue.size {
    game.load(queue[next])
    for input in Input.all {
      outcome = game.step(input)
      if outcome is not :changed | :won { continue }
      if not seen.has(game.position()) {
        seen.add(copy game.position())
        queue.push(copy game.position())
        routes.push(Route { from: next, input })
        if outcome == :won {
          return Search { solution: path(routes), positions: queue.size }
        }
      }

      _ = game.undo()
    }

    next += 1
  }

  Search { solution: none, positions: queue.size }
}

// Returns the inputs that lead to the last position.
fn path(routes: [Route?]) -> List<Input> {
  var inputs = List<Input>(), at = routes.size - 1
  while routes[at] is some(route) {
    inputs.push(route.input)
    at = route.from
  }

  inputs.reversed()
}
