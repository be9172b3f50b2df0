// Times steps, as a solver takes them and on very large levels.
import gridrules { Game, Input, Rules }

const sokoban = """
  layer Target
  layer Player Crate Wall
  player Player
  symbol # = Wall
  symbol @ = Player
  symbol $ = Crate
  symbol o = Target
  [ > Player | Crate ] -> [ > Player | > Crate ]
  [ > Crate | Crate ] -> [ > Crate | > Crate ]
  goal all Target on Crate
  """

const icehouse: Str = embed "../demo/icehouse.rules"
const icehouse_level: Str = embed "../demo/icehouse.level"
const moves = [Input.up, Input.down, Input.left, Input.right]

// A walled room, with the player in the middle of a field of crates and targets.
fn room(width: Int, height: Int) -> Text {
  var level = ""
  for y in 0..height {
    for x in 0..width {
      is_edge = x == 0 or y == 0 or x == width - 1 or y == height - 1
      is_middle = x == width / 2 and y == height / 2
      level.push(if is_edge { '#' } else if is_middle { '@' } else { "$..o..."[(x + 3 * y) % 7] })
    }

    level.push('\n')
  }

  level
}

// Tries every sequence of moves up to a length, and returns how many steps that took.
// allow(deep-input): the depths are the small constants in main.
fn explore(edit game: Game, depth: Int) -> Int {
  decreases depth

  var steps = moves.size
  for input in moves {
    if game.step(input) is not :changed | :won { continue }
    if depth > 1 { steps += explore(edit game, depth - 1) }
    _ = game.undo()
  }

  steps
}

fn time_search(title: Str, rules: Str, level: Str, depth: Int) {
  var game = Game.new(Rules.parse(rules), level)
  start = Clock.monotonic()
  steps = explore(edit game, depth)
  nanoseconds = (Clock.monotonic() - start).micros() * 1000 / steps
  Console.print("{title}: {steps.with_commas()} steps, {nanoseconds} ns each with its undo")
}

fn time_turn(title: Str, rules: Str, level: Str, input: Input) {
  start = Clock.monotonic()
  var game = Game.new(Rules.parse(rules), level)
  ready = Clock.monotonic()
  outcome = game.step(input)
  took = Clock.monotonic() - ready
  Console.print(
    "{title}: {outcome} in {took.micros()} us, after {(ready - start).ms()} ms to start"
  )
}

fn main() {
  time_search("Sokoban, 8 by 8", sokoban, room(8, 8), 12)
  time_search("Sokoban, 20 by 15", sokoban, room(20, 15), 12)
  time_search("The demo, 9 by 6", icehouse, icehouse_level, 14)
  time_search("Sokoban, 1000 by 1000", sokoban, room(1000, 1000), 7)

  rows = ["@", "$", "."].map(cell => cell.repeat(1000) + "\n")
  wall_of_crates = rows[0] + rows[1].repeat(998) + rows[2]
  time_turn("Pushing 998,000 crates", sokoban, wall_of_crates, :down)
}
