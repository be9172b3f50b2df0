// demo [RULES_FILE LEVEL_FILE]
//
// Solves a level, and shows the solution a turn at a time.
import gridrules { Game, Input, Rules }
import io
import ./solver

const sample_rules: Str = embed "icehouse.rules"
const sample_level: Str = embed "icehouse.level"
const page_width = 80

fn main() -> u8 {
  game = match Env.args()[..] {
    [] => Game.new(Rules.parse(sample_rules), sample_level)
    [rules, level] => Game.new(Rules.parse(io.read_text("{rules}")), io.read_text("{level}"))
    else => return io.report(2, "usage: demo [RULES_FILE LEVEL_FILE]")
  }

  search = solver.solve(game)
  Console.print("Looked at {search.positions.with_noun("position")}.")
  solution = search.solution else return io.report(1, "There's no solution.")
  Console.print("The shortest solution has {solution.size.with_noun("move", "moves")}.")
  replay(game, solution)
  0
}

// Prints each board under the move that led to it, as many to a row as fit.
fn replay(take game: Game, inputs: [Input]) {
  var frames: List<Text> = ["start\n{game.draw()}"]
  for input in inputs {
    _ = game.step(input)
    frames.push("{input.name}\n{game.draw()}")
  }

  column_width = max(game.width(), "right".size) + 2
  for row in frames.chunks(max(page_width / column_width, 1)) {
    Console.print("")
    columns = row.map(frame => frame.lines())
    for y in 0..=game.height() {
      Console.print(columns.map(lines => lines[y].pad_end(column_width)).join("").trim_end())
    }
  }
}
