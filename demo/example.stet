import gridrules { Game, Input, Rules }

const sokoban = """
  layer Target
  layer Player Crate Wall
  player Player
  symbol @ = Player
  symbol $ = Crate
  symbol o = Target
  symbol * = Crate Target
  symbol # = Wall
  [ > Player | Crate ] -> [ > Player | > Crate ]
  [ > Crate | Crate ] -> [ > Crate | > Crate ]
  goal all Target on Crate
  """

// Returns a shortest list of inputs that wins, or none if there's no way to win.
fn solve(take game: Game) -> List<Input>? {
  if game.is_won() { return some([]) }
  var waiting = Deque<(List<u64>, List<Input>)>(), seen = Set<List<u64>>()
  waiting.push_back((copy game.position(), []))
  while waiting.pop_front() is some((position, inputs)) {
    game.load(position)
    for input in Input.all {
      outcome = game.step(input)
      if outcome == :won { return inputs + [input] }
      if outcome != :changed { continue }
      if not seen.has(game.position()) {
        seen.add(copy game.position())
        waiting.push_back((copy game.position(), inputs + [input]))
      }

      _ = game.undo()
    }
  }

  none
}

fn main() {
  rules = Rules.parse(sokoban)
  var game = Game.new(rules, "#@$$o#")
  Console.print("{game.step(:right)} {game.draw()}")
  Console.print("{game.step(:right)} {game.draw()}")
  _ = game.undo()
  Console.print(game.draw())

  level = """
    @..#
    .$..
    ..o.
    """
  if solve(Game.new(rules, level)) is some(inputs) { Console.print("{inputs}") }
}
