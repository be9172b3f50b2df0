// main [WORD]
//
// Times steps as a solver takes them, and on unusual levels. With a word, it only runs the loads
// that have it in their titles. The counts that it prints are for comparing two builds' answers.
import gridrules { Game, Input, Outcome, Rules }
import random

const sokoban: Str = embed "sokoban.rules"
const ice: Str = embed "../demo/icehouse.rules"
const vault: Str = embed "vault.rules"
const heist: Str = embed "heist.rules"
const rocks: Str = embed "rocks.rules"
const levels = embed "levels/"
const moves = [Input.up, Input.down, Input.left, Input.right]

type Tally { steps: Int = 0, wins: Int = 0, cancels: Int = 0 }

// Counts a step, and returns whether it changed the board.
fn Tally.count(edit self, outcome: Outcome) -> Bool {
  @steps += 1
  @wins += Int(outcome == :won)
  @cancels += Int(outcome == :canceled)
  outcome is :changed | :won
}

fn level_named(name: Str) -> Text {
  file = levels.first_where(file => file.0 == "{name}.level") else panic("it's in levels/")
  file.1.utf8_lossy()
}

// A walled room, with the player in the middle of a field of crates and targets.
fn room(width: Int, height: Int) -> Text {
  var level = ""
  for y in 0..height {
    for x in 0..width {
      is_edge = x == 0 or y == 0 or x == width - 1 or y == height - 1
      is_middle = x == width / 2 and y == height / 2
      level.push(if is_edge { '#' } else if is_middle { '@' } else { "$..o..."[(x + 3 * y) % 7] })
    }

    level.push('\n')
  }

  level
}

// The same room with no crates, so that the player can roam.
fn field(width: Int, height: Int) -> Text { room(width, height).replace("$", ".") }

// Tries every sequence of moves up to a length, or until it has taken enough steps.
// allow(deep-input): the depth is at most some hundreds, for the levels in main.
fn depth_first(edit game: Game, depth: Int, max_steps: Int, edit tally: Tally) {
  decreases depth

  for input in moves {
    if not tally.count(game.step(input)) { continue }
    if depth > 1 and tally.steps < max_steps {
      depth_first(edit game, depth - 1, max_steps, edit tally)
    }

    _ = game.undo()
  }
}

fn deepen(edit game: Game, max_steps: Int, edit tally: Tally) {
  var depth = 0
  while tally.steps < max_steps {
    depth += 1
    depth_first(edit game, depth, max_steps, edit tally)
  }
}

// Returns the positions that it tried the moves from.
fn breadth_first(edit game: Game, max_positions: Int, edit tally: Tally) -> List<List<u64>> {
  var queue: List<List<u64>> = [copy game.position()], seen = Set.of(queue), next = 0
  while next < queue.size < max_positions {
    game.load(queue[next])
    for input in moves {
      if not tally.count(game.step(input)) { continue }
      if not seen.has(game.position()) {
        seen.add(copy game.position())
        queue.push(copy game.position())
      }

      _ = game.undo()
    }

    next += 1
  }

  queue.truncate(next)
  queue
}

// Makes the same calls as a breadth-first search, without the work of its table.
fn revisit(edit game: Game, positions: [List<u64>], edit tally: Tally) {
  for position in positions {
    game.load(position)
    for input in moves {
      if tally.count(game.step(input)) { _ = game.undo() }
    }
  }
}

// Moves at random, and takes a move back one time in four, as a player might.
fn walk(edit game: Game, moves_to_make: Int, edit tally: Tally) {
  var rng = random.new(1)
  for _ in 0..moves_to_make {
    if rng.below(4) == 0 {
      _ = game.undo()
      tally.steps += 1
    } else {
      _ = tally.count(game.step(moves[rng.below(4)]))
    }
  }
}

type Search = depth_first(Int) | breadth_first(Int) | revisit(Int) | walk(Int)

fn is_wanted(title: Str) -> Bool { Env.args().all(word => title.contains("{word}")) }

fn time_search(title: Str, rules: Str, level: Str, search: Search) {
  if not is_wanted(title) { return }
  var positions = List<List<u64>>()
  if search is :revisit(count) {
    var scout = Game.new(Rules.parse(rules), level), ignored = Tally {}
    positions = breadth_first(edit scout, count, edit ignored)
  }

  start = Clock.monotonic()
  var game = Game.new(Rules.parse(rules), level), tally = Tally {}
  match search {
    :depth_first(steps) => deepen(edit game, steps, edit tally)
    :breadth_first(count) => positions = breadth_first(edit game, count, edit tally)
    :walk(count) => walk(edit game, count, edit tally)
    :revisit(_) => revisit(edit game, positions, edit tally)
  }

  nanoseconds = F64((Clock.monotonic() - start).micros()) * 1000.0 / F64(tally.steps)
  counts = "{tally.steps} steps, {tally.wins} wins, {tally.cancels} cancels"
  Console.print("{title.pad_end(28)} {nanoseconds.to_fixed(1).pad_start(8)} ns a step ({counts})")
}

fn time_turn(title: Str, rules: Str, level: Str, input: Input) {
  start = Clock.monotonic()
  var game = Game.new(Rules.parse(rules), level)
  ready = Clock.monotonic()
  outcome = game.step(input)
  took = Clock.monotonic() - ready
  Console.print(
    "{title}: {outcome} in {took.micros()} us, after {(ready - start).ms()} ms to start"
  )
}

fn main() {
  games = [("sokoban", sokoban), ("ice", ice), ("vault", vault), ("heist", heist), ("rocks", rocks)]
  for (name, rules) in games {
    for size in ["small", "large"] {
      level = level_named("{name}-{size}")
      time_search("depth {name} {size}", rules, level, :depth_first(10_000_000))
      time_search("breadth {name} {size}", rules, level, :breadth_first(500_000))
      time_search("revisit {name} {size}", rules, level, :revisit(500_000))
    }
  }

  // The last of these is too large for shortcuts.
  for (width, height) in [(20, 15), (64, 64), (128, 128), (256, 256), (257, 256)] {
    time_search("walk {width} by {height}", sokoban, field(width, height), :walk(300_000))
  }

  time_search("unusual: 3 cells", sokoban, "@$.", :depth_first(1_000_000))
  time_search("unusual: 200 steps", vault, level_named("vault-large"), :depth_first(200))
  crowd = room(20, 15).replace("o", "@")
  time_search("unusual: many players", sokoban, crowd, :depth_first(1_000_000))
  if not is_wanted("unusual: a million cells") { return }
  time_search("unusual: a million cells", sokoban, room(1000, 1000), :depth_first(20_000))

  rows = ["@", "$", "."].map(cell => cell.repeat(1000) + "\n")
  wall_of_crates = rows[0] + rows[1].repeat(998) + rows[2]
  time_turn("unusual: a million cells, pushing 998,000 crates", sokoban, wall_of_crates, :down)
  ledge = "R".repeat(1000) + "\n" + rows[2].repeat(999)
  time_turn("unusual: a million cells, dropping 1,000 rocks", rocks, ledge, :wait)
}
