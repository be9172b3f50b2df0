import gridrules { Game, Input, Outcome, Rules }
import random
import ./model { Puzzle, Way, World }
import ./samples {
  Padding, Style, any_crowd, any_crowded_rule, any_strip, any_distant_puzzle, any_long_rule,
  any_puzzle, any_puzzle_in, any_scene, any_wide_padding, any_world, keep_one_player, puzzle_text,
  world_text,
}

const max_rounds = 24

// Counts the pairs of an object and a word in which two worlds differ.
fn changed_words(before: World, after: World) -> Int {
  var words = Set<(Int, Int, Int)>()
  for place in 0..before.squares.size {
    for layer in 0..2 {
      pair = [before.squares[place][layer], after.squares[place][layer]]
      if pair[0] == pair[1] { continue }
      for slot in pair {
        if slot is some(piece) { words.add((layer, piece.object, place / 64)) }
      }
    }
  }

  words.size
}

// Tries every input many times over, as a solver does, so that later turns take shortcuts.
fn warm_up(edit game: Game) {
  for _ in 0..210 {
    for input in Input.all {
      if game.step(input) is :changed | :won { expect game.undo() }
    }
  }
}

// Plays a made-up game both ways, and returns the outcome of each turn.
fn play_both(
  seed: Int,
  is_warm: Bool = false,
  is_wide: Bool = false,
  style: Style = :simple,
  max_passes: Size? = none,
) -> List<Outcome> {
  var rng = random.new(seed)
  puzzle = any_puzzle_in(edit rng, style)
  var world = any_world(edit rng)
  if rng.chance(0.4) { keep_one_player(edit rng, puzzle, edit world) }
  padding = if is_wide {
    any_wide_padding(edit rng)
  } else {
    Padding { between: [0, 15][rng.below(2)] }
  }

  play(edit rng, puzzle, world, is_warm, padding, max_passes)
}

// A cell with two objects on one layer has no symbol, so it would be drawn as "?", which the model
// never draws.
fn play(
  edit rng: random.Rng,
  puzzle: Puzzle,
  take world: World,
  is_warm: Bool,
  padding: Padding = Padding {},
  max_passes: Size? = none,
) -> List<Outcome> {
  var outcomes = List<Outcome>(), past = List<(World, Int)>()
  rules = Rules.parse(puzzle_text(puzzle, padding))
  var game = Game.new(rules, world_text(world), max_rounds, max_passes: max_passes)
  if is_warm { warm_up(edit game) }
  for _ in 0..if is_warm { 40 } else { 8 } {
    if rng.chance(if is_warm { 0.45 } else { 0.2 }) {
      expect game.undo() == not past.is_empty()
      if past.pop() is some((earlier, _)) { world = earlier }
    } else {
      input = Input.all[rng.below(5)]
      outcome = game.step(input)
      outcomes.push(outcome)
      {
        next = world.after_turn(puzzle, Way.from_name(input.name), max_rounds, max_passes)
        expect outcome
          == if next == world { :unchanged } else if next.is_won(puzzle) { :won } else { :changed }
        if next != world { past.push((world, changed_words(world, next))) }
        world = next
      } catch stop {
        match stop {
          :canceled => expect outcome == :canceled
          // A loop takes some rounds to notice, so the limit may come first.
          :unsettled(has_repeated) =>
            expect outcome == :out_of_rounds or (has_repeated and outcome == :endless)
        }
      }
    }

    expect game.draw() == world_text(world) and game.is_won() == world.is_won(puzzle)
    expect game.undo_depth() == past.size and game.undo_words() == past.sum(turn => turn.1)
  }

  outcomes
}

test "any game plays as the plain model does" (seed: u64) {
  set_time_limit(120s)
  _ = play_both(Int.wrap(seed))
}

test "the made-up games reach every outcome, and agree with the model" {
  set_time_limit(120s)
  var counts = Map<Outcome, Int>()
  for seed in 0..5000 {
    for outcome in play_both(seed) { counts.increment(outcome) }
  }

  expect Outcome.all.all(outcome => counts.has(outcome))
}

test "a game that's been played for long enough to have shortcuts agrees with the model" {
  set_time_limit(120s)
  for seed in 0..100 { _ = play_both(seed, is_warm: true) }
}

test "a game with more than 64 objects agrees with the model" {
  set_time_limit(120s)
  for seed in 0..300 { _ = play_both(seed, is_warm: seed < 30, is_wide: true) }
}

test "the matches of a long rule compete as they do in the model" {
  set_time_limit(120s)
  for seed in 0..400 {
    var rng = random.new(seed)
    _ = play(edit rng, any_long_rule(edit rng), any_world(edit rng), false)
  }
}

test "a game agrees with the model wherever it's played on a large board" {
  set_time_limit(120s)
  for seed in 0..150 {
    var rng = random.new(seed)
    puzzle = any_puzzle(edit rng)
    _ = play(edit rng, puzzle, any_scene(edit rng), seed % 2 == 0)
  }
}

test "any game that acts at a distance plays as the plain model does" (seed: u64) {
  set_time_limit(120s)
  _ = play_both(Int.wrap(seed), style: :distant)
}

test "the made-up games that act at a distance reach every outcome, and agree with the model" {
  set_time_limit(120s)
  var counts = Map<Outcome, Int>()
  for seed in 0..2000 {
    outcomes = play_both(seed, is_warm: seed < 60, is_wide: seed % 10 == 0, style: :distant)
    for outcome in outcomes { counts.increment(outcome) }
  }

  expect Outcome.all.all(outcome => counts.has(outcome))
}

test "a game that acts at a distance agrees with the model on a large board" {
  set_time_limit(120s)
  for seed in 0..60 {
    var rng = random.new(seed)
    puzzle = any_distant_puzzle(edit rng)
    _ = play(edit rng, puzzle, any_scene(edit rng), false)
  }
}

test "places that overlap in every way are paired and taken as they are in the model" {
  set_time_limit(120s)
  var changed = 0
  for seed in 0..4000 {
    var rng = random.new(seed)
    outcomes = play(edit rng, any_crowded_rule(edit rng), any_strip(edit rng), false)
    changed += Int(outcomes.has(:changed))
  }

  expect changed > 1500
}

test "a row with very many lines of sight agrees with the model" {
  set_time_limit(120s)
  first = 100 * each(0..6)
  for seed in first..first + 100 {
    var rng = random.new(seed)
    puzzle = if seed % 4 == 0 { any_distant_puzzle(edit rng) } else { any_crowded_rule(edit rng) }
    _ = play(edit rng, puzzle, any_crowd(edit rng, 260), false)
  }
}

test "any game that has again plays as the plain model does" (seed: u64) {
  set_time_limit(120s)
  _ = play_both(Int.wrap(seed), style: :restless)
}

test "the made-up games that have again reach every outcome, and agree with the model" {
  set_time_limit(120s)
  var counts = Map<Outcome, Int>()
  for seed in 0..2000 {
    outcomes = play_both(seed, is_warm: seed < 60, is_wide: seed % 10 == 0, style: :restless)
    for outcome in outcomes { counts.increment(outcome) }
  }

  expect Outcome.all.all(outcome => counts.has(outcome))
}

test "a game that's given its own limit on passes agrees with the model" {
  set_time_limit(120s)
  max_passes: Size = each(0, 1, 3, 2 * max_rounds)
  for seed in 0..300 {
    _ = play_both(seed, is_warm: seed < 20, style: :restless, max_passes: max_passes)
  }
}

test "a game that has again agrees with the model on a large board" {
  set_time_limit(120s)
  for seed in 0..40 {
    var rng = random.new(seed)
    puzzle = any_puzzle_in(edit rng, :restless)
    _ = play(edit rng, puzzle, any_scene(edit rng), false)
  }
}

test "many of the made-up games that have again play differently without it" {
  var differing = 0
  for seed in 0..500 {
    var rng = random.new(seed)
    var puzzle = any_puzzle_in(edit rng, :restless)
    level = world_text(any_world(edit rng))
    var game = Game.new(Rules.parse(puzzle_text(puzzle)), level, max_rounds)
    for edit block in puzzle.blocks { block.rules.retain(rule => not rule.asks) }
    var once = Game.new(Rules.parse(puzzle_text(puzzle)), level, max_rounds)
    _ = once.step(:right)
    differing += Int(game.step(:right) is :changed | :won and game.position() != once.position())
  }

  expect differing > 100
}
