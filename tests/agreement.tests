import gridrules { Game, Input, Outcome, Rules }
import random
import ./model { Puzzle, Way, World }
import ./samples {
  Padding, Style, any_crowd, any_crowded_rule, any_strip, any_distant_puzzle, any_long_rule,
  any_puzzle, any_puzzle_in, any_scene, any_wide_padding, any_world, keep_one_player, puzzle_text,
  world_text,
}

const max_rounds = 24

// Counts the pairs of an object and a word in which two worlds differ.
fn changed_words(before: World, after: World) -> Int {
  var words = Set<(Int, Int, Int)>()
  for place in 0..before.squares.size {
    for layer in 0..2 {
      pair = [before.squares[place][layer], after.squares[place][layer]]
      if pair[0] == pair[1] { continue }
      for slot in pair {
        if slot is some(piece) { words.add((layer, piece.object, place / 64)) }
      }
    }
  }

  words.size
}

// Tries every input many times over, as a solver does, so that later turns take shortcuts.
fn warm_up(edit game: Game) {
  for _ in 0..210 {
    for input in Input.all {
      if game.step(input) is :changed | :won { expect game.undo() }
    }
  }
}

// Plays a made-up game both ways, and returns the outcome of each turn.
fn play_both(
  seed: Int,
  style: Style,
  is_warm: Bool = false,
  is_wide: Bool = false,
  max_passes: Size? = none,
) -> List<Outcome> {
  var rng = random.new(seed)
  puzzle = any_puzzle_in(edit rng, style)
  var world = any_world(edit rng)
  if rng.chance(0.4) { keep_one_player(edit rng, puzzle, edit world) }
  padding = if is_wide {
    any_wide_padding(edit rng)
  } else {
    Padding { between: [0, 15][rng.below(2)] }
  }

  compare_turns(edit rng, puzzle, world, is_warm, padding, max_passes)
}

// A cell with two objects on one layer has no symbol, so it would be drawn as "?", which the model
// never draws.
fn compare_turns(
  edit rng: random.Rng,
  puzzle: Puzzle,
  take world: World,
  is_warm: Bool,
  padding: Padding = Padding {},
  max_passes: Size? = none,
) -> List<Outcome> {
  var outcomes = List<Outcome>(), past = List<(World, Int)>()
  rules = Rules.parse(puzzle_text(puzzle, padding))
  var game = Game.new(rules, world_text(world), max_rounds, max_passes: max_passes)
  if is_warm { warm_up(edit game) }
  for _ in 0..if is_warm { 40 } else { 8 } {
    if rng.chance(if is_warm { 0.45 } else { 0.2 }) {
      expect game.undo() == not past.is_empty()
      if past.pop() is some((earlier, _)) { world = earlier }
    } else {
      input = Input.all[rng.below(5)]
      outcome = game.step(input)
      outcomes.push(outcome)
      {
        next = world.after_turn(puzzle, Way.from_name(input.name), max_rounds, max_passes)
        expect outcome
          == if next == world { :unchanged } else if next.is_won(puzzle) { :won } else { :changed }
        if next != world { past.push((world, changed_words(world, next))) }
        world = next
      } catch stop {
        match stop {
          :canceled => expect outcome == :canceled
          // A loop takes some rounds to notice, so the limit may come first.
          :unsettled(has_repeated) =>
            expect outcome == :out_of_rounds or (has_repeated and outcome == :endless)
        }
      }
    }

    expect game.draw() == world_text(world) and game.is_won() == world.is_won(puzzle)
    expect game.undo_depth() == past.size and game.undo_words() == past.sum(turn => turn.1)
  }

  outcomes
}

test "any game plays as the plain model does" (seed: u64) {
  set_time_limit(120s)
  _ = play_both(Int.wrap(seed), each(Style.all))
}

// The first `warm` games of a batch are played for long enough to have shortcuts, and so many in
// each ten are *wide*, with more than 64 objects.
table Batch | style: Style | games: Int | warm: Int | wide_in_ten: Int {
  simple    | :simple      | 5700       | 0         | 0
  warmed_up | :simple      | 100        | 100       | 0
  wide      | :simple      | 300        | 30        | 10
  distant   | :distant     | 2700       | 60        | 1
  restless  | :restless    | 2700       | 60        | 1
}

test "the made-up games reach every outcome, and agree with the model" {
  set_time_limit(120s)
  batch = each(Batch.all)
  var reached = Set<Outcome>()
  for seed in 0..batch.games {
    (is_warm, is_wide) = (seed < batch.warm, seed % 10 < batch.wide_in_ten)
    reached.extend(play_both(seed, batch.style, is_warm, is_wide))
  }

  expect Outcome.all.all(outcome => reached.has(outcome))
}

test "the matches of a long rule compete as they do in the model" {
  set_time_limit(120s)
  for seed in 0..400 {
    var rng = random.new(seed)
    _ = compare_turns(edit rng, any_long_rule(edit rng), any_world(edit rng), false)
  }
}

test "a game agrees with the model wherever it's played on a large board" {
  set_time_limit(120s)
  (style, games) = each<(Style, Int)>((:simple, 150), (:distant, 60), (:restless, 40))
  for seed in 0..games {
    var rng = random.new(seed)
    puzzle = any_puzzle_in(edit rng, style)
    _ = compare_turns(edit rng, puzzle, any_scene(edit rng), style == :simple and seed % 2 == 0)
  }
}

test "places that overlap in every way are paired and taken as they are in the model" {
  set_time_limit(120s)
  var changed = 0
  for seed in 0..4000 {
    var rng = random.new(seed)
    outcomes = compare_turns(edit rng, any_crowded_rule(edit rng), any_strip(edit rng), false)
    changed += Int(outcomes.has(:changed))
  }

  expect changed > 1500
}

test "a row with very many lines of sight agrees with the model" {
  set_time_limit(120s)
  first = 100 * each(0..6)
  for seed in first..first + 100 {
    var rng = random.new(seed)
    puzzle = if seed % 4 == 0 { any_distant_puzzle(edit rng) } else { any_crowded_rule(edit rng) }
    _ = compare_turns(edit rng, puzzle, any_crowd(edit rng, 260), false)
  }
}

test "a game that's given its own limit on passes agrees with the model" {
  set_time_limit(120s)
  max_passes: Size = each(0, 1, 3, 2 * max_rounds)
  for seed in 0..300 {
    _ = play_both(seed, style: :restless, is_warm: seed < 20, max_passes: max_passes)
  }
}

test "many of the made-up games that have again play differently without it" {
  var differing = 0
  for seed in 0..500 {
    var rng = random.new(seed)
    var puzzle = any_puzzle_in(edit rng, :restless)
    level = world_text(any_world(edit rng))
    var game = Game.new(Rules.parse(puzzle_text(puzzle)), level, max_rounds)
    for edit block in puzzle.blocks { block.rules.retain(rule => not rule.asks) }
    var once = Game.new(Rules.parse(puzzle_text(puzzle)), level, max_rounds)
    _ = once.step(:right)
    differing += Int(game.step(:right) is :changed | :won and game.position() != once.position())
  }

  expect differing > 100
}
