import random { Rng }
import ../language/definition { Definition }
import ../language/level { Level }
import ../tests/model { Puzzle, World }
import ../tests/samples {
  Padding, Style, any_crowd, any_crowded_rule, any_strip, any_puzzle_in, any_wide_padding,
  any_world, in_last_corner, keep_one_player, puzzle_text, world_text,
}
import ./memory { Memory, default_limit }

const sokoban: Str = embed "../bench/sokoban.rules"
const ice: Str = embed "../demo/icehouse.rules"
const vault: Str = embed "../bench/vault.rules"
const heist: Str = embed "../bench/heist.rules"
const rocks: Str = embed "../bench/rocks.rules"
const levels = embed "../bench/levels/"

// The same level twice. `plain` never warms up, so it runs the rules on every turn.
type Pair { fast: Session, plain: Session }

fn Pair.new(rules: Str, drawing: Str, budget: Budget) -> Pair {
  definition = Definition.parse(rules)
  var memory = Memory.new(default_limit)
  level = Level.parse(definition, drawing, edit memory)
  program = Program.compile(definition, level.grid, 24, 24, edit memory)
  Pair {
    fast: Session.new(program, level.words, budget),
    plain: Session.new(program, level.words, Budget { warm_up: Int.max_value() }),
  }
}

fn Pair.compare(self) {
  expect @fast.position() == @plain.position() and @fast.is_won() == @plain.is_won()
  expect @fast.turn_count() == @plain.turn_count() and @fast.change_count() == @plain.change_count()
}

fn Pair.step(edit self, input: Input) -> Bool {
  outcome = @fast.step(input)
  expect outcome == @plain.step(input)
  @compare()
  outcome is :changed | :won
}

fn Pair.undo(edit self) -> Bool {
  is_undone = @fast.undo()
  expect is_undone == @plain.undo()
  @compare()
  is_undone
}

fn Pair.load(edit self, position: [u64]) {
  @fast.load(position)
  @plain.load(position)
  @compare()
}

// Steps, undoes, and goes back to earlier positions, which `edit_position` may change first.
fn Pair.wander(edit self, edit rng: Rng, moves: Int, edit_position: fn(edit Rng, edit [u64])) {
  var positions: List<List<u64>> = [copy @fast.position()]
  for _ in 0..moves {
    if rng.chance(0.1) {
      var position = copy positions[rng.below(positions.size)]
      edit_position(edit rng, edit position)
      @load(position)
    } else if rng.chance(0.35) {
      _ = @undo()
    } else if @step(Input.all[rng.below(5)]) {
      positions.push(copy @fast.position())
    }
  }

  var recorded = copy @fast
  recorded.set_shortcuts_aside()
  expect recorded.board == @plain.board
  while @undo() {}
}

// Puts one of some objects, or none, in one cell of its layer.
fn change_a_cell(edit rng: Rng, edit position: [u64], layout: Layout, objects: [Int], cell: Int) {
  chosen = objects[rng.below(objects.size)]
  placed = if rng.chance(0.75) { some(chosen) } else { none }
  for object in layout.layer_of[chosen].first..layout.layer_of[chosen].end {
    edit word = position[layout.object_plane(object) + cell / 64]
    word = (word & ~(u64(1) << (cell % 64))) | (u64(object == placed) << (cell % 64))
  }
}

fn any_budget(edit rng: Rng) -> Budget {
  Budget {
    warm_up: [0, 5][rng.below(2)],
    bytes: [0, 2000, 1 << 20, 1 << 20][rng.below(4)],
    trial: [2, 4096, 4096][rng.below(3)],
  }
}

// Returns how many turns took a shortcut that was already there. A load may change any of the last
// 300 cells, which on a small board is all of them.
fn play_made_up(edit rng: Rng, rules: Str, world: World, budget: Budget, moves: Int) -> Int {
  var pair = Pair.new(rules, world_text(world), budget)
  layout = copy pair.fast.program.layout
  names = Definition.parse(rules).names
  used = ["A0", "A1", "A2", "B0", "B1", "B2"].map(name => names.kind(name).only_object())
  pair.wander(edit rng, moves, (edit chance, edit position) => {
    for _ in 0..chance.below(4) {
      cell = layout.cell_count - 1 - chance.below(min(layout.cell_count, 300))
      change_a_cell(edit chance, edit position, layout, used, cell)
    }
  })

  pair.fast.hits - pair.fast.misses
}

fn any_game(edit rng: Rng, style: Style = :simple) -> (Puzzle, World) {
  puzzle = any_puzzle_in(edit rng, style)
  var world = any_world(edit rng)
  if rng.chance(0.8) { keep_one_player(edit rng, puzzle, edit world) }
  (puzzle, world)
}

// So many in each ten of a batch's games are *wide*, with more than 64 objects.
table Batch | style: Style | games: Int | wide_in_ten: Int {
  simple    | :simple      | 1300       | 0
  wide      | :simple      | 1300       | 10
  distant   | :distant     | 1400       | 1
  restless  | :restless    | 1400       | 1
}

fn play_made_up_game(seed: Int, batch: Batch) -> Int {
  var rng = random.new(seed)
  (puzzle, world) = any_game(edit rng, batch.style)
  is_wide = seed.floor_mod(10) < batch.wide_in_ten
  padding = if is_wide { any_wide_padding(edit rng) } else { Padding {} }
  budget = any_budget(edit rng)
  play_made_up(edit rng, puzzle_text(puzzle, padding), world, budget, 200)
}

test "shortcuts don't change how any game plays" (seed: u64) {
  set_time_limit(120s)
  _ = play_made_up_game(Int.wrap(seed), each(Batch.all))
}

test "the made-up games take shortcuts, and play the same" {
  set_time_limit(120s)
  batch = each(Batch.all)
  var reused = 0
  for seed in 0..batch.games { reused += play_made_up_game(seed, batch) }
  expect reused > 10_000
}

test "rules whose places overlap in every way play the same with shortcuts" {
  set_time_limit(120s)
  for seed in 0..300 {
    var rng = random.new(seed)
    rules = puzzle_text(any_crowded_rule(edit rng))
    _ = play_made_up(edit rng, rules, any_strip(edit rng), Budget { warm_up: 0 }, 300)
  }
}

test "a row with so many lines of sight that a recorded turn sweeps plays the same with shortcuts" {
  set_time_limit(120s)
  for seed in 0..60 {
    var rng = random.new(seed)
    rules = puzzle_text(any_crowded_rule(edit rng))
    _ = play_made_up(edit rng, rules, any_crowd(edit rng, 4000), Budget { warm_up: 0 }, 60)
  }
}

// Boards at the limit for shortcuts and on each side of it, from few planes to very many.
table Extent     | objects: Int | width: Int | height: Int | words: Int {
  just_under     | 65           | 63         | 64          | 4095
  at_with_few    | 8            | 181        | 181         | 4096
  at_with_64     | 64           | 64         | 64          | 4096
  at_with_many   | 256          | 33         | 31          | 4096
  at_with_a_word | 4096         | 8          | 8           | 4096
  just_over      | 17           | 124        | 124         | 4097
}

test "a board at the limit for shortcuts plays the same, out to its last word" {
  set_time_limit(120s)
  extent = each(Extent.all)
  expect extent.objects * (extent.width * extent.height).ceil_div(64) == extent.words
  var reused = 0
  for seed in 0..12 {
    var rng = random.new(100 * Int(extent) + seed)
    (puzzle, corner) = any_game(edit rng)
    rules = puzzle_text(puzzle, Padding { before: extent.objects - 6 })
    world = in_last_corner(corner, extent.width, extent.height)
    reused += play_made_up(edit rng, rules, world, Budget { warm_up: 0 }, 100)
  }

  expect if extent.words <= max_words { reused > 100 } else { reused == 0 }
}

test "a shortcut can check and flip the last bit of the largest board that has them" {
  rules = """
    layer Player Crate
    player Player
    symbol @ = Player
    symbol $ = Crate
    [ > Player | Crate ] -> [ > Player | > Crate ]
    """
  var pair = Pair.new(rules, "{".".repeat(2048 * 64 - 3)}@$.", Budget { warm_up: 0 })
  expect pair.fast.position().size == max_words
  for _ in 0..4 {
    expect pair.step(:right) and pair.fast.position()[max_words - 1] == 1 << 63
    expect not pair.step(:right) and pair.undo()
  }

  expect pair.fast.hits > pair.fast.misses
}

test "the benchmark's games play the same with shortcuts" {
  set_time_limit(120s)
  (name, level) = levels[each(0..levels.size)]
  rules = if name.starts_with("ice") {
    ice
  } else if name.starts_with("vault") {
    vault
  } else if name.starts_with("heist") {
    heist
  } else if name.starts_with("rocks") {
    rocks
  } else {
    sokoban
  }

  var pair = Pair.new(rules, level.utf8_lossy(), Budget { warm_up: 32 }), rng = random.new(1)
  pair.wander(edit rng, 5000, (edit _rng, edit _position) => {})
  expect pair.fast.hits > pair.fast.misses
}

test "shortcuts stay within their budget, and turns from before they were forgotten are undone" {
  var pair = Pair.new(sokoban, "@${".".repeat(200)}", Budget { warm_up: 0, bytes: 2000 })
  while pair.step(:right) {
    expect pair.fast.shortcuts.bytes() + pair.fast.situations.bytes() < 2500
  }

  expect pair.fast.turn_count() == 200
  while pair.undo() {}
}

test "a game that never repeats itself makes fewer and fewer shortcuts" {
  var pair = Pair.new(sokoban, "@{".".repeat(1000)}", Budget { warm_up: 0, trial: 4 })
  while pair.step(:right) {}
  expect pair.fast.shortcuts.count() == 20
}

test "a wall that was taken as given is noticed when a load moves it" {
  var pair = Pair.new(sokoban, "@..#", Budget { warm_up: 0 })
  for _ in 0..3 { expect pair.step(:right) and pair.undo() }
  expect pair.fast.hits > pair.fast.misses
  pair.load([0, 0b1, 0, 0b10])
  expect not pair.step(:right)
}

test "a crate that was taken as given is noticed when a push moves it, and when that's undone" {
  var pair = Pair.new(sokoban, "@.$.", Budget { warm_up: 0 })
  for _ in 0..3 {
    while pair.step(:right) {}
    expect pair.step(:left) and pair.step(:right)
    while pair.undo() {}
  }
}

const gems = """
  layer Player Gem
  player Player
  symbol @ = Player
  symbol g = Gem
  [ > Player | Gem ] -> [ > Player | > Gem ]
  late [ Gem | Gem | Gem ] -> [ | | ]
  """

test "a turn doesn't depend on far-off gems, unless they're already in a row" {
  var pair = Pair.new(gems, "@......g.g", Budget { warm_up: 0 })
  for far_gems in [0b1010, 0b1001, 0b1100, 0b0011, 0b0110] {
    pair.load([0b1, u64(far_gems) << 6])
    expect pair.step(:right)
  }

  expect pair.fast.shortcuts.count() == 1
  pair.load([0b1, 0b1110 << 6])
  expect pair.step(:right) and pair.fast.position() == [0b10, 0]
}

test "rules and goals beyond the 64 that are watched still apply" {
  extra = each("goal no Gem\n", "late [ Gem | | | | | | | | Gem ] -> cancel\n").repeat(70)
  rules = gems.replace("late", "{extra}late") + "\ngoal some Player"
  var pair = Pair.new(rules, "@g.gg\n.....", Budget { warm_up: 0 }), rng = random.new(1)
  pair.wander(edit rng, 500, (edit _rng, edit _position) => {})
}

test "a guard who moves by himself comes to be tracked, and crates don't" {
  (_, level) = levels.first_where(file => file.0 == "vault-large.level") else panic("it's there")
  var pair = Pair.new(vault, level.utf8_lossy(), Budget { warm_up: 32 }), rng = random.new(1)
  pair.wander(edit rng, 2000, (edit _rng, edit _position) => {})
  objects = Definition.parse(vault).names.objects
  tracked = pair.fast.givens.tracked.map(object => objects[object])
  expect tracked.sorted() == ["GuardLeft", "GuardRight", "Player"]
}

fn fault(edit session: Session, position: [u64]) -> BadPosition? {
  session.load(position) catch found { return found }
  none
}

test "a load that only checks what differs refuses the same positions, for the same reasons" {
  (_, level) = levels.first_where(file => file.0 == "vault-large.level") else panic("it's there")
  var pair = Pair.new(vault, level.utf8_lossy(), Budget { warm_up: 0 }), rng = random.new(1)
  var faults = Set<BadPosition?>()
  start = copy pair.fast.position()
  for _ in 0..1000 {
    pair.load(start)
    _ = pair.step(:wait)
    var position = copy start
    for _ in 0..3 { position[rng.below(start.size)] ^= u64(1) << rng.below(64) }
    found = fault(edit pair.fast, position)
    expect found == fault(edit pair.plain, position)
    pair.compare()
    faults.add(found)
  }

  expect faults.size == 3
}

test "a key that has only been taken is still noticed when a load puts it somewhere new" {
  rules = "layer Key\nlayer Player\nplayer Player\nsymbol @ = Player\nsymbol k = Key\n"
  var pair = Pair.new("{rules}late [ Player Key ] -> [ Player ]", "k@.", Budget { warm_up: 0 })
  for input in [Input.left, :right, :right, :left] { expect pair.step(input) }
  pair.load([0b100, 0b010])
  expect pair.step(:right) and pair.fast.position() == [0, 0b100]
}

test "a rule that reads no plane still matches" {
  var pair = Pair.new("{gems}\n[ | ] -> cancel", "@.", Budget { warm_up: 0 })
  expect not pair.step(:right)
}
