// Makes up games and levels for the model, and writes them out in the package's notation.
import random { Rng }
import ./model { Block, Cell, Goal, Mark, Name, Piece, Puzzle, Row, Rule, Square, Term, Way, World }

fn any_name(edit rng: Rng, layer: Int) -> Name {
  Name { layer, objects: if rng.chance(0.4) { [0, 1] } else { [rng.below(3)] } }
}

fn any_mark(edit rng: Rng, is_late: Bool) -> Mark {
  if is_late or rng.chance(0.4) { return :plain }
  marks: List<Mark> = [:forward, :forward, :backward, :to_left, :to_right, :still, :moving]
  if rng.chance(0.15) { :fixed(Way.all[rng.below(4)]) } else { marks[rng.below(marks.size)] }
}

// Returns a cell of a rule's left side, and one that could be its right side.
fn any_cells(edit rng: Rng, is_late: Bool) -> (Cell, Cell) {
  var before = Cell { terms: [], without: [] }, after = Cell { terms: [], without: [] }
  for layer in 0..2 {
    left = Term { name: any_name(edit rng, layer), mark: any_mark(edit rng, is_late) }
    is_matched = rng.chance(0.4)
    if is_matched { before.terms.push(left) }
    if rng.chance(0.15) { before.without.push(any_name(edit rng, layer)) }
    if not rng.chance(if is_matched { 0.85 } else { 0.15 }) { continue }
    is_kept = is_matched and rng.chance(0.7)
    var right = if is_kept {
      left
    } else {
      Term { ..left, name: Name { layer, objects: [rng.below(3)] } }
    }

    if rng.chance(0.6) { right.mark = any_mark(edit rng, is_late) }
    if right.mark == :moving and not (is_matched and left.mark == :moving) { right.mark = :plain }
    after.terms.push(right)
  }

  (before, after)
}

fn any_rule(edit rng: Rng, is_late: Bool) -> Rule {
  cancels = rng.chance(0.08)
  cells =
    List.filled_by(if cancels { 4 } else { 1 + rng.below(3) }, _ => any_cells(edit rng, is_late))
  Rule { ways: any_ways(edit rng), rows: [row_of(cells, cancels)] }
}

fn any_ways(edit rng: Rng) -> List<Way> {
  ways = Way.all.filter(_ => rng.chance(0.4))
  if ways.is_empty() { copy Way.all } else { ways }
}

fn row_of(cells: [(Cell, Cell)], cancels: Bool) -> Row {
  Row {
    before: cells.map(pair => pair.0),
    after: if cancels { none } else { cells.map(pair => pair.1) },
  }
}

// Returns a row that's a condition, or one that isn't.
fn any_row(edit rng: Rng, is_late: Bool, cancels: Bool, is_condition: Bool) -> Row {
  loop {
    var cells = List.filled_by([1, 1, 2, 2, 2, 3][rng.below(6)], _ => any_cells(edit rng, is_late))
    if is_condition {
      for edit pair in cells { pair.1.terms = pair.0.terms.reversed() }
    }

    gap = if cells.size > 1 and rng.chance(0.7) {
      some(1 + rng.below(cells.size - 1))
    } else {
      none
    }

    if gap is some(at) { cells.insert(at, (any_gap(edit rng, is_late), blank())) }
    row = Row { ..row_of(cells, cancels), gap }
    if row.is_condition() == is_condition { return row }
  }
}

fn blank() -> Cell { Cell { terms: [], without: [] } }

fn any_gap(edit rng: Rng, is_late: Bool) -> Cell {
  layer = rng.below(2)
  match rng.below(3) {
    0 => blank()
    1 => Cell { terms: [], without: [any_name(edit rng, layer)] }
    else => any_cells(edit rng, is_late).0
  }
}

fn any_distant_rule(edit rng: Rng, is_late: Bool) -> Rule {
  cancels = rng.chance(0.08)
  changing = if cancels { 0 } else { 1 + rng.below(2) }
  conditions = Int(cancels) + [0, 0, 1, 2][rng.below(4)]
  var rows =
    List.filled_by(changing + conditions, n => any_row(edit rng, is_late, cancels, n >= changing))
  rng.shuffle(edit rows)
  Rule { ways: any_ways(edit rng), rows }
}

// A game in which most rules act at a distance.
pub fn any_distant_puzzle(edit rng: Rng) -> Puzzle {
  var puzzle = any_puzzle(edit rng)
  for edit block in puzzle.blocks {
    for edit rule in block.rules {
      if rng.chance(0.7) { rule = any_distant_rule(edit rng, block.is_late) }
    }
  }

  puzzle
}

// A game in which some things move by themselves, and rules anywhere ask for another pass.
pub fn any_restless_puzzle(edit rng: Rng) -> Puzzle {
  var puzzle = if rng.chance(0.3) { any_distant_puzzle(edit rng) } else { any_puzzle(edit rng) }
  puzzle.blocks.truncate(rng.below(5))
  for _ in 0..rng.below(3) {
    put_anywhere(edit rng, edit puzzle, any_drift(edit rng), false)
  }

  for _ in 0..1 + rng.below(2) {
    is_late = rng.chance(0.5)
    rows = List.filled_by([1, 1, 1, 2][rng.below(4)], _ => any_row(edit rng, is_late, true, true))
    put_anywhere(
      edit rng,
      edit puzzle,
      Rule { ways: any_ways(edit rng), rows, asks: true },
      is_late,
    )
  }

  puzzle
}

// A rule that sets something moving, perhaps only where it's on something else.
fn any_drift(edit rng: Rng) -> Rule {
  layer = rng.below(2)
  name = any_name(edit rng, layer)
  var floor = List<Term>()
  if rng.chance(0.3) {
    floor.push(Term { name: any_name(edit rng, 1 - layer), mark: :plain })
  }

  before = Cell { terms: floor + [Term { name, mark: :still }], without: [] }
  after = Cell { terms: floor + [Term { name, mark: :forward }], without: [] }
  Rule { ways: [Way.all[rng.below(4)]], rows: [row_of([(before, after)], false)] }
}

// Adds a rule by itself, or joins it to others.
fn put_anywhere(edit rng: Rng, edit puzzle: Puzzle, take rule: Rule, is_late: Bool) {
  at = rng.below(puzzle.blocks.size + 1)
  if edit puzzle.blocks.get(at) is some(block) and block.is_late == is_late and rng.chance(0.5) {
    block.rules.insert(rng.below(block.rules.size + 1), rule)
  } else {
    puzzle.blocks.insert(at, Block { is_late, rules: [rule] })
  }
}

// The kinds of game that a test can ask for.
pub type Style = simple | distant | restless

pub fn any_puzzle_in(edit rng: Rng, style: Style) -> Puzzle {
  match style {
    :simple => any_puzzle(edit rng)
    :distant => any_distant_puzzle(edit rng)
    :restless => any_restless_puzzle(edit rng)
  }
}

fn any_goal(edit rng: Rng) -> Goal {
  layer = rng.below(2)
  (first, second) = (any_name(edit rng, layer), any_name(edit rng, 1 - layer))
  match rng.below(3) {
    0 => :all_on(first, second)
    1 => :some_on(first, second)
    else => :no(first)
  }
}

pub fn any_puzzle(edit rng: Rng) -> Puzzle {
  Puzzle {
    players: List.filled_by(1 + rng.below(2), layer => any_name(edit rng, layer)),
    blocks: List.filled_by(rng.below(5), _ => {
      is_late = rng.chance(0.25)
      Block { is_late, rules: List.filled_by(1 + rng.below(2), _ => any_rule(edit rng, is_late)) }
    }),
    goals: List.filled_by(rng.below(3), _ => any_goal(edit rng)),
  }
}

// A game with one rule of up to 70 cells. It only names the two at its ends, so its matches often
// overlap, by any number of cells, and it marks which of them won.
pub fn any_long_rule(edit rng: Rng) -> Puzzle {
  gap = List.filled(rng.below(if rng.chance(0.7) { 8 } else { 69 }), Cell {
    terms: [],
    without: [],
  })

  row = Row {
    before: [cell_with([0, 1])] + gap + [cell_with([0, 1])],
    after: [cell_with([2])] + gap + [cell_with([2])],
  }

  rule = Rule { ways: [Way.all[rng.below(4)]], rows: [row] }
  Puzzle { players: [], blocks: [Block { is_late: false, rules: [rule] }], goals: [] }
}

fn cell_with(objects: [Int]) -> Cell {
  Cell { terms: [Term { name: Name { layer: 0, objects }, mark: :plain }], without: [] }
}

// A game with one rule, of one or two changing rows that match so often that their places overlap
// in every way. Only some of those would change, since what's written may be there already.
pub fn any_crowded_rule(edit rng: Rng) -> Puzzle {
  rows = List.filled_by(1 + Int(rng.chance(0.8)), _ => {
    size = 1 + rng.below(4)
    var before = List.filled_by(size, _ => {
      if rng.chance(0.3) { blank() } else { cell_with(any_name(edit rng, 0).objects) }
    })

    var after = copy before
    gap = if size > 2 { some(1 + rng.below(size - 2)) } else { none }
    if gap is some(at) { (before[at], after[at]) = (any_gap(edit rng, true), blank()) }
    edit changed = after[[0, size - 1][rng.below(2)]]
    if rng.chance(0.3) { changed = cell_with([rng.below(3)]) }
    changed.terms.push(Term { name: Name { layer: 1, objects: [rng.below(2)] }, mark: :plain })
    Row { before, after, gap }
  })

  rule = Rule { ways: [Way.all[rng.below(4)]], rows }
  Puzzle { players: [], blocks: [Block { is_late: false, rules: [rule] }], goals: [] }
}

// A crowded level with few lines, which may run either way.
pub fn any_strip(edit rng: Rng) -> World {
  (short, long) = (1 + rng.below(3), 3 + rng.below(if rng.chance(0.8) { 12 } else { 80 }))
  squares = List<Square>.filled_by(short * long, _ => {
    [Piece { object: [0, 0, 0, 1, 1, 2][rng.below(6)] }, Piece { object: rng.below(2) }]
  })

  (width, height) = if rng.chance(0.5) { (short, long) } else { (long, short) }
  World { width, height, squares }
}

// A level of about so many squares, most of which have the same pieces. A row that begins with
// those has so many lines of sight that the engine sweeps the board, and doesn't follow each.
pub fn any_crowd(edit rng: Rng, size: Int) -> World {
  short = [1, 2, 3, 5, 8, 17, 31, 63, 64, 65][rng.below(10)]
  (width, height) = if rng.chance(0.5) { (short, size / short) } else { (size / short, short) }
  var squares = List<Square>.filled(width * height, [none, none])
  for layer in 0..2 {
    (usual, variety) = (rng.below(3 - layer), [0.005, 0.05, 0.4][rng.below(3)])
    for edit square in squares {
      square[layer] = Piece { object: if rng.chance(variety) { rng.below(3) } else { usual } }
    }
  }

  World { width, height, squares }
}

// Levels are both sparse and crowded, and their rows both shorter and longer than a word.
pub fn any_world(edit rng: Rng) -> World {
  width = if rng.chance(0.25) { 62 + rng.below(6) } else { 1 + rng.below(16) }
  height = 1 + rng.below(200 / width + 1)
  density = [0.02, 0.3, 0.6, 0.9][rng.below(4)]
  var squares = List<Square>.filled(width * height, [none, none])
  for edit square in squares {
    for edit slot in square {
      if rng.chance(density) { slot = Piece { object: rng.below(3) } }
    }
  }

  World { width, height, squares }
}

// A few pieces that are close together, anywhere on a board that's large enough for the engine to
// skip over its words in blocks.
pub fn any_scene(edit rng: Rng) -> World {
  (width, height) = (40 + rng.below(30), 36)
  (left, top) = (rng.below(width - 2), rng.below(height - 2))
  var squares = List<Square>.filled(width * height, [none, none])
  for _ in 0..8 {
    place = (top + rng.below(3)) * width + left + rng.below(3)
    squares[place][rng.below(2)] = Piece { object: rng.below(3) }
  }

  World { width, height, squares }
}

// Removes the players from all but one square, so that a turn starts in one word and has to spread.
pub fn keep_one_player(edit rng: Rng, puzzle: Puzzle, edit world: World) {
  for name in puzzle.players {
    for edit square in world.squares {
      if square[name.layer] is some(piece) and name.objects.has(piece.object) {
        square[name.layer] = none
      }
    }
  }

  name = puzzle.players[0]
  world.squares[rng.below(world.squares.size)][name.layer] = Piece { object: name.objects[0] }
}

// Puts a world in the bottom right corner of an empty one, where it has a plane's last words.
pub fn in_last_corner(world: World, width: Int, height: Int) -> World {
  var squares = List<Square>.filled(width * height, [none, none])
  for place, square in world.squares {
    x = width - world.width + place % world.width
    y = height - world.height + place / world.width
    if x >= 0 and y >= 0 { squares[y * width + x] = square }
  }

  World { width, height, squares }
}

fn name_text(name: Name) -> Text {
  letter = ["A", "B"][name.layer]
  if name.objects.size == 1 { "{letter}{name.objects[0]}" } else { "Group{letter}" }
}

fn mark_text(mark: Mark) -> Str {
  match mark {
    :plain => ""
    :still => "still"
    :moving => "moving"
    :fixed(way) => way.name
    :forward => ">"
    :backward => "<"
    :to_left => "^"
    :to_right => "v"
  }
}

fn row_text(cells: [Cell], gap: Int?) -> Text {
  var texts = cells.map(cell => {
    terms = cell.terms.map(term => "{mark_text(term.mark)} {name_text(term.name)}")
    (terms + cell.without.map(name => "no {name_text(name)}")).join(" ")
  })

  if gap is some(at) { texts[at] = "... {texts[at]}" }
  "[ {texts.join(" | ")} ]"
}

fn rule_text(rule: Rule) -> Text {
  ways = rule.ways.map(way => way.name).join(" ")
  left = rule.rows.map(row => row_text(row.before, row.gap)).join(" ")
  right = rule.rows.filter_map(row => row.after.map(cells => row_text(cells, row.gap))).join(" ")
  "{ways} {left} -> {if rule.asks { "again" } else if right.is_empty() { "cancel" } else { right }}\n"
}

// A square's symbol is a hex digit, with two bits for each layer.
fn symbol(square: Square) -> Text {
  digits = square[..].map(slot => slot.map(piece => piece.object + 1) else 0)
  (digits[0] * 4 + digits[1]).hex(1)
}

// Objects that no rule names, which move the others to higher planes and layers.
pub data Padding {
  // These are on one layer, before the first that's used.
  before: Int = 0,
  // These come between the first two objects of each layer that's used.
  within: Int = 0,
  // These come between the two layers that are used, and each has a layer of its own.
  between: Int = 0,
}

// The engine has masks in which planes that are 64 apart share a bit, as do layers 16 apart.
pub fn any_wide_padding(edit rng: Rng) -> Padding {
  near_64 = 59 + rng.below(8)
  match rng.below(4) {
    0 => Padding { between: near_64 }
    1 => Padding { before: near_64 }
    2 => Padding { within: near_64 }
    else => Padding { before: rng.below(70), within: rng.below(70), between: rng.below(70) }
  }
}

fn spares(prefix: Str, count: Int) -> Text { List.filled_by(count, n => "{prefix}{n}").join(" ") }

pub fn puzzle_text(puzzle: Puzzle, padding: Padding = Padding {}) -> Text {
  var text = if padding.before > 0 { "layer {spares("Before", padding.before)}\n" } else { "" }
  text.add("layer A0 {spares("WithA", padding.within)} A1 A2\ngroup GroupA = A0 A1\n")
  for n in 0..padding.between { text.add("layer Between{n}\n") }
  text.add("layer B0 {spares("WithB", padding.within)} B1 B2\ngroup GroupB = B0 B1\n")
  for digit in 0..16 {
    text.add("symbol {digit.hex(1)} = {["", "A0", "A1", "A2"][digit / 4]} ")
    text.add("{["", "B0", "B1", "B2"][digit % 4]}\n")
  }

  for name in puzzle.players { text.add("player {name_text(name)}\n") }
  for block in puzzle.blocks {
    for n, rule in block.rules {
      if n > 0 { text.add("+ ") }
      if block.is_late { text.add("late ") }
      text.add(rule_text(rule))
    }
  }

  for goal in puzzle.goals {
    text.add(match goal {
      :all_on(a, b) => "goal all {name_text(a)} on {name_text(b)}\n"
      :some_on(a, b) => "goal some {name_text(a)} on {name_text(b)}\n"
      :no(a) => "goal no {name_text(a)}\n"
    })
  }

  text
}

pub fn world_text(world: World) -> Text {
  rows = world.squares.chunks(world.width).map(row => row.map(symbol).join(""))
  rows.join("\n").replace("0", ".")
}
