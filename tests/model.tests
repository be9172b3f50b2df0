// A slow, plain version of a turn, a cell at a time. It's written from README.md, and shares no
// code or types with the package.

pub table Way | dx: Int | dy: Int {
  up          | 0       | -1
  down        | 0       | 1
  left        | -1      | 0
  right       | 1       | 0
}

pub type Mark = plain | still | moving | fixed(Way) | forward | backward | to_left | to_right

// Each layer has objects 0, 1 and 2. A name lists one of them, or the two that form its group.
pub data Name { layer: Int, objects: List<Int> }
pub data Term { name: Name, mark: Mark }
pub data Cell { terms: List<Term>, without: List<Name> }

// If its rows have no `after`, a rule cancels the turn, unless it `asks` for another pass. `gap`
// says which cell is one.
pub data Row { before: List<Cell>, after: List<Cell>?, gap: Int? = none }
pub data Rule { ways: List<Way>, rows: List<Row>, asks: Bool = false }
pub data Block { is_late: Bool, rules: List<Rule> }
pub type Goal = all_on(Name, Name) | some_on(Name, Name) | no(Name)
pub data Puzzle { players: List<Name>, blocks: List<Block>, goals: List<Goal> }

pub data Piece { object: Int, intention: Way? = none }

// A square has room for one piece on each of two layers.
pub type Square = [Piece?; 2]
pub data World { width: Int, height: Int, squares: List<Square> }

pub type Stop = canceled | unsettled(Bool)  // The Bool says whether a position came up twice.

fn World.index(self, from: Int, way: Way, steps: Int) -> Int? {
  x = from % @width + way.dx * steps
  y = from / @width + way.dy * steps
  if 0 <= x < @width and 0 <= y < @height { y * @width + x } else { none }
}

fn holds(square: Square, name: Name) -> Bool {
  square[name.layer] is some(piece) and name.objects.has(piece.object)
}

fn pointed(mark: Mark, way: Way) -> Way? {
  step = match mark {
    :plain | :still | :moving => return none
    :fixed(other) => return other
    :forward => (way.dx, way.dy)
    :backward => (-way.dx, -way.dy)
    :to_left => (way.dy, -way.dx)
    :to_right => (-way.dy, way.dx)
  }

  Way.all.first_where(other => (other.dx, other.dy) == step)
}

fn fits(square: Square, cell: Cell, way: Way) -> Bool {
  for term in cell.terms {
    if not holds(square, term.name) { return false }
    intention = square[term.name.layer]?.intention
    agrees = match term.mark {
      :plain => true
      :moving => intention is not none
      else => intention == pointed(term.mark, way)
    }

    if not agrees { return false }
  }

  not cell.without.any(name => holds(square, name))
}

fn rewritten(square: Square, before: Cell, after: Cell, way: Way) -> Square {
  var next = square
  for term in before.terms { next[term.name.layer] = none }
  for term in after.terms {
    layer = term.name.layer
    var piece = Piece { object: term.name.objects[0], intention: pointed(term.mark, way) }
    if before.terms.first_where(left => left.name.layer == layer) is some(left)
        and square[layer] is some(found) {
      if left.name == term.name { piece.object = found.object }
      if term.mark == :moving or (term.mark == :plain and left.mark == :plain) {
        piece.intention = found.intention
      }
    }

    next[layer] = piece
  }

  next
}

pub fn Row.is_condition(self) -> Bool {
  after = @after else return true
  for n, cell in @before {
    if n != @gap and Set.of(cell.terms) != Set.of(after[n].terms) { return false }
  }

  true
}

// The squares of one place where a row is found, and what each would become.
type Place = Map<Int, Square>

// Looks for the row's cells `from..to` in touching squares, of which the first is so many steps on.
fn World.touching(self, row: Row, from: Int, to: Int, way: Way, first: Int, steps: Int) -> Place? {
  var place = Place()
  for n in from..to {
    at = try @index(first, way, steps + n - from)
    (square, cell) = (@squares[at], row.before[n])
    if not fits(square, cell, way) { return none }
    place[at] = row.after.map(after => rewritten(square, cell, after[n], way)) else square
  }

  place
}

fn World.place(self, row: Row, way: Way, first: Int) -> Place? {
  gap = row.gap else return @touching(row, 0, row.before.size, way, first, 0)
  var place = try @touching(row, 0, gap, way, first, 0)
  loop {
    if @touching(row, gap + 1, row.before.size, way, first, place.size) is some(rest) {
      for at, square in rest { place[at] = square }
      return place
    }

    at = try @index(first, way, place.size)
    if not fits(@squares[at], row.before[gap], way) { return none }
    place[at] = @squares[at]
  }
}

// Returns a row's places, in the reading order of their first squares.
fn World.places(self, row: Row, way: Way) -> List<Place> {
  var places = List<Place>()
  for first in 0..@squares.size {
    if @place(row, way, first) is some(place) { places.push(place) }
  }

  places
}

fn overlap(place: Place, other: Place) -> Bool { place.any((at, _) => other.has(at)) }

// Adds a match to those that a try has taken, unless it's to be skipped.
fn World.offer(self, edit taken: Place, places: [read Place]) {
  if places.any(place => overlap(place, taken)) { return }
  if places.all(place => place.all((at, square) => square == @squares[at])) { return }
  for place in places {
    for at, square in place { taken[at] = square }
  }
}

// What's kept through a turn. `rounds` has those in which each block has changed something.
type Tally { rounds: List<Int>, is_asked: Bool = false, has_looped: Bool = false }

// Tries one rule in one direction, and returns whether it changed anything.
fn World.apply(edit self, rule: Rule, way: Way, edit tally: Tally) -> Bool {
  if rule.rows.any(row => row.is_condition() and @places(row, way).is_empty()) { return false }
  if rule.asks {
    tally.is_asked = true
    return false
  }

  if rule.rows[0].after is none { fail Stop.canceled }
  var taken = Place()
  match rule.rows.filter(row => not row.is_condition()).map(row => @places(row, way))[..] {
    [] => {}
    [places] => for place in places { @offer(edit taken, [place]) }
    [places, others] => for place in places {
      for other in others {
        if overlap(place, taken) { break }
        if not overlap(place, other) { @offer(edit taken, [place, other]) }
      }
    }
    else => panic("too many rows change")
  }

  for at, square in taken { @squares[at] = square }
  not taken.is_empty()
}

fn World.settle(edit self, block: Block, number: Int, edit tally: Tally, max_rounds: Int) {
  var seen = List<List<Square>>(), has_repeated = tally.has_looped
  while tally.rounds[number] <= max_rounds {
    var has_changed = false
    for rule in block.rules {
      for way in rule.ways {
        if @apply(rule, way, edit tally) { has_changed = true }
      }
    }

    if not has_changed { return }
    tally.rounds[number] += 1
    if seen.has(@squares) { has_repeated = true }
    seen.push(@squares)
  }

  fail Stop.unsettled(has_repeated)
}

// Follows the line ahead of a piece, which moves if that ends in an empty square.
fn World.can_move(self, layer: Int, from: Int) -> Bool {
  var place = from
  for _ in 0..=@squares.size {
    piece = @squares[place][layer] else return true
    way = piece.intention else return false
    place = @index(place, way, 1) else return false
    for rival in Way.all[..Int(way)] {
      if @index(place, rival, -1) is some(other) and @squares[other][layer]?.intention == rival {
        return false
      }
    }
  }

  false
}

fn World.moved(self) -> World {
  var next = World { ..self, squares: List.filled(@squares.size, [none, none]) }
  for place, square in @squares {
    for layer, slot in square {
      piece = slot else continue
      var to = place
      if piece.intention is some(way) and @can_move(layer, place) {
        to = @index(place, way, 1) else panic("can_move checks the edge")
      }

      if next.squares[to][layer] is not none { panic("two pieces in one square") }
      next.squares[to][layer] = Piece { object: piece.object }
    }
  }

  next
}

pub fn World.after_turn(
  self,
  puzzle: Puzzle,
  input: Way?,
  max_rounds: Int,
  max_passes: Int?,
) -> World fails Stop {
  var tally = Tally { rounds: List.filled(puzzle.blocks.size, 0) }
  var world = copy self, seen = List<World>()
  further = max_passes else min(max_rounds, 1_000_000_000 / @squares.size)
  for pass in 0..=further {
    tally.is_asked = false
    next = world.after_pass(puzzle, if pass == 0 { input } else { none }, edit tally, max_rounds)
    if not tally.is_asked or next == world { return next }
    if seen.has(next) { tally.has_looped = true }
    seen.push(next)
    world = next
  }

  fail Stop.unsettled(tally.has_looped)
}

fn World.after_pass(
  self,
  puzzle: Puzzle,
  input: Way?,
  edit tally: Tally,
  max_rounds: Int,
) -> World {
  var world = copy self
  for edit square in world.squares {
    for name in puzzle.players {
      if holds(square, name) and edit square[name.layer] is some(piece) { piece.intention = input }
    }
  }

  for number, block in puzzle.blocks {
    if not block.is_late { world.settle(block, number, edit tally, max_rounds) }
  }

  world = world.moved()
  for number, block in puzzle.blocks {
    if block.is_late { world.settle(block, number, edit tally, max_rounds) }
  }

  world
}

pub fn World.is_won(self, puzzle: Puzzle) -> Bool {
  not puzzle.goals.is_empty() and puzzle.goals.all(goal => match goal {
    :all_on(a, b) => @squares.all(square => not holds(square, a) or holds(square, b))
    :some_on(a, b) => @squares.any(square => holds(square, a) and holds(square, b))
    :no(a) => not @squares.any(square => holds(square, a))
  })
}
