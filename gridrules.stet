// Compiles picture-like rewrite rules for turn-based puzzle games into bitboard operations.
// README.md describes the notation, and the order in which things happen.

pub module

// No text, input or position may make a call panic or loop forever. This limits neither its time
// nor its memory.
must only panic explicitly
must terminate

import ./engine/grid { Grid, bit }
import ./engine/history { differences, stores_its_differences }
import ./engine/memory { Memory, TooLarge, default_limit }
import ./engine/position as positions
import ./engine/program { Program }
import ./engine/session { Session, session_price }
import ./engine/turn
import ./language/definition { Definition, too_large }
import ./language/level { Level }

pub type TextError = definition.TextError

// A game's objects, rules and goal, which can be played on any number of levels.
pub type Rules { definition: Definition }
  claim @definition.is_valid()

// The memory that Rules.parse and Game.new may each take, which is 2 GB.
pub const default_max_bytes = default_limit

// Reads a game. It fails at the line where it would need more than `max_bytes` of memory.
pub fn Rules.parse(text: Str, max_bytes: Size = default_max_bytes) -> Rules fails TextError {
  claim never panics
  claim terminates
  claim if fails TextError { line, .. } { 1 <= line <= max(text.lines().size, 1) }

  Rules { definition: Definition.parse(text, max_bytes) }
}

// One of :up, :down, :left, :right and :wait.
pub type Input = turn.Input

// After :changed or :won, there's a turn to undo. After :unchanged, :canceled, :endless or
// :out_of_rounds, the board is as it was.
pub type Outcome = turn.Outcome

// One of :wrong_size, :off_board and :shared_cell.
pub type BadPosition = positions.BadPosition

pub const default_max_rounds = 100_000

// A pass goes over the whole board, so by default a larger level gets fewer.
const cells_for_passes = 1_000_000_000

// One level that's being played.
pub type Game { session: Session, definition: Definition, grid: Grid }
  claim @session.layout().is_for(@definition, @grid)
  claim level.are_planes(@position(), @definition, @grid)
  claim @is_legal(@position())

// Starts a level, which is drawn with the rules' symbols, a row on each line. In one turn, each
// rule may change the board in up to `max_rounds` rounds, and up to `max_passes` passes may follow
// the first. By default that's the smaller of `max_rounds` and a billion divided by the number of
// cells. It fails at the last row if the game and the room for its turns would need more than
// `max_bytes` of memory.
pub fn Game.new(
  rules: Rules,
  drawing: Str,
  max_rounds: Size = default_max_rounds,
  max_bytes: Size = default_max_bytes,
  max_passes: Size? = none,
) -> Game fails TextError {
  claim never panics
  claim if fails TextError { line, .. } { 1 <= line <= max(drawing.lines().size, 1) }
  claim if succeeds { result.undo_depth() == 0 }

  // Unless the caller says otherwise, a turn's further passes go over at most a billion cells.
  claim if succeeds and max_passes is none {
    result.max_passes() * result.width() * result.height() <= 1_000_000_000
  }

  claim if succeeds {
    result.max_passes()
      == (max_passes else min(max_rounds, 1_000_000_000 / (result.width() * result.height())))
  }

  var memory = Memory.new(max_bytes)
  {
    Level { grid, words } = Level.parse(rules.definition, drawing, edit memory)
    passes = max_passes else min(max_rounds, cells_for_passes / grid.cell_count())
    program = Program.compile(rules.definition, grid, max_rounds, passes, edit memory)
    memory.keep(session_price(program) + rules.definition.bytes)
    Game { session: Session.new(program, words), definition: rules.definition, grid }
  } catch TooLarge(_) {
    fail too_large(level.last_row(rules.definition, drawing), max_bytes)
  }
}

// Plays one turn.
pub fn Game.step(edit self, input: Input) -> Outcome {
  claim if result is :changed | :won { @follows(old self) } else { @has_same_history(old self) }
  claim (result is :changed | :won) == (@position() != (old self).position())
  claim @undo_depth() == (old self).undo_depth() + Int(result is :changed | :won)
  claim @undo_words() == (old self).undo_words() + differences((old self).position(), @position())

  outcome = @session.step(input)
  proof if outcome is :changed | :won {
    turns = @session.history().turns
    stores_its_differences((old self).position(), turns[turns.size - 1], @position())
  }

  outcome
}

// Returns whether the board meets the goal.
pub fn Game.is_won(self) -> Bool { @session.is_won() }

// Takes back the last turn that changed the board. Returns false if there's none.
pub fn Game.undo(edit self) -> Bool {
  claim never panics
  claim result == ((old self).undo_depth() > 0)
  claim @undo_depth() == (old self).undo_depth() - Int(result)
  claim if result { (old self).follows(self) } else { @has_same_history(old self) }
  claim every earlier: Game {
    if (old self).follows(earlier) { result and @has_same_history(earlier) }
  }

  @session.undo()
}

// Returns how many turns can be undone.
pub fn Game.undo_depth(self) -> Int { @session.turn_count() }

// Returns how many of the board's words are stored for undo, over all of those turns.
pub fn Game.undo_words(self) -> Int { @session.change_count() }

// Returns the board as a plane for each object, in the order that they're declared. A plane takes
// ceil(width * height / 64) words, and the cell at (x, y) is its bit `y * width + x`. Two boards of
// a level are the same exactly when their positions are equal, so a position can be a key in a Map.
pub fn Game.position(self) -> [u64] { @session.position() }

// Returns one object's part of the position, or none if the rules declare no such object.
pub fn Game.plane(self, object: Str) -> [u64]? {
  index = try @definition.names.objects.find_where(name => name == object)
  @position().chunk(index, @grid.plane_size())
}

// Replaces the board with a position, and forgets the turns that could be undone. If the position
// is refused, nothing changes.
pub fn Game.load(edit self, position: [u64]) fails BadPosition {
  claim never panics
  claim succeeds == @is_legal(position)
  claim if succeeds {
    @position() == position and @undo_depth() == 0 and @undo_words() == 0
  }

  claim if fails { identical(self, old self) }

  @session.load(position)
}

pub fn Game.width(self) -> Int { @grid.width }
pub fn Game.height(self) -> Int { @grid.height }

// Returns the names of a cell's objects, in the order of their layers. (0, 0) is the top left.
pub fn Game.objects_at(self, x: Int, y: Int) -> List<Text> {
  require 0 <= x < @width(), 0 <= y < @height()

  level.objects_at(@definition, @grid, @position(), x, y)
    .map(object => @definition.names.objects[object])
}

// Draws each cell as the first symbol that stands for exactly its objects, or else as "?".
pub fn Game.draw(self) -> Text { level.draw(@definition, @grid, @position()) }

// The most passes that can follow the first, in one turn.
pub spec fn Game.max_passes(self) -> Int { @session.max_passes() }

// Whether two games have the same position, and the same turns to undo.
pub spec fn Game.has_same_history(self, other: Game) -> Bool {
  @session.history() == other.session.history()
}

// Whether this is an earlier game with one more turn on record, which stores just the words that it
// changed.
pub spec fn Game.follows(self, earlier: Game) -> Bool {
  @session.history().follows(earlier.session.history())
}

// Whether a position is the size of this level's, has no two objects of one layer in the same cell,
// and has nothing beyond the last cell.
pub spec fn Game.is_legal(self, position: [u64]) -> Bool {
  positions.is_legal(@session.layout(), position)
}

// Whether an object, numbered as it's declared, is in a cell. It reads `position` as a caller
// would.
pub spec fn Game.has_at(self, object: Int, x: Int, y: Int) -> Bool {
  cell = y * @width() + x
  word = object * (@width() * @height()).ceil_div(64) + cell / 64
  @position().get(word) is some(bits) and bit(bits, cell % 64)
}

// Whether two objects were declared on the same `layer` line.
pub spec fn Game.are_on_one_layer(self, object: Int, other: Int) -> Bool {
  any layer in @definition.names.layers {
    layer.first <= object < layer.end and layer.first <= other < layer.end
  }
}

// Whatever has been played, undone or loaded, two objects of one layer never share a cell.
pub proof fn layers_never_overlap(game: Game, object: Int, other: Int, x: Int, y: Int) {
  require object != other and game.are_on_one_layer(object, other)
  require 0 <= x < game.width() and 0 <= y < game.height()
  claim not (game.has_at(object, x, y) and game.has_at(other, x, y))

  layout = game.session.layout()
  cell = y * game.width() + x
  prove 0 <= cell < layout.cell_count
  prove layout.plane_size == (game.width() * game.height()).ceil_div(64)
  prove positions.cells(layout, game.position(), object, cell / 64)
      & positions.cells(layout, game.position(), other, cell / 64)
    == 0
}
