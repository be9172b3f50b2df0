// Finds the least limit at which each of many shapes of game is accepted, and measures the built
// package there. A call may never take more than its limit, whether it accepts or refuses, and it
// has to need at least a quarter of a limit that it only just meets.
import gridrules { Game, Rules, TextError }
import io
import tasks
import ../tests/texts { group_of, numbered }
import ./support/checks { check }
import ./support/meter { allocated, in_new_process, own_numbers, peak_of, skip_if_unable }

// Below this, a measurement is mostly of the allocator's own pages.
const least_measurable = 4_000_000

// Each shape has very much of one thing. Lists double at a power of two, so it's tried with a count
// that just fills them, and with one that just makes them grow.
const counts = [1 << 16, (1 << 16) + 1]

fn level_of(width: Int, height: Int, symbol: Str = ".") -> Text {
  "{symbol.repeat(width)}\n".repeat(height)
}

const two = "layer A B\nsymbol a = A\n"

// Crates move along belts, and then the turn is canceled.
const belts = """
  layer Down Left Right
  layer Crate
  symbol v = Down Crate
  symbol < = Left Crate
  symbol > = Right Crate
  [ Down Crate ] -> [ Down down Crate ]
  [ Left Crate ] -> [ Left left Crate ]
  [ Right Crate ] -> [ Right right Crate ]
  late [ Crate ] -> cancel
  """

fn layers(n: Int) -> Text { numbered("layer A#\n", n) }
fn names(n: Int) -> Text { numbered("A# ", n) }
fn long_name(n: Int) -> Text { "A".repeat(100 * n) }

type Shape =
  | objects
  | layers
  | groups
  | large_groups
  | repeated_members
  | players
  | goals
  | symbols
  | large_symbols
  | empty_rules
  | small_rules
  | joined_rules
  | group_rules
  | idle_rules
  | empty_cells
  | full_cells
  | moving_cells
  | still_cells
  | plain_cells
  | full_cell
  | written_layers
  | kept_layers
  | absences
  | group_absences
  | groups_in_a_cell
  | placed_cells
  | replaced_cells
  | watched_rules
  | directions
  | long_object
  | long_group
  | long_mentions
  | long_rule
  | long_replacement
  | long_goal
  | long_all_goal
  | long_mistake
  | long_symbol
  | long_clash
  | many_words
  | blank_lines
  | wide_level
  | tall_level
  | spaced_level
  | bare_level
  | planes
  | layer_planes
  | masks
  | goal_masks
  | group_goals
  | endless_turn
  | zigzags
  | empty_rows
  | kept_rows
  | group_rows
  | gap_rows
  | switch_rules
  | pair_rules
  | gap_rules
  | idle_distant_rules
  | long_gap_row
  | row_masks
  | gap_masks
  | pairing_turn
  | sweeping_turn
  | asking_rules
  | many_passes

// Returns the rules and the level. No turn is stored for undo, since the limit leaves that out.
fn texts(shape: Shape, n: Int) -> (Text, Text) {
  pair = level_of(2, 1)
  match shape {
    :objects => ("layer {names(n)}", pair)
    :layers => (layers(n), pair)
    :groups => (two + numbered("group G# = A B\n", n), pair)
    :large_groups => (group_of(n / 16) + numbered("group H# = G\n", 500), pair)
    :repeated_members => (two + "group G = {"A ".repeat(8 * n)}", pair)
    :players => (group_of(1000) + "player G\n".repeat(n / 32) + "player A0\n".repeat(n), pair)
    :goals => (two + "goal some A\n".repeat(n), pair)
    :symbols => (two + List.filled_by(n, at => "symbol {symbol_at(at)} = A\n").join(""), pair)
    :large_symbols => (
      layers(1025)
        + List.filled_by(1000, at => "symbol {symbol_at(at)} = {names(1025)}\n").join(""),
      pair,
    )
    :empty_rules => ("[]->[]\n".repeat(n), pair)
    :small_rules => (two + "[ > A | B ] -> [ A | > B ]\n".repeat(n / 4), level_of(2, 2))
    :joined_rules => (two + "[ A ] -> cancel\n" + "+ [ A ] -> cancel\n".repeat(n - 1), pair)
    :group_rules => (group_of(n / 64) + "[ G ] -> [ ]\n".repeat(1000), pair)
    :idle_rules => (group_of(n / 64) + "[ still G ] -> [ G ]\n".repeat(1000), pair)
    :empty_cells => ("[{"|".repeat(4 * n - 1)}] -> cancel", level_of(4 * n, 1))
    :full_cells => (two + "right [{"> A|".repeat(n - 1)}A] -> cancel", level_of(n, 1))
    :moving_cells => (two + "right [{"moving A|".repeat(n - 1)}A] -> cancel", level_of(n, 1))
    :still_cells => (two + "right [{"still A|".repeat(n - 1)}A] -> cancel", level_of(n, 1))
    :plain_cells => (two + "right [{"A|".repeat(n - 1)}A] -> cancel", level_of(n, 1))
    :full_cell => (layers(n) + "[ {numbered("still A# ", n)}] -> cancel", pair)
    :written_layers => (layers(n) + "[ A0 ] -> [ {names(n)}]", pair)
    :kept_layers => (layers(n) + "[ {names(n)}] -> [ {numbered("> A# ", n)}]", pair)
    :absences => (two + "[ A {"no B ".repeat(n)}] -> [ B ]", pair)
    :group_absences => (group_of(n / 256) + "[ A0 {"no G ".repeat(1024)}] -> cancel", pair)
    :groups_in_a_cell => (group_of(1000) + "[ {"G ".repeat(n / 16)}] -> cancel", pair)
    :placed_cells =>
      (group_of(n / 64) + "left [ A1{"|".repeat(256)}] -> [ {"|A0".repeat(256)}]", level_of(257, 1))
    :replaced_cells =>
      (group_of(n / 64) + "[ A1{"|".repeat(256)}] -> [ A1{"|A0".repeat(256)}]", level_of(257, 1))
    :watched_rules => (group_of(n / 16) + "[ G | G ] -> cancel\n".repeat(16), level_of(2, 2))
    :directions => (two + "{"up vertical ".repeat(4 * n)}[ A ] -> cancel", pair)
    :long_object => ("layer {long_name(n)}", pair)
    :long_group => (two + "group {long_name(n)} = A", pair)
    :long_mentions =>
      ("layer {long_name(n / 8)}\n" + "player {long_name(n / 8)}\n".repeat(20), pair)
    :long_rule => ("layer {long_name(n)}\n[ {long_name(n)} ] -> [ > {long_name(n)} ]", pair)
    :long_replacement => (
      two + "group {long_name(n)} = A B\n[ {long_name(n)} | no {long_name(n)} ] -> [ A | B ]",
      pair,
    )
    :long_goal => ("layer {long_name(n)}\ngoal no {long_name(n)}", pair)
    :long_all_goal => ("layer {long_name(n)}\ngoal all {long_name(n)} on {long_name(n)}", pair)
    :long_mistake => (long_name(2 * n), pair)
    :long_symbol => ("symbol {long_name(2 * n)} =", pair)
    :long_clash =>
      ("layer {long_name(n)} {long_name(n)}B\ngoal no {long_name(n)} on {long_name(n)}B", pair)
    :many_words => ("a ".repeat(8 * n), pair)
    :blank_lines => ("layer {names(n)}" + "\n".repeat(100 * n), pair)
    :wide_level => (two, level_of(64 * n, 1))
    :tall_level => (two, level_of(1, 4 * n))
    :spaced_level => (two, level_of(1000, 1000).replace("\n", "\n".repeat(5000)))
    :bare_level => ("", level_of(n / 32, 2000))
    :planes => ("layer {names(n / 512)}", level_of(1000, 1000))
    :layer_planes => (layers(n / 2048), level_of(1000, 1000))
    :masks => (two + "[ A | B ] -> [ B | B ]\n".repeat(n / 1024), level_of(1000, 1000))
    :goal_masks => (two + "goal some A\n".repeat(n / 512), level_of(1000, 1000))
    :group_goals => (group_of(n / 16) + "goal all G on G\n".repeat(64), pair)
    :zigzags => (belts, ">vv<\nv<>v\n".repeat(8 * n) + "....")
    :empty_rows => ("{"[]".repeat(n)} -> cancel", pair)
    :kept_rows => (two + "{"[A]".repeat(n)}[B] -> {"[A]".repeat(n)}[]", pair)
    :group_rows => (group_of(n / 64) + "{"[ G ]".repeat(256)} -> cancel", pair)
    :gap_rows => (two + "{"[ A | ... no B | A ]".repeat(n / 4)} -> cancel", pair)
    :switch_rules => (two + numbered("layer C#\n[ A ] [ C# ] -> [ A ] [ ]\n", n / 4), pair)
    :pair_rules => (two + "[ A ] [ B ] -> [ ] [ ]\n".repeat(n / 8), pair)
    :gap_rules => (two + "[ A | ... | B ] -> [ | ... | ]\n".repeat(n / 8), pair)
    :idle_distant_rules => (two + "[][|...|]->[][|...|]\n".repeat(n), pair)
    :long_gap_row => (
      two
        + "right [{"A|".repeat(n / 2)}...{"|A".repeat(n / 2)}] -> [{"|".repeat(n / 2)}...{"|".repeat(n / 2)}]",
      level_of(n, 1),
    )
    :row_masks => (two + "{"[ A | B ]".repeat(n / 1024)} -> cancel", level_of(1000, 1000))
    :gap_masks =>
      (two + "[ A | ... | B ] [ B ] -> [ | ... | ] [ ]\n".repeat(n / 4096), level_of(1000, 1000))
    :pairing_turn => (
      two + "up [ A | ... | A ] [ A | ... | A ] -> [ | ... | ] [ | ... | ]\nlate [ ] -> cancel",
      "a{".".repeat(n / 16)}\n".repeat(2000),
    )
    :sweeping_turn => (
      two + "up [ A | ... | A ] [ A | ... | A ] -> [ | ... | ] [ | ... | ]\nlate [ ] -> cancel",
      level_of(n / 16, 20, "a") + level_of(n / 16, 2000),
    )
    :asking_rules => (two + "[ A | B ] -> again\n".repeat(n / 4), level_of(2, 2))
    :many_passes => {
      // Each pass touches every plane, and its last four rules take a round each.
      chain = List.filled_by(59, at => "[ A{at} ] -> [ A{at + 1} ]\n").join("")
      slow = List.filled_by(4, at => "[ A{62 - at} ] -> [ A{63 - at} ]\n").join("+ ")
      walker = "layer B\nsymbol b = B\n[ still B ] -> [ down B ]\n[ ] -> again\n"
      (
        group_of(64) + "symbol a = A0\n{walker}[ A63 ] -> [ A0 ]\n{chain}{slow}",
        level_of(n / 64, 1, "b") + level_of(n / 64, 1024, "a"),
      )
    }
    :endless_turn => {
      cycle = List.filled_by(63, at => "+ up [ A{at} ] -> [ > A{at + 1} ]\n").join("")
      (
        group_of(64) + "symbol a = A0\nup [ A63 ] -> [ v A0 ]\n{cycle}+ up [ A63 ] -> [ < A62 ]\n",
        level_of(n / 64, 1024, "a"),
      )
    }
  }
}

fn symbol_at(index: Int) -> Char {
  Char.of(u32(0x10000 + index)) else panic("it's past the gap")
}

type Call = parse | start

// One shape's texts, and its rules if the call to measure is Game.new.
type Trial { text: Text, level: Text, rules: Rules? }

// The texts come from files, since making them would leave free memory for the call to hide in.
fn Trial.read(folder: Path, call: Call) -> Trial? {
  (text, level) = (io.read_text("{folder}/rules"), io.read_text("{folder}/level"))
  if call == :parse { return Trial { text, level, rules: none } }
  rules = Rules.parse(text) catch _ { return none }
  Trial { text, level, rules }
}

// Makes the call, and returns whether it came within the limit, as one that finds a mistake does.
// `while_held` runs while a game is still in memory.
fn Trial.fits(self, limit: Size, while_held: fn()) -> Bool {
  {
    if @rules is some(rules) {
      var game = Game.new(rules, @level, 16, limit)
      while_held()
      check(game.step(:wait) is not :changed | :won, "no turn is stored")
    } else {
      _ = Rules.parse(@text, limit)
    }
  } catch TextError(error) {
    return not error.message.contains("{limit} bytes")
  }

  true
}

// Returns a limit that's refused, and one that's accepted and is at most 1% more.
fn Trial.threshold(self) -> (Int, Int) {
  var refused = 0, accepted = 1 << 30
  while accepted - refused > max(accepted / 100, 1) {
    limit = if refused == 0 { accepted / 2 } else { (refused + accepted) / 2 }
    if @fits(limit, () => {}) { accepted = limit } else { refused = limit }
  }

  (refused, accepted)
}

// Returns the highest that memory went, and what was allocated when Game.new returned.
fn measure(folder: Path, call: Call, limit: Int) -> (Int, Int) {
  [peak, held] = in_new_process([Int(call), limit], folder)
      .words()
      .filter_map(word => word.to_int())[..]
    else panic("it prints two numbers")
  (peak, held)
}

fn print_measurement(trial: Trial, limit: Size) {
  before = allocated()
  var after = before
  peak = peak_of(() => {
    _ = trial.fits(limit, () => { after = allocated() })
  })

  Console.print("{peak} {after - before}")
}

fn examine(shape: Shape, count: Int, folder: Path) {
  (text, level) = texts(shape, count)
  io.save("{folder}/rules", text, durable: false)
  io.save("{folder}/level", level, durable: false)
  for call in Call.all {
    trial = Trial.read(folder, call) else continue
    (refused, accepted) = trial.threshold()
    for limit in [refused / 16, refused / 2, refused, accepted] {
      (peak, held) = measure(folder, call, limit)
      report = "{shape} {count} {call}: took {peak} and held {held} of {limit}"
      check(max(peak, held) <= max(limit, least_measurable), "a call keeps to its limit: {report}")
      if limit != accepted { continue }
      check(limit <= 4 * max(max(peak, held), least_measurable), "it needs a quarter: {report}")
      Console.print(report)
    }
  }
}

fn main() {
  if skip_if_unable() { return }
  match own_numbers()[..] {
    [call, limit] => {
      print_measurement(Trial.read(".", Call.all[call]) else panic("it was read before"), limit)
    }
    [shape] => io.with_temp_folder(folder => {
      for count in counts { examine(Shape.all[shape], count, folder) }
    })
    else => {
      reports = tasks.map(Shape.all, 4, shape => in_new_process([Int(shape)]))
      Console.print(reports.join("").trim())
    }
  }
}
