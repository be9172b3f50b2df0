import random { Rng }
import system { FakeDisk, FakeEnv, FakeLog, FakeStdout }
import ../tests/helpers { bare }

const vault: Str = embed "../bench/vault.rules"

test "the demo solves its level" {
  var stdout = FakeStdout.new()
  code = with Console = edit stdout, Log = FakeLog.new() { main() }
  printed = stdout.out.utf8_lossy()
  expect code == 0 and printed.contains("The shortest solution has 25 moves.")
  expect printed.contains("#...@*.*#")
}

fn solution(level: Str) -> List<Input>? {
  solver.solve(Game.new(Rules.parse(sample_rules), level)).solution
}

test "the solver finds a shortest solution, or that there's none" {
  expect solution("@$~~~o") is some([:right]) and solution("@*") is some([])
  expect solution("@x$o") is none
}

// Returns the exit code, and what was printed. A level's rows are separated by slashes.
fn run_on(rules: Str, level: Str) -> (u8, Text) {
  var stdout = FakeStdout.new(), disk = FakeDisk.new()
  disk.files["rules"] = copy rules.bytes
  disk.files["level"] = level.replace("/", "\n").into_bytes()
  code = with Console = edit stdout,
      Log = FakeLog.new(),
      Fs, Disk, FileInfo = edit disk,
      Env = FakeEnv { arguments: ["rules", "level"] } {
    main()
  }

  (code, stdout.out.utf8_lossy())
}

test "the demo finds a solution that begins by waiting" {
  (code, printed) = run_on(vault, each("$>G./o$@_/>>_.", "__.$/o$@_/.>G$"))
  expect code == 0 and printed.contains("The shortest solution has 2 moves.")
  expect printed.lines().has("start  wait   left")
}

test "one position is counted in the singular" {
  expect run_on(sample_rules, "@#o") == (1, "Looked at 1 position.\n")
}

test "a level that's already won takes no moves" {
  printed = "Looked at 1 position.\nThe shortest solution has 0 moves.\n\nstart\n@*\n"
  expect run_on(sample_rules, "@*") == (0, printed)
}

test "one argument gets the usage" {
  var stdout = FakeStdout.new(), log = FakeLog.new()
  code = with Console = edit stdout, Log = edit log, Env = FakeEnv { arguments: ["rules"] } {
    main()
  }

  expect code == 2 and stdout.out.is_empty()
  expect log.lines == ["usage: demo [RULES_FILE LEVEL_FILE]"]
}

// A level of some symbols, with at least one player.
fn any_level(edit rng: Rng, symbols: Str, width: Int, height: Int) -> Text {
  var cells = List.filled_by(width * height, _ => symbols[rng.below(symbols.size)])
  cells[rng.below(cells.size)] = '@'
  cells.chunks(width).map(row => row.utf8_lossy()).join("\n")
}

const preferred: List<Input> = [:up, :down, :left, :right, :wait]

// Tries every list of so many inputs that each change the board, in the order that they're
// preferred.
fn first_win(edit game: Game, length: Size) -> List<Input>? {
  if length == 0 {
    return if game.is_won() { some([]) } else { none }
  }

  for input in preferred {
    if game.step(input) is not :changed | :won { continue }
    found = first_win(edit game, length - 1)
    expect game.undo()
    if found is some(rest) { return [input] + rest }
  }

  none
}

fn can_win(game: Game) -> Bool {
  var waiting: List<Game> = [game], seen = Set<List<u64>>()
  while waiting.pop() is some(reached) {
    if reached.is_won() { return true }
    if seen.has(reached.position()) { continue }
    seen.add(copy reached.position())
    for input in preferred {
      var next = copy reached
      _ = next.step(input)
      waiting.push(next)
    }
  }

  false
}

// Waiting matters in many levels of this game, since crates only fall while a player is still.
const shy = """
  layer Target
  layer Player Crate Wall
  player Player
  symbol @ = Player
  symbol $ = Crate
  symbol o = Target
  symbol # = Wall
  [ > Player | Crate ] -> [ > Player | > Crate ]
  [ still Player ] [ Crate ] -> [ still Player ] [ down Crate ]
  goal some Crate on Target
  """

test "the solver finds the first of the shortest lists of inputs that win, if any does" {
  set_time_limit(120s)
  var rng = random.new(1), unsolvable = 0, with_a_wait = 0
  for (text, symbols) in [(vault, "..$$o<>____G"), (shy, "....$o#"), (sample_rules, "...$$o~x")] {
    rules = Rules.parse(text)
    for _ in 0..300 {
      var game = Game.new(rules, any_level(edit rng, symbols, 3, 3))
      found = solver.solve(game).solution
      expect (found is not none) == can_win(game)
      unsolvable += Int(found is none)
      inputs = found else continue
      for length in 0..inputs.size { expect first_win(edit game, length) is none }
      expect first_win(edit game, inputs.size) == inputs
      with_a_wait += Int(inputs.has(:wait))
    }
  }

  expect unsolvable > 100 and with_a_wait > 20
}

test "a player ends a crate's slide" {
  expect bare.after(sample_rules, "@$&o", :right) == "changed .@%+" and solution("@$&o") is none
  expect bare.after(sample_rules, "@$~~&o", :right) == "changed .@~~%+"
  expect bare.after(sample_rules, "@$~&#o", :right) == "changed .@%&#o"
}
