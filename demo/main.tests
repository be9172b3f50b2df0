import system { FakeDisk, FakeEnv, FakeLog, FakeStdout }

const vault: Str = embed "../bench/vault.rules"

test "the demo solves its level" {
  var stdout = FakeStdout.new()
  code = with Console = edit stdout, Log = FakeLog.new() { main() }
  printed = stdout.out.utf8_lossy()
  expect code == 0 and printed.contains("The shortest solution has 25 moves.")
  expect printed.contains("#...@*.*#")
}

fn solution(level: Str) -> List<Input>? {
  solver.solve(Game.new(Rules.parse(sample_rules), level)).solution
}

test "the solver finds a shortest solution, or that there's none" {
  expect solution("@$~~~o") is some([:right]) and solution("@*") is some([])
  expect solution("@x$o") is none
}

// Returns the exit code, and what was printed. A level's rows are separated by slashes.
fn run_on(rules: Str, level: Str) -> (u8, Text) {
  var stdout = FakeStdout.new(), disk = FakeDisk.new()
  disk.files["rules"] = copy rules.bytes
  disk.files["level"] = level.replace("/", "\n").into_bytes()
  code = with Console = edit stdout,
      Log = FakeLog.new(),
      Fs, Disk, FileInfo = edit disk,
      Env = FakeEnv { arguments: ["rules", "level"] } {
    main()
  }

  (code, stdout.out.utf8_lossy())
}

test "the demo finds a solution that begins by waiting" {
  (code, printed) = run_on(vault, each("$>G./o$@_/>>_.", "__.$/o$@_/.>G$"))
  expect code == 0 and printed.contains("The shortest solution has 2 moves.")
  expect printed.lines().has("start  wait   left")
}

test "one position is counted in the singular" {
  expect run_on(sample_rules, "@#o") == (1, "Looked at 1 position.\n")
}
