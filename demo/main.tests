import system { FakeLog, FakeStdout }

test "the demo solves its level" {
  var stdout = FakeStdout.new()
  code = with Console = edit stdout, Log = FakeLog.new() { main() }
  printed = stdout.out.utf8_lossy()
  expect code == 0 and printed.contains("The shortest solution has 25 moves.")
  expect printed.contains("#...@*.*#")
}

fn solution(level: Str) -> List<Input>? {
  solver.solve(Game.new(Rules.parse(sample_rules), level)).solution
}

test "the solver finds a shortest solution, or that there's none" {
  expect solution("@$~~~o") is some([:right]) and solution("@*") is some([])
  expect solution("@x$o") is none
}
