import system { FakeStdout }

const readme: Str = embed "../README.md"
const source: Str = embed "example.stet"

test "README.md shows this program, and what it prints" {
  var stdout = FakeStdout.new()
  code = with Console = edit stdout { main() }
  as_added = source.replace_first("import gridrules", "import games/gridrules")
  expect readme.contains("```stet\n{as_added}```")
  expect code == 0 and readme.contains("```text\n{stdout.out.utf8_lossy()}```")
}
