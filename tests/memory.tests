// What a caller sees of the limit on memory. The scripts in test/ measure the memory itself.
import gridrules { Rules, TextError }
import ./helpers { declarations }
import ./texts { group_of }

fn message_for(limit: Int) -> Text {
  "the game would need more memory than the limit of {limit} bytes"
}

// Returns the line at which some rules are too large, or none if they fit.
fn too_large_at(lines: [Str], limit: Size) -> Int? {
  _ = Rules.parse(lines.join("\n"), limit) catch error {
    expect error.message == message_for(limit)
    return error.line
  }

  none
}

test "rules are refused at the first line that doesn't fit" {
  statement = each("player G", "goal no G", "[ G ] -> [ ]", "+ [ G | G ] -> cancel")
  text = group_of(50) + "[ A0 ] -> [ A1 ]\n" + "\n// a note\n{statement}\n".repeat(200)
  lines = text.lines()
  var latest = 0
  for limit in 40_000..100_000 by 6000 {
    line = too_large_at(lines, limit) else panic("200 copies of G take more")
    expect line > latest and lines[line - 1] == statement
    expect too_large_at(lines[..line - 1], limit) is none
    expect too_large_at(lines[..line], limit) == line
    latest = line
  }
}

test "with no memory to use, even an empty text is refused, at line 1" {
  text = each("", "\n\n", declarations)
  expect Rules.parse(text, 0) fails TextError { line: 1, .. }
}

test "a mistake is reported if it comes before the limit is reached" {
  text = group_of(50) + "player Nobody\n" + "player G\n".repeat(1000)
  expect Rules.parse(text, 100_000) fails TextError { line: 3, .. }
}
