import ./lines { Lines }

test "the lines and their numbers are those of Str.lines, after any byte order mark" {
  piece = ["", "a", "\n", "\r\n", "\r", "\u{feff}"]
  text = List.filled_by(4, _ => piece[each(0..6)]).join("")
  var lines = Lines.new(text)
  for index, expected in text.lines() {
    line = lines.next() else panic("a line is missing")
    expect line.trim() == expected.trim() and lines.number == index + 1
  }

  expect lines.next() is none
}
