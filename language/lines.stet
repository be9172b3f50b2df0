// Goes through a text's lines, as `Str.lines` finds them, without making a list of them all.

pub type Lines {
  rest: Str,
  // That of the latest line, counted from 1.
  pub readonly number: Size = 0,
  pub readonly count: ProofOnly<Int>,
}
  claim @number + @rest.line_list().size == @count <= 1 << 56

pub fn Lines.new(text: Str) -> Lines {
  claim result.count == text.lines().size and result.number == 0

  Lines { rest: text.trim_prefix("\u{feff}"), count: proof_only(text.lines().size) }
}

// A line keeps any carriage return at its end.
pub fn Lines.next(edit self) -> Str? {
  claim @count == old @count and @number == old @number + Int(result is not none)

  if @rest.is_empty() { return none }
  (line, rest) = @rest.cut('\n')
  @rest = rest else ""
  @number += 1
  line
}
