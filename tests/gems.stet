// Games in which a player collects gems from far away, for checking how long rules take.
import gridrules { Rules }

const declarations = """
  layer Gem Full
  layer Player
  player Player
  symbol g = Gem
  symbol @ = Player
  symbol F = Full Player

  """

// Each of these is one rule, written both ways round.
pub const in_sight = [
  "[ Gem | ... | Player ] -> [ | ... | Player ]",
  "[ Player | ... | Gem ] -> [ Player | ... | ]",
]

pub const anywhere = [
  "[ Gem ] [ Player ] -> [ ] [ Player Full ]",
  "[ Player ] [ Gem ] -> [ Player Full ] [ ]",
]

pub fn rules(lines: Str) -> Rules { Rules.parse(declarations + lines) }

// Draws a square level, which may be turned half way round.
pub fn square(side: Int, is_turned: Bool, symbol_at: fn(Int, Int) -> u8) -> Text {
  var cells = List<u8>()
  for y in 0..side {
    if y > 0 { cells.push('\n') }
    for x in 0..side { cells.push(symbol_at(x, y)) }
  }

  if is_turned { cells.reverse() }
  cells.utf8_lossy()
}

pub fn full(x: Int, y: Int) -> u8 {
  if x + y == 0 { '@' } else { 'g' }
}

pub fn striped(x: Int, y: Int) -> u8 {
  if x + y == 0 { '@' } else if y % 10 == 1 { 'g' } else { '.' }
}

// What's left of `full` by `in_sight`, and of `striped` by `anywhere`.
pub fn out_of_sight(x: Int, y: Int) -> u8 {
  if x + y == 0 { '@' } else if x * y == 0 { '.' } else { 'g' }
}

pub fn cleared(x: Int, y: Int) -> u8 {
  if x + y == 0 { 'F' } else { '.' }
}
