// Turns a drawing of a level into a plane for each object, and back.
import ../engine/grid { Grid, has_bit, set_bit }
import ./definition { Definition, TextError, unknown_symbol }

pub data Level { grid: Grid, words: List<u64> }

type Row { line: Int, symbols: List<Char> }

pub fn Level.parse(definition: Definition, drawing: Str) -> Level fails TextError {
  claim if succeeds {
    result.words.size == definition.names.objects.size * result.grid.plane_size()
  }

  rows = read_rows(drawing)
  grid = Grid { width: rows[0].symbols.size, height: rows.size }
  var words = List.filled(definition.names.objects.size * grid.plane_size(), u64(0))
  for y, row in rows {
    for x, symbol in row.symbols {
      objects = definition.symbols.get(symbol)
        else fail TextError { line: row.line, message: "{symbol} isn't a declared symbol" }
      for object in objects { set_bit(edit words, grid.address(object, x, y)) }
    }
  }

  Level { grid, words }
}

// Returns one or more rows of equal width. Blank lines and indentation are left out.
fn read_rows(drawing: Str) -> List<Row> fails TextError {
  var rows = List<Row>()
  for index, line in drawing.lines() {
    if line.is_blank() { continue }
    row = Row { line: index + 1, symbols: line.trim().char_list() }
    if rows.first() is some(first) and first.symbols.size != row.symbols.size {
      message = "this row's width is {row.symbols.size}, but the first's is {first.symbols.size}"
      fail TextError { line: row.line, message }
    }

    rows.push(row)
  }

  if rows.is_empty() {
    fail TextError { line: 1, message: "a level needs at least one cell" }
  }

  rows
}

// Returns the objects in a cell, in ascending order.
pub fn objects_at(definition: Definition, grid: Grid, words: [u64], x: Int, y: Int) -> List<Size> {
  var objects = List<Size>()
  for object in 0..definition.names.objects.size {
    if has_bit(words, grid.address(object, x, y)) { objects.push(object) }
  }

  objects
}

pub fn draw(definition: Definition, grid: Grid, words: [u64]) -> Text {
  var symbols = Map<List<Size>, Char>(), drawing = ""
  for symbol, objects in definition.symbols {
    if not symbols.has(objects) { symbols[objects] = symbol }
  }

  for y in 0..grid.height {
    if y > 0 { drawing.push('\n') }
    for x in 0..grid.width {
      drawing.push_char(symbols.get(objects_at(definition, grid, words, x, y)) else unknown_symbol)
    }
  }

  drawing
}
