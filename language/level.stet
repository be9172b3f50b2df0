// Turns a drawing of a level into a plane for each object, and back.
import ../engine/grid { Grid, has_bit, max_level_words }
import ../engine/layout { Layout, layout_price, plane_count }
import ../engine/memory { Memory, TooLarge, added, char_bytes, grown, list, str_bytes, word_bytes }
import ../engine/position { has_object, is_legal, put }
import ./definition { Definition, TextError, unknown_symbol }
import ./lines { Lines }
import ./names { can_share_cell }

pub data Level { grid: Grid, words: List<u64> }

type LevelRow { line: Int, symbols: Str }

const level_row_bytes = word_bytes + str_bytes

pub spec fn Level.is_for(self, definition: Definition) -> Bool {
  are_planes(@words, definition, @grid) and every layout: Layout {
    if layout.is_for(definition, @grid) { is_legal(layout, @words) }
  }
}

// Whether the words are a plane for each object, of a level that isn't too large.
pub spec fn are_planes(words: [u64], definition: Definition, grid: Grid) -> Bool {
  words.size == definition.names.objects.size * grid.plane_size()
    and plane_count(definition.names) * grid.plane_size() <= max_level_words
}

pub fn Level.parse(definition: Definition, drawing: Str, edit memory: Memory) -> Level
    fails TextError | TooLarge {
  proved require definition.is_valid()
  claim if succeeds { result.is_for(definition) }
  claim if fails TextError { line, .. } { 1 <= line <= max(drawing.lines().size, 1) }

  rows = read_rows(definition, drawing, edit memory)
  grid = grid_for(rows[0].symbols.char_count(), rows.size, plane_count(definition.names))
    else fail TooLarge {}

  memory.borrow(layout_price(definition.names) + grown(grid.width, char_bytes))
  memory.keep(list(definition.names.objects.size * grid.plane_size(), word_bytes))
  layout = Layout.new(definition, grid)
  var words = List.filled(layout.object_count * layout.plane_size, u64(0))
  for y, row in rows {
    invariant is_legal(layout, words) and is_empty_from(layout, words, y * grid.width)

    for x, symbol in row.symbols.char_list() {
      objects = definition.symbols.get(symbol)
        else fail TextError { line: row.line, message: "{symbol} isn't a declared symbol" }
      fill_cell(layout, edit words, objects, grid.cell(x, y))
    }
  }

  memory.give_back()
  Level { grid, words }
}

fn fill_cell(layout: Layout, edit words: [u64], objects: [Size], cell: Size) {
  proved require is_legal(layout, words) and is_empty_from(layout, words, cell)
  proved require cell < layout.cell_count and can_share_cell(objects, layout.layer_of)
  claim is_legal(layout, words) and is_empty_from(layout, words, cell + 1)

  for object in objects {
    invariant every other in 0..layout.object_count {
      not has_object(layout, words, other, cell) or any listed in objects { listed == other }
    }

    put(layout, edit words, object, cell)
  }
}

spec fn is_empty_from(layout: Layout, words: [u64], first: Int) -> Bool {
  every object in 0..layout.object_count {
    every cell in first..layout.cell_count { not has_object(layout, words, object, cell) }
  }
}

fn grid_for(width: Size, height: Size, planes: Int) -> Grid? {
  claim if result is some(grid) {
    grid.width == width and grid.height == height and planes * grid.plane_size() <= max_level_words
  }

  if not 0 < i128(width) * height <= 64 * max_level_words { return none }
  grid = Grid { width, height }
  if i128(planes) * grid.plane_size() <= max_level_words { grid } else { none }
}

// Returns one or more rows of equal width. Blank lines and indentation are left out.
fn read_rows(definition: Definition, drawing: Str, edit memory: Memory) -> List<LevelRow>
    fails TextError | TooLarge {
  claim if succeeds { result.size > 0 and are_rows(result, drawing.lines().size) }
  claim if fails TextError { line, .. } { 1 <= line <= max(drawing.lines().size, 1) }

  var rows = List<LevelRow>(), lines = Lines.new(drawing), first_width = 0
  spec count = lines.count
  while lines.next() is some(line) {
    decreases count - lines.number

    if not is_row(definition, line) { continue }
    row = LevelRow { line: lines.number, symbols: line.trim() }
    width = row.symbols.char_count()
    if rows.is_empty() { first_width = width }
    if width != first_width {
      message = "this row's width is {width}, but the first's is {first_width}"
      fail TextError { line: row.line, message }
    }

    memory.borrow(added(1, level_row_bytes))
    rows.push(row)
  }

  if rows.is_empty() {
    fail TextError { line: 1, message: "a level needs at least one cell" }
  }

  rows
}

// A character that looks blank, such as a full-width space, may be a symbol.
fn is_row(definition: Definition, line: Str) -> Bool {
  not line.is_blank() or line.chars.any(symbol => definition.symbols.has(symbol))
}

// Returns the line of a level's last row, or 1 if it has none.
pub fn last_row(definition: Definition, drawing: Str) -> Int {
  claim 1 <= result <= max(drawing.lines().size, 1)

  var lines = Lines.new(drawing), last = 1
  spec count = lines.count
  while lines.next() is some(line) {
    decreases count - lines.number

    if is_row(definition, line) { last = lines.number }
  }

  last
}

spec fn are_rows(rows: [LevelRow], line_count: Int) -> Bool {
  every row in rows {
    row.symbols.char_count() == rows[0].symbols.char_count() and 1 <= row.line <= line_count
  }
}

// Returns the objects in a cell, in ascending order.
pub fn objects_at(definition: Definition, grid: Grid, words: [u64], x: Int, y: Int) -> List<Size> {
  proved require are_planes(words, definition, grid) and grid.has(x, y)
  claim every object in result { object < definition.names.objects.size }

  var objects = List<Size>()
  for object in 0..definition.names.objects.size {
    if has_bit(words, grid.address(object, x, y)) { objects.push(object) }
  }

  objects
}

pub fn draw(definition: Definition, grid: Grid, words: [u64]) -> Text {
  proved require are_planes(words, definition, grid)

  var symbols = Map<List<Size>, Char>(), drawing = ""
  for symbol, objects in definition.symbols {
    if not symbols.has(objects) { symbols[objects] = symbol }
  }

  for y in 0..grid.height {
    if y > 0 { drawing.push('\n') }
    for x in 0..grid.width {
      drawing.push_char(symbols.get(objects_at(definition, grid, words, x, y)) else unknown_symbol)
    }
  }

  drawing
}
