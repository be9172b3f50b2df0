// Reads one rule, such as `[ > Player | Crate ] -> [ > Player | > Crate ]`.
import ../engine/grid { Direction }
import ../engine/memory {
  Memory, Price, added, entry_bytes, grown, list, list_bytes, str_bytes, u8_bytes, word_bytes,
}
import ./names { Kind, Layer, Names, can_be_in_name, check_layers_differ, kind_bytes, mistake }

pub type Quarters = Int where 0 <= it < 4

pub type Intention =
  | unstated
  | still
  | moving
  | toward(Direction)
  // So many quarter turns clockwise from the direction that the rule is being tried in.
  | relative(Quarters)

pub data Term { kind: Kind, intention: Intention }

pub const term_bytes = kind_bytes + word_bytes

// The terms in `present` are all on different layers.
pub data Cell { present: List<Term> = [], absent: List<Kind> = [] }

pub const cell_bytes = 2 * list_bytes

// One pair of brackets on the left, and its partner on the right. Unless the rule rewrites, `after`
// is empty. If there's a `gap`, it's the index of the cell that says what the gap asks for.
pub data Row { before: List<Cell>, gap: Size?, after: List<Cell> = [], is_condition: Bool = true }
  where before.size > 0, if gap is some(at) { 0 < at < before.size - 1 } else { true }

// An optional Int takes two words.
const row_bytes = 2 * list_bytes + 3 * word_bytes

// Returns the fewest cells that it can be found in.
pub fn Row.least_size(self) -> Size { @before.size - Int(@gap is not none) }

// What a rule does when its left side is found.
pub type Response = rewrite | cancel | again

pub data Rule { is_late: Bool, response: Response, directions: List<Direction>, rows: List<Row> }

pub const rule_bytes = 2 * list_bytes + word_bytes

pub spec fn Cell.is_on(self, layers: [Layer]) -> Bool {
  (every term in @present { term.kind.is_on(layers) })
    and every kind in @absent { kind.is_on(layers) }
}

pub spec fn Cell.is_at_rest(self) -> Bool {
  every term in @present { term.intention == :unstated }
}

pub spec fn are_on(cells: [Cell], layers: [Layer]) -> Bool {
  every cell in cells { cell.is_on(layers) }
}

// Whether all that a row names is declared, and its two sides are equally long if it changes.
pub spec fn Row.is_on(self, layers: [Layer]) -> Bool {
  are_on(@before, layers)
    and are_on(@after, layers)
    and (@is_condition or @after.size == @before.size)
}

pub spec fn Rule.is_on(self, layers: [Layer]) -> Bool {
  every row in @rows { row.is_on(layers) }
}

// A cell may name very many layers, so this saves searching it for each.
pub fn Cell.terms_by_layer(self) -> Map<Size, read Term> {
  claim every layer, term in result { layer == term.kind.layer and @present.has(term) }

  var terms = Map<Size, read Term>()
  for term in @present { terms[term.kind.layer] = term }
  terms
}

pub fn Cell.pay_for_copy(self, edit memory: Memory) {
  memory.borrow(list(@present.size, term_bytes) + list(@absent.size, kind_bytes))
  for term in @present { memory.borrow(term.kind.price()) }
  for kind in @absent { memory.borrow(kind.price()) }
}

// The price of `terms_by_layer` for any one of some cells.
pub fn terms_price(cells: [Cell]) -> Price {
  var most: Size = 0
  for cell in cells { most = max(most, cell.present.size) }
  grown(most, entry_bytes + 2 * word_bytes)
}

pub fn Rule.parse(names: Names, line: Str, edit memory: Memory) -> Rule {
  claim if succeeds { result.is_on(names.layers) }

  (left, right) = line.cut_text("->")
  response = response_named(right?.trim() else "")
  check_no_again(if response == :again { left } else { line })
  after = (right else fail mistake("a rule needs -> between its two sides")).trim()
  bracket = left.find_or_end('[')
  prefix_count = left[..bracket].words().count()

  // Each of those words can stand for two directions.
  memory.borrow(grown(prefix_count, str_bytes) + grown(prefix_count, 2 * u8_bytes))
  memory.keep(grown(Direction.all.size, u8_bytes))
  prefixes = left[..bracket].words().list()
  is_late = prefixes.first() == "late"
  directions = parse_directions(prefixes[Int(is_late)..])
  var rows = parse_left_side(names, left[bracket..], is_late, edit memory)
  if response == :rewrite {
    add_right_side(names, after, is_late, edit rows, edit memory)
  }

  Rule { is_late, response, directions, rows }
}

table response_named(right_side: Str) -> Response {
  "cancel" => :cancel
  "again"  => :again
  else     => :rewrite
}

// Refuses the word `again`, even if it touches a bracket. It may be part of a name.
pub fn check_no_again(text: Str) {
  var start: Size = 0
  for end in 0..=text.size {
    if end < text.size and can_be_in_name(text[end]) { continue }
    if text.bytes[start..end] == "again".bytes {
      fail mistake("again has to be the whole right side of a rule, as in: [ Name ] -> again")
    }

    if end < text.size { start = end + 1 }
  }
}

fn parse_left_side(names: Names, side: Str, is_late: Bool, edit memory: Memory) -> List<Row> {
  claim if succeeds {
    every row in result { row.is_on(names.layers) }
  }

  count = count_rows(side)
  memory.keep(list(count, row_bytes))
  var rows = List<Row>(), rest = side
  rows.reserve_exact(count)
  for _ in 0..count {
    inside = take_row(edit rest)
    before = parse_cells(names, inside, is_late, edit memory)
    gap = find_gap(inside)
    if gap is some(at) and not 0 < at < before.size - 1 {
      fail mistake("a gap needs a cell on each side of it, as in: [ Name | ... | Name ]")
    }

    rows.push(Row { before, gap })
  }

  rows
}

fn add_right_side(names: Names, side: Str, is_late: Bool, edit rows: [Row], edit memory: Memory) {
  proved require every row in rows { row.is_on(names.layers) }
  claim if succeeds {
    every row in rows { row.is_on(names.layers) }
  }

  if count_rows(side) != rows.size {
    fail mistake("the two sides need the same number of rows. To keep a row, write it on both")
  }

  var rest = side
  for edit row in rows {
    inside = take_row(edit rest)
    row.after = parse_cells(names, inside, is_late, edit memory)
    check_same_gap(row, find_gap(inside))
    memory.borrow(terms_price(row.before))
    check_rewrite(row.before, row.after)
    row.is_condition = are_alike(row)
  }

  if rows.count(row => not row.is_condition) > 2 {
    fail mistake("at most two rows can change. Write the others the same on both sides")
  }
}

// Returns the directions in their fixed order, however they're written.
fn parse_directions(words: [Str]) -> List<Direction> {
  var chosen = List<Direction>()
  for word in words {
    match word {
      "vertical" => chosen.extend([Direction.up, Direction.down])
      "horizontal" => chosen.extend([Direction.left, Direction.right])
      else => chosen.push(Direction.from_name(word) else fail mistake("{word} isn't a direction"))
    }
  }

  Direction.all.filter(direction => words.is_empty() or chosen.has(direction))
}

fn count_rows(side: Str) -> Size {
  var count: Size = 0, rest = side
  while count == 0 or not rest.trim_start().is_empty() {
    decreases rest.size

    _ = take_row(edit rest)
    count += 1
  }

  count
}

// Returns what's inside the first pair of brackets, and moves past them.
fn take_row(edit side: Str) -> Str {
  claim if succeeds { side.size < (old side).size }

  (row, rest) = side.cut(']')
  if row.trim().strip_prefix("[") is some(inside) and not inside.has('[') and rest is some(more) {
    side = more
    return inside
  }

  fail mistake("write each row of a rule in one pair of brackets, as: [ Name | Name ]")
}

// Returns which of a row's cells is its gap.
fn find_gap(inside: Str) -> Size? {
  var gap: Size? = none, at: Size = 0
  for cell in inside.split('|') {
    if cell.trim_start().starts_with("...") {
      if gap is not none {
        fail mistake("a row can only have one gap. Remove the other ...")
      }

      gap = at
    }

    at += 1
  }

  gap
}

fn check_same_gap(row: Row, right_gap: Size?) {
  if right_gap != row.gap {
    fail mistake("write a gap's ... at the same place on both sides")
  }

  if right_gap is some(at) and row.after.get(at) is some(cell) and cell != Cell {} {
    fail mistake("a gap's cells aren't changed, so write a bare ... for it on the right")
  }
}

fn parse_cells(names: Names, inside: Str, is_late: Bool, edit memory: Memory) -> List<Cell> {
  claim if succeeds { result.size > 0 and are_on(result, names.layers) }

  count = inside.split('|').count()
  memory.borrow(grown(count, str_bytes))
  memory.keep(list(count, cell_bytes))
  cells = inside.split('|').list().map(cell => parse_cell(names, cell, edit memory))
  if is_late and cells.any(cell => cell.present.any(term => term.intention != :unstated)) {
    fail mistake("a late rule runs after movement, so it can't name an intention")
  }

  cells
}

fn parse_cell(names: Names, text: Str, edit memory: Memory) -> Cell {
  claim if succeeds { result.is_on(names.layers) }

  terms = text.trim_start().trim_prefix("...")
  if terms.contains("...") {
    fail mistake("... has to begin its cell, as in: | ... no Name |")
  }

  var cell = Cell {}, words = terms.words()
  while words.next() is some(word) {
    memory.keep(added(1, term_bytes))
    memory.borrow(word_bytes)  // This is for the list that `check_layers_differ` gets.
    intention = intention_named(word)
    if word != "no" and intention == :unstated {
      cell.present.push(Term { kind: names.mention(word, edit memory), intention })
      continue
    }

    kind =
      names.mention(words.next() else fail mistake("{word} needs a name after it"), edit memory)
    if word == "no" { cell.absent.push(kind) } else { cell.present.push(Term { kind, intention }) }
  }

  check_layers_differ(cell.present.map(term => term.kind))
  cell
}

table intention_named(word: Str) -> Intention {
  ">"      => :relative(0)
  "v"      => :relative(1)
  "<"      => :relative(2)
  "^"      => :relative(3)
  "up"     => :toward(:up)
  "down"   => :toward(:down)
  "left"   => :toward(:left)
  "right"  => :toward(:right)
  "moving" => :moving
  "still"  => :still
  else     => :unstated
}

// Refuses a right side that doesn't say exactly what to write.
fn check_rewrite(before: [Cell], after: [Cell]) {
  if after.size != before.size { fail mistake("the two sides need the same number of cells") }
  for index, cell in after {
    if not cell.absent.is_empty() {
      fail mistake("\"no\" is only for the left side. To remove an object, leave it off the right")
    }

    left = before[index].terms_by_layer()
    for term in cell.present {
      matched = left.get(term.kind.layer)
      if matched?.kind != term.kind { _ = term.kind.only_object() }
      if term.intention == :moving and matched?.intention != :moving {
        fail mistake("\"moving\" doesn't say which way, unless the left side has it there too")
      }
    }
  }
}

// Whether each cell has the same names with the same intentions on both sides, leaving aside `no`
// and what a gap asks for.
fn are_alike(row: Row) -> Bool {
  proved require row.before.size == row.after.size

  for index, cell in row.after {
    if index == row.gap { continue }
    left = row.before[index].terms_by_layer()
    if left.size != cell.present.size { return false }
    if not cell.present.all(term => left.get(term.kind.layer) is some(same) and same == term) {
      return false
    }
  }

  true
}
