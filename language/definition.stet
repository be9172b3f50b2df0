// Reads the text that defines a game, a line at a time.
import ../engine/memory {
  Memory, Price, TooLarge, added, bit_set, default_limit, entry_bytes, grown, list, list_bytes,
  str_bytes, word_bytes,
}
import ./lines { Lines }
import ./names {
  Kind, Layer, Mistake, Names, can_share_cell, check_can_be_on, check_layers_differ, kind_bytes,
  message_price, mistake,
}
import ./rule { Cell, Rule, Term, cell_bytes, check_no_again, rule_bytes, term_bytes }

pub const empty_symbol: Char = '.'

// Drawn for a cell whose objects have no symbol.
pub const unknown_symbol: Char = '?'

// A mistake in the text of the rules or of a level. Lines are counted from 1.
pub data TextError { line: Int, message: Text }

TextError is Shown {
  fn text(self) -> Text { "line {@line}: {@message}" }
}

// A part of the goal: some cell of the board has to match, or none may.
pub data GoalPart { cell: Cell, is_wanted: Bool }

const goal_part_bytes = cell_bytes + word_bytes

pub data Definition {
  names: Names,
  // The objects that each character of a level stands for, in ascending order.
  symbols: Map<Char, List<Size>>,
  // What the input moves.
  players: List<Kind> = [],
  // A block is a rule and those that are joined to it by "+". They're all late, or none is.
  blocks: List<List<Rule>> = [],
  goal: List<GoalPart> = [],
  // The memory that was counted for all of this, which is enough for a copy.
  bytes: Size = 0,
}

// One entry of `symbols`. Nothing is added for its key, which is only a Char.
const symbol_entry_bytes = entry_bytes + list_bytes

// Whether everything that it refers to is declared.
pub spec fn Definition.is_valid(self) -> Bool {
  (every _, objects in @symbols { can_share_cell(objects, @names.layer_of) })
    and (every kind in @players { kind.is_on(@names.layers) })
    and (every block in @blocks { is_block(block, @names.layers) })
    and every part in @goal { part.cell.is_on(@names.layers) and part.cell.is_at_rest() }
}

pub spec fn is_block(rules: [Rule], layers: [Layer]) -> Bool {
  rules.size > 0 and every rule in rules { rule.is_on(layers) }
}

pub fn too_large(line: Int, max_bytes: Size) -> TextError {
  TextError { line, message: "the game would need more memory than the limit of {max_bytes} bytes" }
}

pub fn Definition.parse(text: Str, max_bytes: Size = default_limit) -> Definition fails TextError {
  claim if succeeds { result.is_valid() }
  claim if fails TextError { line, .. } { 1 <= line <= max(text.lines().size, 1) }

  var memory = Memory.new(max_bytes), lines = Lines.new(text)
  spec count = lines.count
  {
    memory.keep(grown(1, symbol_entry_bytes))
    var definition = Definition { names: Names.new(), symbols: Map() }
    definition.symbols[empty_symbol] = []
    while lines.next() is some(line) {
      decreases count - lines.number

      (code, _) = line.cut_text("//")
      definition.add_line(code, edit memory)
      memory.give_back()
    }

    definition.bytes = memory.kept
    definition
  } catch failure {
    line = max(lines.number, 1)
    match take failure {
      Mistake(found) => fail TextError { line, message: found.message }
      TooLarge(_) => fail too_large(line, max_bytes)
    }
  }
}

// Returns what any statement may need while it's read: a list of its words, two sets of objects or
// layers, and a message.
fn reading_price(line: Str, names: Names) -> Price {
  var count: Size = 0, longest: Size = 0
  for word in line.words() { (count, longest) = (count + 1, max(longest, word.size)) }
  if count == 0 { return 0 }
  grown(count, str_bytes) + 2 * bit_set(names.objects.size) + message_price(longest)
}

fn Definition.add_line(edit self, line: Str, edit memory: Memory) {
  proved require @is_valid()
  claim @is_valid()

  memory.borrow(reading_price(line, @names))
  words = line.words().list()
  match words[..] {
    [] => {}
    ["layer", ..] => @names.add_layer(words[1..], edit memory)
    ["group", name, "=", ..] => @names.add_group(name, words[3..], edit memory)
    ["group", ..] => fail mistake("write a group as: group Name = Member Member")
    ["symbol", symbol, "=", ..] => @add_symbol(symbol, words[3..], edit memory)
    ["symbol", ..] => fail mistake("write a symbol as: symbol * = Object Object")
    ["player", name] => {
      memory.keep(added(1, kind_bytes))
      @players.push(@names.mention(name, edit memory))
    }
    ["player", ..] => fail mistake("write the player as: player Name")
    ["goal", "all", name, "on", other] => {
      check_can_be_on(@names.kind(name), @names.kind(other))
      @add_goal_part([name], [other], false, edit memory)
    }
    ["goal", "some" | "no", name] => @add_goal_part([name], [], words[1] == "some", edit memory)
    ["goal", "some" | "no", name, "on", other] =>
      @add_goal_part([name, other], [], words[1] == "some", edit memory)
    ["goal", ..] => fail mistake("a goal is: all A on B, some A, some A on B, no A, or no A on B")
    _ if line.has('[') => @add_rule(line, edit memory)
    else => {
      check_no_again(line)
      fail mistake("a line can't begin with {words[0]}, unless it's a rule with brackets")
    }
  }
}

fn Definition.add_rule(edit self, line: Str, edit memory: Memory) {
  proved require @is_valid()
  claim @is_valid()

  joined = line.trim().strip_prefix("+")
  rule = Rule.parse(@names, joined else line, edit memory)
  memory.keep(added(1, rule_bytes) + added(Int(joined is none), list_bytes))
  if joined is none {
    @blocks.push([rule])
    return
  }

  edit block = @blocks.last() else fail mistake("there's no rule above for + to join")
  if block[0].is_late != rule.is_late { fail mistake("+ can't join a late rule and an early one") }
  block.push(rule)
}

fn Definition.add_goal_part(
  edit self,
  present: [Str],
  absent: [Str],
  is_wanted: Bool,
  edit memory: Memory,
) {
  proved require @is_valid()
  claim @is_valid()

  check_layers_differ(present.map(name => @names.kind(name)))
  memory.keep(added(1, goal_part_bytes))
  memory.keep(list(present.size, term_bytes) + list(absent.size, kind_bytes))
  cell = Cell {
    present: present.map(name => Term {
      kind: @names.mention(name, edit memory),
      intention: :unstated,
    }),
    absent: absent.map(name => @names.mention(name, edit memory)),
  }

  @goal.push(GoalPart { cell, is_wanted })
}

fn Definition.add_symbol(edit self, word: Str, names: [Str], edit memory: Memory) {
  proved require @is_valid()
  claim @is_valid()

  [symbol] = word.first_chars(2).char_list()[..]
    else fail mistake("a symbol is one character, and not {word}")
  if symbol == unknown_symbol or @symbols.has(symbol) {
    fail mistake("the symbol {symbol} is already in use")
  }

  // One at the start of a level would be dropped, and its cell with it.
  if symbol == '\u{feff}' { fail mistake("a byte order mark can't be a symbol") }

  memory.keep(added(1, symbol_entry_bytes) + grown(names.size, word_bytes))
  memory.borrow(2 * list(names.size, word_bytes))
  kinds = names.map(name => @names.kind(name))
  check_layers_differ(kinds)
  var objects = List<Size>()
  for at, kind in kinds {
    invariant objects.size == at
    invariant every done, object in objects {
      object < @names.layer_of.size and @names.layer_of[object] == @names.layers[kinds[done].layer]
    }

    objects.push(kind.only_object())
  }

  prove can_share_cell(objects, @names.layer_of)
  @symbols[symbol] = objects.sorted()
}
