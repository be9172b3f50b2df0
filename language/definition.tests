import random
import ../tests/helpers { Fixture }

const layers = Fixture { declarations: "layer Target\nlayer Player Crate Wall\n" }

fn parse(lines: Str) -> Definition { Definition.parse(layers.declarations + lines) }

test "objects are numbered in order, and a group gathers its members once each" {
  definition =
    parse("group Solid = Wall Crate  // A comment.\n\ngroup Any = Solid Player Wall\nplayer Any")

  expect definition.names.objects == ["Target", "Player", "Crate", "Wall"]
  expect definition.players == [Kind { name: "Any", layer: 1, objects: [1, 2, 3] }]
}

test "a group has just what its members have, whether they're few or many" (seed: u64) {
  var rng = random.new(Int.wrap(seed)), members = List<List<Int>>.filled_by(300, n => [n])
  var text = "layer Other\nlayer {List.filled_by(300, n => "N{n}").join(" ")}\n"
  reach = each(10, 300)
  for _ in 0..30 {
    chosen = List.filled_by(1 + rng.below(6), _ => members.size - 1 - rng.below(reach))
    text.add("group N{members.size} = {chosen.map(n => "N{n}").join(" ")}\n")
    members.push(Set.of(chosen.flat_map(n => members[n])).keys().sorted())
  }

  names = Definition.parse(text).names
  for n, objects in members {
    expect names.kind("N{n}").objects == objects.map(at => at + 1)
  }
}

test "a symbol is any one character, and stands for objects on different layers" {
  definition = parse("symbol ▣ = Crate Target\nsymbol / = Wall")
  expect definition.symbols.get('▣') == [0, 2] and definition.symbols.get('/') == [3]
}

test "a bad declaration is refused, with its line" {
  expect layers.refusal("layer") == "line 3: a layer needs at least one object"
  expect layers.refusal("\nlayer Wall") == "line 4: Wall is already declared"
  expect layers.refusal("layer ice").starts_with("line 3: ice isn't a name")
  expect layers.refusal("group Mixed = Crate Target")
    == "line 3: Crate and Target are on different layers"
  expect layers.refusal("group Empty =") == "line 3: a group needs at least one member"
  expect layers.refusal("group Solid Wall").starts_with("line 3: write a group as")
  expect layers.refusal("player Ghost").starts_with("line 3: Ghost isn't an object or a group")
  expect layers.refusal("player").starts_with("line 3: write the player as")
  expect layers.refusal("sprite Wall")
    == "line 3: a line can't begin with sprite, unless it's a rule with brackets"
}

test "a bad symbol is refused" {
  expect layers.refusal("symbol ab = Wall") == "line 3: a symbol is one character, and not ab"
  expect layers.refusal("symbol . = Wall") == "line 3: the symbol . is already in use"
  expect layers.refusal("symbol ? = Wall") == "line 3: the symbol ? is already in use"
  expect layers.refusal("symbol \u{feff} = Wall") == "line 3: a byte order mark can't be a symbol"
  expect layers.refusal("symbol x = Wall Crate").contains("Wall and Crate are on one layer")
  expect layers.refusal("group Solid = Wall Crate\nsymbol x = Solid").contains("Solid is a group")
}

fn only_rule(line: Str) -> Rule { parse(line).blocks[0][0] }

test "a rule is read into cells, with or without spaces at the brackets" {
  rule = only_rule("[> Player Target||no Wall]->cancel")
  expect rule == only_rule("[ > Player Target | | no Wall ] -> cancel")
  cells = rule.rows[0].before
  expect cells.map(cell => (cell.present.size, cell.absent.size)) == [(2, 0), (0, 0), (0, 1)]
  expect cells[0].present.map(term => term.intention) == [:relative(0), :unstated]
  expect rule.response == :cancel and not rule.is_late
}

test "a row is a condition if its cells have the same names and intentions on both sides" {
  rule = only_rule("[ > Player Target | no Wall ][Crate]  [ ] -> [ Target > Player | ] [ ] [ ]")
  expect rule.rows.map(row => row.is_condition) == [true, false, true]
  expect only_rule("[ Wall ] [ Crate ] -> cancel").rows.all(row => row.is_condition)
  after = each("right Wall", "Wall", "> Crate", "> Wall Target", "")
  expect not only_rule("right [ > Wall ] -> [ {after} ]").rows[0].is_condition
}

test "a rule's directions are in a fixed order" {
  expect only_rule("[ Wall ] -> [ ]").directions == [:up, :down, :left, :right]
  expect only_rule("late right vertical [ Wall ] -> [ ]").directions == [:up, :down, :right]
}

test "a plus joins a rule to the one above" {
  rule = "[ Wall ] -> [ ]\n"
  expect parse("{rule}+{rule}{rule}").blocks.map(block => block.size) == [2, 1]
  expect layers.refusal("+ {rule}") == "line 3: there's no rule above for + to join"
  expect layers.refusal("{rule}+ late {rule}")
    == "line 4: + can't join a late rule and an early one"
}

test "a rule that can't be read is refused" {
  expect layers.refusal("[ Wall ]") == "line 3: a rule needs -> between its two sides"
  expect layers.refusal("sideways [ Wall ] -> [ ]") == "line 3: sideways isn't a direction"
  expect layers.refusal("[ Wall > ] -> [ ]") == "line 3: > needs a name after it"
  expect layers.refusal(
    each(
      "[ Wall -> [ ]",
      "[ Wall ] x [ Crate ] -> cancel",
      "[ [ Wall ] ] -> cancel",
      "[ Wall ] -> win",
      "-> [ ]",
    )
  ).contains("one pair of brackets")
}

test "a rule that doesn't say exactly what to write is refused" {
  expect layers.refusal("[ Player ] -> [ Player Crate ]")
    .contains("Player and Crate are on one layer")
  expect layers.refusal("[ Player | ] -> [ Player ]").contains("the same number of cells")
  expect layers.refusal("[ Wall ] [ Crate ] -> [ ]").contains("the same number of rows")
  expect layers.refusal("[ Wall ] [ Crate | ] -> [ Wall | ] [ ]")
    .contains("the same number of cells")
  expect layers.refusal("[ Player ] -> [ no Player ]").contains("only for the left side")
  expect layers.refusal("[ Player ] -> [ moving Player ]").contains("doesn't say which way")
  expect layers.refusal("late [ Player ] -> [ > Player ]").contains("can't name an intention")
  expect layers.refusal("group Solid = Wall Crate\n[ Solid | ] -> [ | Solid ]")
    .contains("is a group")
}
