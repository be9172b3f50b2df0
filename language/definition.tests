const layers = "layer Target\nlayer Player Crate Wall\n"

// Returns what's wrong with a line that follows the two layers.
fn refusal(line: Str) -> Text {
  _ = Definition.parse(layers + line) catch error { return "{error}" }
  "accepted"
}

test "objects are numbered in order, and a group gathers its members once each" {
  definition = Definition.parse(
    layers + "group Solid = Wall Crate  // A comment.\n\ngroup Any = Solid Player Wall\nplayer Any"
  )

  expect definition.names.objects == ["Target", "Player", "Crate", "Wall"]
  expect definition.players == [Kind { name: "Any", layer: 1, objects: [3, 2, 1] }]
}

test "a symbol is any one character, and stands for objects on different layers" {
  definition = Definition.parse(layers + "symbol ▣ = Crate Target\nsymbol / = Wall")
  expect definition.symbols.get('▣') == [0, 2] and definition.symbols.get('/') == [3]
}

test "a bad declaration is refused, with its line" {
  expect refusal("layer") == "line 3: a layer needs at least one object"
  expect refusal("\nlayer Wall") == "line 4: Wall is already declared"
  expect refusal("layer ice").starts_with("line 3: ice isn't a name")
  expect refusal("group Mixed = Crate Target") == "line 3: Crate and Target are on different layers"
  expect refusal("group Empty =") == "line 3: a group needs at least one member"
  expect refusal("group Solid Wall").starts_with("line 3: write a group as")
  expect refusal("player Ghost").starts_with("line 3: Ghost isn't an object or a group")
  expect refusal("player").starts_with("line 3: write the player as")
  expect refusal("sprite Wall") == "line 3: a line can't begin with sprite"
}

test "a bad symbol is refused" {
  expect refusal("symbol ab = Wall") == "line 3: a symbol is one character, and not ab"
  expect refusal("symbol . = Wall") == "line 3: the symbol . is already in use"
  expect refusal("symbol ? = Wall") == "line 3: the symbol ? is already in use"
  expect refusal("symbol x = Wall Crate").contains("Wall and Crate are on one layer")
  expect refusal("group Solid = Wall Crate\nsymbol x = Solid").contains("Solid is a group")
}
