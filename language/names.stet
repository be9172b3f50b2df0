// The objects of a game, the layers that they're on, and the groups that they belong to.
import bitset { BitSet }
import ../engine/memory {
  Memory, Price, added, bit_set, entry_bytes, grown, list, list_bytes, text_price, u8_bytes,
  word_bytes,
}

// A mistake in one line of a game's text. The code that reads the whole text adds the line's
// number.
pub data Mistake { message: Text }

pub fn mistake(take message: Text) -> Mistake { Mistake { message } }

// Two long names would make a text grow twice, which is more than `message_price` allows for.
fn mismatch(name: Str, other: Str, fault: Str) -> Mistake {
  var message = ""
  message.reserve(name.size + other.size + fault.size + 6)
  for part in [name, " and ", other, " ", fault] { message.add(part) }
  Mistake { message }
}

// What a message is allowed for its own wording, besides the word that it quotes.
const wording_size = 48

// The price of any message about a line.
pub fn message_price(longest_word: Size) -> Price { grown(longest_word + wording_size, u8_bytes) }

// Objects are numbered as they're declared, so a layer's objects are `first..end`.
pub data Layer { first: Size, end: Size } where first < end

pub const layer_bytes = 2 * word_bytes

// What a name stands for: one object, or a group of objects from one layer, in ascending order.
pub data Kind { name: Text, layer: Size, objects: List<Size> } where objects.size > 0

pub const kind_bytes = 2 * list_bytes + word_bytes

pub type Names {
  pub readonly objects: List<Text> = [],
  pub readonly layers: List<Layer> = [],
  // The layer of each object.
  pub readonly layer_of: List<Layer> = [],
  kinds: Map<Text, Kind> = Map(),
  // The objects again, for each group whose bits are shorter than its list. Another group can then
  // take them in 64 at a time.
  dense_groups: Map<Text, BitSet> = Map(),
}
  claim @layer_of.size == @objects.size and partition(@layers, @layer_of)
  claim every i in 0..@layers.size {
    every j in 0..i { @layers[j].end <= @layers[i].first }
  }
  claim every _, kind in @kinds { kind.is_on(@layers) }
  claim every name, bits in @dense_groups {
    @kinds.has(name) and every object: Size { bits.has(object) == @kinds[name].objects.has(object) }
  }

// One entry of `kinds`, and one of `dense_groups`.
const kind_entry_bytes = entry_bytes + list_bytes + kind_bytes
const dense_entry_bytes = entry_bytes + 2 * list_bytes

// Whether each object is on exactly one of the layers, which is the one in `layer_of`.
pub spec fn partition(layers: [Layer], layer_of: [Layer]) -> Bool {
  (every layer in layers {
    layer.end <= layer_of.size
      and every object in layer.first..layer.end { layer_of[object] == layer }
  }) and every object, layer in layer_of { layers.has(layer) and layer.first <= object < layer.end }
}

pub spec fn Kind.is_on(self, layers: [Layer]) -> Bool {
  @layer < layers.size
    and every object in @objects { layers[@layer].first <= object < layers[@layer].end }
}

pub fn Names.new() -> Names { Names {} }

pub fn Names.add_layer(edit self, names: [Str], edit memory: Memory) {
  claim (old @layers).is_prefix_of(@layers) and (old @layer_of).is_prefix_of(@layer_of)

  if names.is_empty() { fail mistake("a layer needs at least one object") }

  memory.keep(added(1, layer_bytes) + added(names.size, layer_bytes + list_bytes))
  for name in names { memory.keep(text_price(name) + declaration_price(name, 1)) }

  layer = Layer { first: @objects.size, end: @objects.size + names.size }
  @layers.push(layer)
  @layer_of.grow_by(names.size, layer)
  for name in names { @objects.push(name) }
  for at, name in names {
    @declare(Kind { name, layer: @layers.size - 1, objects: [layer.first + at] })
  }
}

pub fn Names.add_group(edit self, name: Str, members: [Str], edit memory: Memory) {
  layer = @kind(members.first() else fail mistake("a group needs at least one member")).layer
  var bits = BitSet.new()
  for done, member in members {
    invariant done == 0 or any object: Size { bits.has(object) }
    invariant every object: Int {
      if bits.has(object) { @layers[layer].first <= object < @layers[layer].end }
    }

    kind = @kind(member)
    if kind.layer != layer { fail mismatch(members[0], member, "are on different layers") }

    if @dense_groups.get(member) is some(more) {
      bits.add_all(more)
    } else {
      for object in kind.objects { bits.add(object) }
    }

    prove bits.has(kind.objects[0])
  }

  count = bits.count()
  is_dense = bits.key().size < count
  memory.keep(declaration_price(name, count))
  if is_dense {
    memory.keep(added(1, dense_entry_bytes) + text_price(name) + bit_set(64 * bits.key().size))
  }

  memory.borrow(grown(count, word_bytes))
  var objects = bits.list()
  objects.shrink_to_fit()
  @declare(Kind { name, layer, objects })
  if is_dense { @dense_groups[name] = bits }
}

pub fn Names.kind(self, name: Str) -> read Kind {
  claim if succeeds { result.is_on(@layers) }

  @kinds.get(name) else fail mistake("{name} isn't an object or a group that's declared above")
}

// Returns a copy of what a name stands for, to keep in a statement.
pub fn Names.mention(self, name: Str, edit memory: Memory) -> Kind {
  claim if succeeds { result.is_on(@layers) }

  kind = @kind(name)
  memory.keep(kind.price())
  kind
}

// The price of the name and the objects in a copy.
pub fn Kind.price(self) -> Price { text_price(@name) + list(@objects.size, word_bytes) }

// Returns the object that a name stands for, where one has to be put on the board.
pub fn Kind.only_object(self) -> Size {
  [object] = @objects[..] else fail mistake("{@name} is a group, so it doesn't say which object")
  object
}

pub spec fn layers_differ(kinds: [read Kind]) -> Bool {
  every i in 0..kinds.size {
    every j in 0..i { kinds[i].layer != kinds[j].layer }
  }
}

// Whether some objects are declared, and no two are on one layer.
pub spec fn can_share_cell(objects: [Size], layer_of: [Layer]) -> Bool {
  (every object in objects { object < layer_of.size }) and every object in objects {
    every other in objects { object == other or layer_of[object] != layer_of[other] }
  }
}

// Refuses things that could never be in one cell together.
pub fn check_layers_differ(kinds: [read Kind]) {
  claim succeeds == layers_differ(kinds)

  var layers = BitSet.new()
  for index, kind in kinds {
    if layers.add(kind.layer) { continue }
    if kinds[..index].first_where(earlier => earlier.layer == kind.layer) is some(other) {
      fail mismatch(other.name, kind.name, "are on one layer, so they can't share a cell")
    }
  }
}

// Refuses two names if no cell could hold both. One object may answer to both of them.
pub fn check_can_be_on(kind: Kind, other: Kind) {
  claim succeeds
    == (kind.layer != other.layer or any object in kind.objects { other.objects.has(object) })

  others = BitSet.of(other.objects)
  if not kind.objects.any(object => others.has(object)) { check_layers_differ([kind, other]) }
}

// The name is both the Kind's and its key.
fn declaration_price(name: Str, object_count: Size) -> Price {
  added(1, kind_entry_bytes) + 2 * text_price(name) + list(object_count, word_bytes)
}

fn Names.declare(edit self, take kind: Kind) {
  proved require kind.is_on(@layers)

  if not is_name(kind.name) {
    fail mistake("{kind.name} isn't a name, which is a capital and then letters, digits or _")
  }

  if @kinds.has(kind.name) { fail mistake("{kind.name} is already declared") }
  name = copy kind.name
  @kinds[name] = kind
}

// The capital keeps a name from being mistaken for a word of the language.
fn is_name(word: Str) -> Bool {
  word.get(0) is some('A'..='Z') and word.bytes.all(can_be_in_name)
}

pub fn can_be_in_name(c: u8) -> Bool { c.is_letter() or c.is_digit() or c == '_' }
