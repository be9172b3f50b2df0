// Where each plane is: one for each object, and then `planes_per_layer` for each layer.
import bitset { BitSet }
import ../language/definition { Definition }
import ../language/names { Layer, Names, layer_bytes, partition }
import ./grid { Cells, Direction, Grid, Offset, Words, bit, max_level_words }
import ./memory { Price, bit_set, list }

// A layer has a plane for the intentions in each direction, and then one for the cells that are
// claimed.
const planes_per_layer = Direction.all.size + 1

pub type Layout {
  pub readonly cell_count: Cells,
  pub readonly plane_size: Words,
  pub readonly object_count: Words,
  pub readonly layers: List<Layer>,
  // The layer of each object.
  pub readonly layer_of: List<Layer>,
  // The objects that the input moves.
  pub readonly players: BitSet,
}
  where plane_size > 0,
    64 * (plane_size - 1) < cell_count <= 64 * plane_size,
    layer_of.size == object_count,
    (object_count + planes_per_layer * layers.size) * plane_size <= max_level_words
  claim partition(@layers, @layer_of)
  claim every object: Int {
    if @players.has(object) { object < @object_count }
  }

// The sizes that every index in a turn depends on: those of a plane, of the objects' planes, and of
// all the planes, in words.
pub spec data Shape { plane_size: Int, board_size: Int, size: Int }
  where 0 < plane_size <= max_level_words, 0 <= board_size <= size <= max_level_words

pub spec fn Layout.shape(self) -> Shape {
  Shape {
    plane_size: @plane_size,
    board_size: @board_size(),
    size: (@object_count + planes_per_layer * @layers.size) * @plane_size,
  }
}

pub spec fn Shape.has_object_plane(self, plane: Int) -> Bool {
  0 <= plane <= @board_size - @plane_size
}

pub spec fn Shape.has_intention_plane(self, plane: Int) -> Bool {
  @board_size <= plane <= @size - @plane_size
}

// Whether an offset from any word of a plane is within the planes or their margins.
pub spec fn Shape.reaches(self, offset: Offset) -> Bool { -@plane_size <= offset.words < @size }

pub fn plane_count(names: Names) -> Int {
  names.objects.size + planes_per_layer * names.layers.size
}

pub fn layout_price(names: Names) -> Price {
  list(names.layers.size, layer_bytes)
    + list(names.objects.size, layer_bytes)
    + bit_set(names.objects.size)
}

pub fn Layout.new(definition: Definition, grid: Grid) -> Layout {
  proved require definition.is_valid()
    and plane_count(definition.names) * grid.plane_size() <= max_level_words
  claim result.is_for(definition, grid)

  var players = BitSet.new()
  for kind in definition.players {
    for object in kind.objects { players.add(object) }
  }

  Layout {
    cell_count: grid.cell_count(),
    plane_size: grid.plane_size(),
    object_count: definition.names.objects.size,
    layers: definition.names.layers,
    layer_of: definition.names.layer_of,
    players,
  }
}

pub spec fn Layout.is_for(self, definition: Definition, grid: Grid) -> Bool {
  @layers == definition.names.layers
    and @layer_of == definition.names.layer_of
    and @object_count == definition.names.objects.size
    and @has_grid(grid)
}

pub spec fn Layout.has_grid(self, grid: Grid) -> Bool {
  @cell_count == grid.cell_count() and @plane_size == grid.plane_size()
}

pub fn Layout.planes_in_all(self) -> Words { @object_count + planes_per_layer * @layers.size }

// Returns the number of words in all the planes.
pub fn Layout.size(self) -> Words {
  claim result == @shape().size

  @planes_in_all() * @plane_size
}

pub spec fn Layout.board_size(self) -> Int { @object_count * @plane_size }

// Returns the bits of a plane's word that come after the last cell.
pub inline fn Layout.off_board(self, word: Int) -> u64 {
  require 0 <= word < @plane_size
  claim every k in 0..64 { bit(result, k) == (word * 64 + k >= @cell_count) }

  cells = @cell_count - word * 64
  if cells >= 64 { 0 } else { u64.max_value() <<% cells }
}

// Returns the object whose plane has one of the board's words, and which word of the plane that is.
pub inline fn Layout.locate(self, index: Int) -> (Size, Size) {
  proved require 0 <= index < @board_size()
  claim result.0 < @object_count and result.1 < @plane_size
  claim every object in 0..@object_count {
    every word in 0..@plane_size {
      (object * @plane_size + word == index) == (object == result.0 and word == result.1)
    }
  }

  (index / @plane_size, index % @plane_size)
}

// Returns the index of a plane's first word.
pub inline fn Layout.object_plane(self, object: Int) -> Words {
  proved require 0 <= object < @object_count
  claim result == object * @plane_size and @shape().has_object_plane(result)

  object * @plane_size
}

pub inline fn Layout.intention_plane(self, layer: Int, direction: Direction) -> Words {
  proved require 0 <= layer < @layers.size
  claim @shape().has_intention_plane(result)

  (@object_count + planes_per_layer * layer + Int(direction)) * @plane_size
}

// The cells that one of a layer's objects has already laid claim to.
pub fn Layout.claimed_plane(self, layer: Int) -> Words {
  proved require 0 <= layer < @layers.size
  claim @shape().has_intention_plane(result)

  (@object_count + planes_per_layer * layer + Direction.all.size) * @plane_size
}

// Returns an intention plane's bit in `Workspace.live`. Layers that are 16 apart share their bits,
// which only means that an empty plane may be looked at.
pub inline fn live_bit(layer: Int, direction: Direction) -> u64 {
  u64(1) << (4 * (layer & 15) + Int(direction))
}

// Returns the bit in `Workspace.changed` for the plane that starts at a word. Planes that are 64
// apart share one.
pub fn Layout.plane_bit(self, plane: Size) -> u64 { u64(1) << (plane / @plane_size % 64) }
