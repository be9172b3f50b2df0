// Where each plane is: one for each object, and then five for each layer.
import ../language/definition { Definition }
import ../language/names { Layer, partition }
import ./grid { Direction, Grid, bit }

pub type Layout {
  pub readonly cell_count: Size,
  pub readonly plane_size: Size,
  pub readonly object_count: Size,
  pub readonly layers: List<Layer>,
  // The layer of each object.
  pub readonly layer_of: List<Layer>,
  // The objects that the input moves.
  pub readonly players: List<Size>,
}
  where plane_size > 0,
    64 * (plane_size - 1) < cell_count <= 64 * plane_size,
    layer_of.size == object_count
  claim partition(@layers, @layer_of)

pub fn Layout.new(definition: Definition, grid: Grid) -> Layout {
  claim result.is_for(definition, grid)

  Layout {
    cell_count: grid.width * grid.height,
    plane_size: grid.plane_size(),
    object_count: definition.names.objects.size,
    layers: definition.names.layers,
    layer_of: definition.names.layer_of,
    players: definition.players.flat_map(kind => kind.objects),
  }
}

pub spec fn Layout.is_for(self, definition: Definition, grid: Grid) -> Bool {
  @layers == definition.names.layers
    and @object_count == definition.names.objects.size
    and @cell_count == grid.width * grid.height
}

pub spec fn Layout.board_size(self) -> Int { @object_count * @plane_size }

// Returns the bits of a plane's word that come after the last cell.
pub inline fn Layout.off_board(self, word: Int) -> u64 {
  require 0 <= word < @plane_size
  claim every k in 0..64 { bit(result, k) == (word * 64 + k >= @cell_count) }

  cells = @cell_count - word * 64
  if cells >= 64 { 0 } else { u64.max_value() <<% cells }
}

// Returns the object whose plane has one of the board's words, and which word of the plane that is.
pub inline fn Layout.locate(self, index: Int) -> (Size, Size) {
  proved require 0 <= index < @board_size()
  claim result.0 < @object_count and result.1 < @plane_size
  claim every object in 0..@object_count {
    every word in 0..@plane_size {
      (object * @plane_size + word == index) == (object == result.0 and word == result.1)
    }
  }

  (index / @plane_size, index % @plane_size)
}

// Returns the index of a plane's first word.
pub inline fn Layout.object_plane(self, object: Int) -> Int { object * @plane_size }

pub inline fn Layout.intention_plane(self, layer: Int, direction: Direction) -> Int {
  (@object_count + 5 * layer + Int(direction)) * @plane_size
}

// The cells that one of a layer's objects has already laid claim to.
pub fn Layout.taken_plane(self, layer: Int) -> Int { (@object_count + 5 * layer + 4) * @plane_size }

// Returns an intention plane's bit in `Workspace.live`. Layers that are 16 apart share their bits,
// which only means that an empty plane may be looked at.
pub inline fn live_bit(layer: Int, direction: Direction) -> u64 {
  u64(1) << (4 * (layer & 15) + Int(direction))
}

// Returns the bit in `Workspace.changed` for the plane that starts at a word. Planes that are 64
// apart share one.
pub fn Layout.plane_bit(self, plane: Int) -> u64 { u64(1) << (plane / @plane_size % 64) }
