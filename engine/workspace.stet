// The planes that a turn works on. They're a copy of the board, followed by the intentions, so a
// turn that's given up never touches the board itself. A turn that takes a shortcut doesn't use
// them.
import ../language/names { Layer }
import ./grid { Direction, Offset, row_size, split, window }

// Where each plane is: one for each object, and then five for each layer.
pub data Layout {
  cell_count: Int,
  plane_size: Int,
  object_count: Int,
  layers: List<Layer>,
  // The layer of each object.
  layer_of: List<Layer>,
  // The objects that the input moves.
  players: List<Int>,
}

// Returns the index of a plane's first word.
pub inline fn Layout.object_plane(self, object: Int) -> Int { object * @plane_size }

pub inline fn Layout.intention_plane(self, layer: Int, direction: Direction) -> Int {
  (@object_count + 5 * layer + Int(direction)) * @plane_size
}

// The cells that one of a layer's objects has already laid claim to.
pub fn Layout.taken_plane(self, layer: Int) -> Int { (@object_count + 5 * layer + 4) * @plane_size }

// Returns an intention plane's bit in `Workspace.live`. Layers that are 16 apart share their bits,
// which only means that an empty plane may be looked at.
pub inline fn live_bit(layer: Int, direction: Direction) -> u64 {
  u64(1) << (4 * (layer & 15) + Int(direction))
}

// Returns the bit in `Workspace.changed` for the plane that starts at a word. Planes that are 64
// apart share one.
pub fn Layout.plane_bit(self, plane: Int) -> u64 { u64(1) << (plane / @plane_size % 64) }

pub fn Layout.plane_bits(self, planes: [Int]) -> u64 {
  var bits: u64 = 0
  for plane in planes { bits |= @plane_bit(plane) }
  bits
}

const touched_mark: u8 = 0x80

pub type Workspace {
  // The planes, with `margin` words on each side, so that a window can hang over an end.
  pub readonly words: List<u64>,
  pub readonly margin: Int,
  object_words: Int,
  // The index of each word that this turn has changed, once, even if it was then changed back.
  pub readonly touched: List<Int> = [],
  // A bit for each plane that has such a word.
  pub readonly changed: u64 = 0,
  // For each word, which bit that is, plus `touched_mark` if it's been touched.
  marks: List<u8>,
  // Most of the board is at rest in most turns, so these say where to look. An intention plane is
  // empty unless its bit is in `live`, and then it's empty outside its words
  // `active_from..active_to`.
  pub readonly live: u64 = 0,
  pub readonly active_from: Int = Int.max_value(),
  pub readonly active_to: Int = 0,
}

pub fn Workspace.new(layout: Layout, board: [u64]) -> Workspace {
  // Nothing looks farther than from one side of the board to the other, and then a row of words.
  margin = layout.plane_size + row_size
  size = (layout.object_count + 5 * layout.layers.size) * layout.plane_size
  var words = List.filled(size + 2 * margin, u64(0))
  words[margin..margin + board.size].copy_from(board)
  var marks = List<u8>()
  for plane in 0..size / layout.plane_size { marks.grow_by(layout.plane_size, u8(plane % 64)) }
  Workspace { words, margin, object_words: board.size, marks }
}

// An edit through this isn't recorded in `touched`, so it has to be made to the board too.
pub inline fn Workspace.objects(self) -> edit [u64] { @words[@margin..@margin + @object_words] }

pub inline fn Workspace.word(self, index: Int) -> u64 { @words[@margin + index] }

// Returns the 64 bits at an offset from a word. Those that are outside the plane have to be masked
// off.
pub inline fn Workspace.bits(self, word: Int, offset: Offset) -> u64 {
  window(@words, @margin + word, offset)
}

// Sets the bits of a word that `mask` selects to those of `value`.
pub inline fn Workspace.write_word(edit self, index: Int, mask: u64, value: u64) {
  flips = (@word(index) ^ value) & mask
  if flips == 0 { return }
  @words[@margin + index] ^= flips
  mark = @marks[index]
  if mark < touched_mark {
    @marks[index] = mark | touched_mark
    @changed |= u64(1) << (mark & 63)
    @touched.push(index)
  }
}

// Sets or clears the bits that `mask` selects from the 64 at an offset from a word.
pub inline fn Workspace.write_bits(edit self, word: Int, offset: Offset, mask: u64, is_set: Bool) {
  value = if is_set { u64.max_value() } else { 0 }
  (low, high) = split(mask, offset.shift)
  @write_word(word + offset.words, low, value)
  if high != 0 { @write_word(word + offset.words + 1, high, value) }
}

// Records that intentions were written to some planes, between two cells, inclusive.
pub inline fn Workspace.note_intentions(edit self, planes: u64, first_cell: Int, last_cell: Int) {
  @live |= planes
  @active_from = min(@active_from, first_cell >> 6)
  @active_to = max(@active_to, (last_cell >> 6) + 1)
}

// Returns enough to recognize this state later in the turn. Words that weren't touched can't
// differ.
pub fn Workspace.landmark(self) -> List<u64> { @touched.map(index => @word(index)) }

// Returns true only if the planes are as they were at the landmark. It also returns false if more
// words have been touched since, which in a loop soon stops happening.
pub fn Workspace.is_at(self, landmark: [u64]) -> Bool {
  if landmark.size != @touched.size { return false }
  for position, index in @touched {
    if @word(index) != landmark[position] { return false }
  }

  true
}

pub fn Workspace.drop_intentions(edit self) {
  for index in @touched {
    if index >= @object_words { @words[@margin + index] = 0 }
  }
}

// Gets ready for the next turn: the objects are the board's again, and nothing intends to move.
pub fn Workspace.reset(edit self, board: [u64]) {
  for index in @touched {
    @words[@margin + index] = if index < board.size { board[index] } else { 0 }
    @marks[index] &= ~touched_mark
  }

  @touched.clear()
  @changed = 0
  @live = 0
  @active_from = Int.max_value()
  @active_to = 0
}
