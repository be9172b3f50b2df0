// Works out which bits of the board a turn depended on. The turn would have gone the same way, and
// flipped the same bits, on any other board that has those bits in common with this one.
//
// A bit is *known* if it's the same on all of those boards at this point in the turn. Intentions
// always are. An object's bit has to be read before it's written, so one that isn't known still has
// the value that it started with.
import ../language/names { Layer }
import ./grid { Offset, Words, vector_size, split, window }
import ./layout { Layout, Shape }
import ./workspace { Workspace }

pub type Footprint {
  pub readonly is_recording: Bool = false,
  pub readonly shape: ProofOnly<Shape>,
  plane_size: Words,
  // The bits of a plane that come after its last cell.
  spare_bits: Int,
  layer_of: List<Layer>,
  // The `watch_bit`s of the searches that had a match before the turn, and of those that had none.
  pub readonly matching: u64 = 0,
  pub readonly resting: u64 = 0,
  // These two are laid out like the workspace, with its margins.
  margin: Size,
  pub readonly start: List<u64> = [],
  pub readonly known: List<u64> = [],
  // The bits that were read from each of the board's words, and those words in the order that they
  // were first read.
  pub readonly reads: List<u64> = [],
  pub readonly read_order: List<Size> = [],
}
  claim @plane_size == @shape.plane_size
    and @margin == @plane_size + vector_size
    and 0 <= @spare_bits < 64
  claim @layer_of.size * @plane_size == @shape.board_size
    and every layer in @layer_of { layer.end <= @layer_of.size }
  claim @known.size == @start.size and every index in @read_order { index < @reads.size }
  claim @read_order.size == @reads.count(bits => bits != 0)
  claim @has_begun() or (@start.is_empty() and not @is_recording)
  // Only the board's own bits can be unknown.
  claim every at, bits in @known {
    @margin <= at < @margin + @shape.board_size or bits == u64.max_value()
  }

// The lists are only made when the first turn is recorded.
pub spec fn Footprint.has_begun(self) -> Bool {
  @start.size == @shape.size + 2 * @margin and @reads.size == @shape.board_size
}

// Whether it can be asked about any word of a plane in a workspace.
pub spec fn Footprint.records(self, space: Workspace) -> Bool {
  @is_recording and @shape == space.shape
}

pub fn Footprint.new(layout: Layout) -> Footprint {
  claim result.shape == layout.shape() and not result.is_recording

  Footprint {
    shape: proof_only(layout.shape()),
    plane_size: layout.plane_size,
    margin: layout.plane_size + vector_size,
    spare_bits: 64 * layout.plane_size - layout.cell_count,
    layer_of: layout.layer_of,
  }
}

// Starts to record a turn that's about to be played in a workspace.
pub fn Footprint.begin(edit self, space: Workspace) {
  proved require @shape == space.shape
  claim @is_recording

  board_size = space.objects().size
  @is_recording = true
  (@matching, @resting) = (0, 0)
  @start.clear()
  @start.extend(space.words)
  @known.grow_to(@start.size, u64.max_value())
  @known[@margin..@margin + board_size].fill(0)
  @reads.clear()
  @reads.grow_to(board_size, 0)
  @read_order.clear()
}

pub fn Footprint.end(edit self) { @is_recording = false }

// Takes some bits of a word as given, because the caller has its own way to tell that they're the
// same. Where they hold an object, the rest of its layer is then known to be absent.
pub fn Footprint.assume(edit self, index: Int, mask: u64) {
  proved require @is_recording and 0 <= index < @shape.board_size

  @known[@margin + index] |= mask
  present = @start[@margin + index] & mask
  if present != 0 {
    @rule_out_others(@layer_of[index / @plane_size], index % @plane_size, present)
  }
}

// Takes it as given which of some searches had a match before the turn.
pub fn Footprint.assume_matching(edit self, watched: u64, matching: u64) {
  (@matching, @resting) = (matching, watched & ~matching)
}

// Does the same as `assume`, for a mask that's as large as the board.
pub fn Footprint.assume_all(edit self, mask: [u64]) {
  proved require @is_recording and mask.size == @shape.board_size

  for object in 0..@layer_of.size {
    (layer, plane) = (@layer_of[object], object * @plane_size)
    for word, bits in mask[plane..plane + @plane_size] {
      @known[@margin + plane + word] |= bits
      present = @start[@margin + plane + word] & bits
      if present != 0 { @rule_out_others(layer, word, present) }
    }
  }
}

inline fn Footprint.rule_out_others(edit self, layer: Layer, word: Int, present: u64) {
  proved require @is_recording and layer.end <= @layer_of.size and 0 <= word < @plane_size

  for object in layer.first..layer.end { @known[@margin + object * @plane_size + word] |= present }
}

// Whether the turn read more of a plane than it left unknown.
pub fn Footprint.has_read_most_of(self, plane: Int) -> Bool {
  proved require @has_begun() and @shape.has_object_plane(plane)

  read_count = @reads[plane..plane + @plane_size].sum(word => word.count_ones())
  known = @known[@margin + plane..@margin + plane + @plane_size]
  read_count > 64 * @plane_size - known.sum(word => word.count_ones()) - @spare_bits
}

// Returns which of the 64 bits at an offset from a word are known.
pub inline fn Footprint.known_bits(self, word: Int, offset: Offset) -> u64 {
  proved require @is_recording and 0 <= word < @shape.size + @plane_size
  proved require -@plane_size <= word + offset.words < @shape.size + @plane_size

  window(@known, @margin + word, offset)
}

// Returns those 64 bits as they were before the turn.
pub inline fn Footprint.start_bits(self, word: Int, offset: Offset) -> u64 {
  proved require @is_recording and 0 <= word < @shape.size + @plane_size
  proved require -@plane_size <= word + offset.words < @shape.size + @plane_size

  window(@start, @margin + word, offset)
}

// Records that the turn depends on the bits that `mask` selects from the 64 at an offset from a
// word.
pub inline fn Footprint.read_bits(edit self, word: Int, offset: Offset, mask: u64) {
  proved require @is_recording and 0 <= word < @shape.size + @plane_size
  proved require -@plane_size <= word + offset.words < @shape.size + @plane_size

  unknown = mask & ~@known_bits(word, offset)
  if unknown == 0 { return }
  (low, high) = split(unknown, offset.shift)

  // Everything outside the board is known, so these can only be words of the board.
  spec at = @margin + word + offset.words
  prove (low == 0 or @known[at] != u64.max_value())
    and (high == 0 or @known[at + 1] != u64.max_value())
  if low != 0 { @read_word(word + offset.words, low) }
  if high != 0 { @read_word(word + offset.words + 1, high) }
}

fn Footprint.read_word(edit self, index: Int, mask: u64) {
  proved require mask != 0
  proved require @is_recording and 0 <= index < @shape.board_size

  if @reads[index] == 0 { @read_order.push(index) }
  @reads[index] |= mask
  @assume(index, mask)
}
