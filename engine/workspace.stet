// The planes that a turn works on. They're a copy of the board, followed by the intentions, so a
// turn that's given up never touches the board itself. A turn that takes a shortcut doesn't use
// them.
import ./grid { Offset, lands_in, vector_size, split, window }
import ./history { Change, are_separate, flip_all, leads_to }
import ./layout { Layout, Shape }
import ./memory { Price, list, u8_bytes, word_bytes }

const touched_mark: u8 = 0x80

pub type Workspace {
  // The planes, with `margin` words on each side, so that a window can hang over an end.
  pub readonly words: List<u64>,
  pub readonly margin: Size,
  // The objects as they were before this turn.
  pub readonly start: ProofOnly<List<u64>>,
  pub readonly shape: ProofOnly<Shape>,
  object_words: Size,
  // The index of each word that this turn has changed, once, even if it was then changed back.
  pub readonly touched: List<Int>,
  // A bit for each plane that has such a word.
  pub readonly changed: u64 = 0,
  // For each word, which bit that is, plus `touched_mark` if it's been touched.
  marks: List<u8>,
  // Most of the board is at rest in most turns, so these say where to look. An intention plane is
  // empty unless its bit is in `live`, and then it's empty outside its words
  // `active_from..active_to`.
  pub readonly live: u64 = 0,
  pub readonly active_from: Int = Int.max_value(),
  pub readonly active_to: Int = 0,
}
  claim @words.size == @marks.size + 2 * @margin and @start.size == @object_words <= @marks.size
  claim @margin == @shape.plane_size + vector_size
    and @object_words == @shape.board_size
    and @marks.size == @shape.size
  claim 0 <= @active_from and 0 <= @active_to <= @shape.plane_size
  claim lists_marked(@touched, @marks)
  // No write goes unrecorded, so `reset` and the board's record can't miss one.
  claim differs_only_where_marked(@words, @margin, @start, @marks)

spec fn lists_marked(touched: [Int], marks: [u8]) -> Bool {
  (every index in touched { 0 <= index < marks.size and marks[index] >= touched_mark })
    and (every index in 0..marks.size { marks[index] < touched_mark or touched.has(index) })
    and every i in 0..touched.size {
      every j in 0..i { touched[i] != touched[j] }
    }
}

spec fn differs_only_where_marked(words: [u64], margin: Int, start: [u64], marks: [u8]) -> Bool {
  every at in 0..words.size {
    index = at - margin
    (0 <= index < marks.size and marks[index] >= touched_mark)
      or words[at] == word_or_zero(start, index)
  }
}

spec fn word_or_zero(board: [u64], index: Int) -> u64 {
  if 0 <= index < board.size { board[index] } else { 0 }
}

// Whether this holds a board, and nothing at all that an earlier turn left behind.
pub spec fn Workspace.is_fresh(self, board: [u64]) -> Bool {
  @start == board
    and @touched.is_empty()
    and (every at in 0..@words.size { @words[at] == word_or_zero(board, at - @margin) })
    and @changed == 0
    and @is_at_rest()
}

// Whether nothing intends to move, or has laid claim to a cell.
pub spec fn Workspace.is_at_rest(self) -> Bool {
  (every at in @margin + @object_words..@words.size { @words[at] == 0 })
    and @live == 0
    and @active_from == Int.max_value()
    and @active_to == 0
}

pub fn workspace_price(layout: Layout) -> Price {
  words = list(layout.size() + 2 * (layout.plane_size + vector_size), word_bytes)
  marks = list(layout.size(), u8_bytes)
  touched = list(layout.size(), word_bytes)
  words + marks + touched
}

pub fn Workspace.new(layout: Layout, board: [u64]) -> Workspace {
  proved require board.size == layout.board_size()
  claim result.is_fresh(board) and result.shape == layout.shape()

  // Nothing looks farther than from one side of the board to the other, and then a vector.
  margin = layout.plane_size + vector_size
  var words = List.filled(layout.size() + 2 * margin, u64(0))
  words[margin..margin + board.size].copy_from(board)
  var marks = List<u8>(), touched = List<Int>()
  marks.reserve_exact(layout.size())
  touched.reserve_exact(layout.size())
  for plane in 0..layout.planes_in_all() { marks.grow_by(layout.plane_size, u8(plane % 64)) }

  Workspace {
    words,
    margin,
    start: proof_only(board),
    shape: proof_only(layout.shape()),
    object_words: board.size,
    touched,
    marks,
  }
}

pub inline fn Workspace.objects(self) -> [u64] { @words[@margin..@margin + @object_words] }

// Goes to another board, between turns.
pub inline fn Workspace.load(edit self, board: [u64]) {
  proved require @is_fresh(@start) and board.size == @start.size
  claim @is_fresh(board)

  @words[@margin..@margin + @object_words].copy_from(board)
  @start = proof_only(board)
}

// Does a recorded turn or undoes it, between turns.
pub fn Workspace.flip(edit self, changes: [Change]) {
  proved require @is_fresh(@start) and are_separate(changes, @start.size)
  claim @is_fresh(@start) and leads_to(old @start, changes, @start)

  flip_all(edit @words[@margin..@margin + @object_words], changes)
  @start = proof_only(@words[@margin..@margin + @object_words])
}

// Adds a change to a list for each word in which the objects differ from the board that the turn
// started with. The intentions don't outlast a turn.
pub inline fn Workspace.list_changes(self, board: [u64], edit changes: List<Change>) {
  spec before = old changes
  proved require board == @start
  claim changes.size >= before.size and changes[..before.size] == before
  claim are_separate(changes[before.size..], board.size)
  claim leads_to(board, changes[before.size..], @objects())
  claim every change in changes[before.size..] { @touched.has(change.index) }

  for at, index in @touched {
    invariant changes.size >= before.size and changes[..before.size] == before
    invariant are_separate(changes[before.size..], board.size)
    invariant every change in changes[before.size..] {
      @touched[..at].has(change.index) and @word(change.index) == board[change.index] ^ change.bits
    }

    if index >= board.size { continue }
    bits = @word(index) ^ board[index]
    if bits != 0 { changes.push(Change { index, bits }) }
  }
}

pub inline fn Workspace.word(self, index: Int) -> u64 {
  proved require -@margin <= index < @shape.size + @margin

  @words[@margin + index]
}

// Taking an intention away makes this smaller, which is why movement comes to an end.
pub spec fn Workspace.intention_total(self) -> Int {
  claim result >= 0

  @words[@margin + @object_words..].sum()
}

// Returns the 64 bits at an offset from a word. Those that are outside the plane have to be masked
// off.
pub inline fn Workspace.bits(self, word: Int, offset: Offset) -> u64 {
  proved require 0 <= word < @shape.size + @shape.plane_size
  proved require -@shape.plane_size <= word + offset.words < @shape.size + @shape.plane_size

  window(@words, @margin + word, offset)
}

// Sets the bits of a word that `mask` selects to those of `value`.
pub inline fn Workspace.write_word(edit self, index: Int, mask: u64, value: u64) {
  proved require -@margin <= index < @shape.size + @margin
    and (mask == 0 or 0 <= index < @shape.size)
  claim if mask == 0 or index < @shape.board_size {
    @intention_total() == (old self).intention_total()
  } else if value == 0 and (old self).word(index) & mask != 0 {
    @intention_total() < (old self).intention_total()
  }

  flips = (@word(index) ^ value) & mask
  if flips == 0 { return }
  prove if value == 0 { @word(index) ^ flips < @word(index) } by bits
  @words[@margin + index] ^= flips

  mark = @marks[index]
  if mark < touched_mark {
    @marks[index] = mark | touched_mark
    @changed |= u64(1) << (mark & 63)
    @touched.push(index)
  }
}

// Sets or clears the bits that `mask` selects from the 64 at an offset from a word.
pub inline fn Workspace.write_bits(edit self, word: Int, offset: Offset, mask: u64, is_set: Bool) {
  spec base = 64 * word + offset.bits()
  proved require mask != 0 and lands_in(mask, base, 0, 64 * @shape.size)
  claim if lands_in(mask, base, 0, 64 * @shape.board_size) {
    @intention_total() == (old self).intention_total()
  }

  value = if is_set { u64.max_value() } else { 0 }
  (low, high) = split(mask, offset.shift)
  @write_word(word + offset.words, low, value)
  if high != 0 { @write_word(word + offset.words + 1, high, value) }
}

// Records that intentions were written to some planes, between two cells, inclusive.
pub inline fn Workspace.note_intentions(edit self, planes: u64, first_cell: Int, last_cell: Int) {
  proved require 0 <= first_cell and last_cell < 64 * @shape.plane_size

  @live |= planes
  @active_from = min(@active_from, first_cell >> 6)
  @active_to = max(@active_to, (last_cell >> 6) + 1)
}

// Enough to recognize the planes later in the same turn, which is the value of each word that had
// been touched. The others were as the turn began, so an empty one stands for its start.
pub type Snapshot = List<u64>

pub fn snapshot_price(layout: Layout) -> Price { list(layout.size(), word_bytes) }

pub fn Workspace.snapshot(self) -> Snapshot { @touched.map(index => @word(index)) }

// Returns exactly whether the planes are as they were at a snapshot.
pub fn Workspace.has_same_planes(self, snapshot: Snapshot, board: [u64]) -> Bool {
  proved require board == @start

  for position, index in @touched {
    was = snapshot.get(position) else if index < board.size { board[index] } else { 0 }
    if @word(index) != was { return false }
  }

  true
}

// Unlike that, this is false if another word has been touched since, even if it was put back. In a
// loop that soon stops happening.
pub fn Workspace.has_same_planes_and_touched_words(self, snapshot: Snapshot) -> Bool {
  if snapshot.size != @touched.size { return false }
  for position, index in @touched {
    if @word(index) != snapshot[position] { return false }
  }

  true
}

// Leaves only the objects. Movement doesn't clear the intentions of those that were blocked, or the
// cells that were claimed.
pub fn Workspace.drop_intentions(edit self) {
  claim @objects() == (old self).objects() and @is_at_rest()

  for index in @touched {
    if index >= @object_words { @words[@margin + index] = 0 }
  }

  @forget_activity()
}

inline fn Workspace.forget_activity(edit self) {
  @live = 0
  @active_from = Int.max_value()
  @active_to = 0
}

// Gets ready for the next turn: the objects are the board's again, and nothing intends to move.
pub fn Workspace.reset(edit self, board: [u64]) {
  proved require board.size == @start.size
  proved require every index in 0..board.size {
    board[index] == @start[index] or @touched.has(index)
  }

  claim @is_fresh(board)

  for index in @touched {
    @words[@margin + index] = if index < board.size { board[index] } else { 0 }
    @marks[index] &= ~touched_mark
  }

  @start = proof_only(board)
  @touched.clear()
  @changed = 0
  @forget_activity()
}
