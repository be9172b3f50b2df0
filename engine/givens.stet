// What shortcuts take as given about each plane, and so never check. Whenever that changes, the
// shortcuts have to be forgotten. A plane only goes down this list, so that's rare.
// - *Scenery*, such as a wall, hasn't been seen to change.
// - A *fading* plane, such as the keys', hasn't been seen to have a cell that it didn't start with.
// - A *checked* plane has nothing given.
// - A *tracked* plane is part of the situation. Those are the players', and any that turns often
//   depend on all of, such as that of a guard who moves by himself.
import ./footprint { Footprint }
import ./history { Change }
import ./layout { Layout }
import ./position { agree }

// After this many turns, it's decided whether to track more planes.
const sample_size = 128

pub type Givens {
  // The board that the level started with.
  pub readonly start: List<u64>,
  // The bits that are taken to be as they were then: all of the scenery's, and those that were
  // clear in a fading plane.
  pub readonly fixed: List<u64>,
  checked: List<Checked> = [],
  // The objects whose planes are tracked.
  pub readonly tracked: List<Size>,
  sampled: Int = 0,
  // The number of objects, or 0 for a board that's too large for shortcuts.
  pub readonly object_count: ProofOnly<Int>,
} where start.size == fixed.size
  claim every object in @tracked { object < @object_count }
  claim every plane in @checked { plane.object < @object_count }

pub spec fn Givens.suit(self, layout: Layout) -> Bool {
  @start.size == @object_count * layout.plane_size and 0 <= @object_count <= layout.object_count
}

// `wide_reads` counts the turns in the sample that read most of the plane.
type Checked { object: Size, wide_reads: Int = 0 }

// A board that's too large for shortcuts can be left empty.
pub fn Givens.new(layout: Layout, board: [u64]) -> Givens {
  proved require board.is_empty() or board.size == layout.board_size()
  claim result.start == board and result.suit(layout)

  spec object_count = if board.is_empty() { 0 } else { layout.object_count }
  var fixed = List.filled(board.size, u64.max_value()), tracked = List<Size>()
  for player in layout.players.iter() {
    if board.is_empty() { break }
    tracked.push(player)
    plane = layout.object_plane(player)
    fixed[plane..plane + layout.plane_size].fill(0)
  }

  Givens { start: copy board, fixed, tracked, object_count: proof_only(object_count) }
}

pub spec fn Givens.hold_for(self, board: [u64]) -> Bool { agree(board, @start, @fixed) }

// Whether they'd still be true after a turn.
pub fn Givens.allow(self, changes: [Change]) -> Bool {
  proved require every change in changes { change.index < @fixed.size }
  claim result == every change in changes { change.bits & @fixed[change.index] == 0 }

  changes.all(change => change.bits & @fixed[change.index] == 0)
}

pub fn Givens.are_true_of(self, board: [u64]) -> Bool {
  proved require board.size == @start.size
  claim result == @hold_for(board)

  @are_true_in(board, 0, board.size)
}

fn Givens.are_true_in(self, board: [u64], from: Int, to: Int) -> Bool {
  require 0 <= from <= to <= board.size == @start.size
  claim result == every index in from..to { (board[index] ^ @start[index]) & @fixed[index] == 0 }

  for index in from..to {
    if (board[index] ^ @start[index]) & @fixed[index] != 0 { return false }
  }

  true
}

// Gives up what isn't true of a board.
pub fn Givens.weaken(edit self, layout: Layout, board: [u64]) {
  proved require board.size == @start.size == layout.board_size() and @suit(layout)
  claim @hold_for(board)

  for object in 0..layout.object_count {
    invariant every index in 0..object * layout.plane_size {
      (board[index] ^ @start[index]) & @fixed[index] == 0
    }

    plane = layout.object_plane(object)
    end = plane + layout.plane_size
    if @are_true_in(board, plane, end) { continue }
    for index in plane..end { @fixed[index] &= ~@start[index] }
    if @are_true_in(board, plane, end) { continue }
    @fixed[plane..end].fill(0)
    @checked.push(Checked { object })
  }
}

// Adds a turn to the sample, and returns whether that led to another plane being tracked.
pub fn Givens.sample(edit self, layout: Layout, footprint: Footprint) -> Bool {
  proved require @suit(layout) and footprint.has_begun() and footprint.shape == layout.shape()

  for edit checked in @checked {
    if footprint.has_read_most_of(layout.object_plane(checked.object)) { checked.wide_reads += 1 }
  }

  @sampled += 1
  if @sampled < sample_size { return false }

  count = @tracked.size
  for at in reverse 0..@checked.size {
    wide_reads = replace(edit @checked[at].wide_reads, 0)
    if wide_reads > sample_size / 8 { @tracked.push(@checked.remove(at).object) }
  }

  @sampled = 0
  @tracked.size > count
}
