// What shortcuts take as given about each plane, and so never check. Whenever that changes, the
// shortcuts have to be forgotten. A plane only goes down this list, so that's rare.
// - *Scenery*, such as a wall, hasn't been seen to change.
// - A *fading* plane, such as the keys', hasn't been seen to have a cell that it didn't start with.
// - A *checked* plane has nothing given.
// - A *tracked* plane is part of the situation. Those are the players', and any that turns often
//   depend on all of, such as that of a guard who moves by himself.
import ./footprint { Footprint }
import ./layout { Layout }
import ./turn { Program }

// After this many turns, it's decided whether to track more planes.
const sample_size = 128

pub type Givens {
  scenery: List<Int>,
  fading: List<Int> = [],
  checked: List<Checked> = [],
  pub readonly tracked: List<Int>,
  // The `plane_bit`s of the scenery and the fading planes.
  fixed_bits: u64,
  // The board that the level started with.
  start: List<u64>,
  sampled: Int = 0,
  plane_size: Int,
}

// `wide_reads` counts the turns in the sample that read most of the plane.
type Checked { plane: Int, wide_reads: Int = 0 }

pub fn Givens.new(program: Program, board: [u64]) -> Givens {
  tracked = Set.of(program.players.map(player => player.plane)).keys()
  var scenery = List.filled_by(program.layout.object_count, n => program.layout.object_plane(n))
  scenery.retain(plane => not tracked.has(plane))
  Givens {
    fixed_bits: program.layout.plane_bits(scenery),
    scenery,
    tracked,
    start: copy board,
    plane_size: program.layout.plane_size,
  }
}

// Whether they're true of a board, which only differs in the `changed` planes from one that they're
// true of.
pub inline fn Givens.hold_for(self, board: [u64], changed: u64) -> Bool {
  changed & @fixed_bits == 0
    or (@scenery.all(plane => @is_unchanged(board, plane))
      and not @fading.any(plane => @has_grown(board, plane)))
}

fn Givens.is_unchanged(self, board: [u64], plane: Int) -> Bool {
  board[plane..plane + @plane_size] == @start[plane..plane + @plane_size]
}

fn Givens.has_grown(self, board: [u64], plane: Int) -> Bool {
  for index in plane..plane + @plane_size {
    if board[index] & ~@start[index] != 0 { return true }
  }

  false
}

// Gives up what isn't true of a board.
pub fn Givens.weaken(edit self, layout: Layout, board: [u64]) {
  for at in reverse 0..@scenery.size {
    if not @is_unchanged(board, @scenery[at]) { @fading.push(@scenery.remove(at)) }
  }

  for at in reverse 0..@fading.size {
    if @has_grown(board, @fading[at]) { @checked.push(Checked { plane: @fading.remove(at) }) }
  }

  @fixed_bits = layout.plane_bits(@scenery + @fading)
}

// Adds a turn to the sample, and returns whether that led to another plane being tracked.
pub fn Givens.sample(edit self, footprint: Footprint) -> Bool {
  for edit checked in @checked {
    checked.wide_reads += Int(footprint.has_read_most_of(checked.plane))
  }

  @sampled += 1
  if @sampled < sample_size { return false }

  count = @tracked.size
  for at in reverse 0..@checked.size {
    wide_reads = replace(edit @checked[at].wide_reads, 0)
    if wide_reads > sample_size / 8 { @tracked.push(@checked.remove(at).plane) }
  }

  @sampled = 0
  @tracked.size > count
}

pub fn Givens.assume(self, edit footprint: Footprint) {
  for plane in @scenery { footprint.assume_plane(plane) }
  for plane in @tracked { footprint.assume_plane(plane) }
  for plane in @fading {
    for index in plane..plane + @plane_size { footprint.assume(index, ~@start[index]) }
  }
}
