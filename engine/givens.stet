// The planes that shortcuts take as given, and so never check. Whenever these change, the shortcuts
// have to be forgotten. A plane only goes from scenery to checked to tracked, so that's rare.
import ./footprint { Footprint }
import ./turn { Program }
import ./workspace { Layout }

// After this many turns, it's decided whether to track more planes.
const sample_size = 128

pub type Givens {
  // The planes that haven't been seen to change, such as the walls', and a board that has them.
  scenery: List<Int>,
  pub readonly scenery_bits: u64,
  board: List<u64>,
  // The planes that are part of a situation. They're the players', and any that turns often depend
  // on all of, such as that of a guard who moves by himself.
  pub readonly tracked: List<Int>,
  checked: List<Checked> = [],
  sampled: Int = 0,
  plane_size: Int,
}

// `wide_reads` counts the turns in the sample that read most of the plane.
type Checked { plane: Int, wide_reads: Int = 0 }

pub fn Givens.new(program: Program, board: [u64]) -> Givens {
  tracked = Set.of(program.players.map(player => player.plane)).keys()
  var scenery = List.filled_by(program.layout.object_count, n => program.layout.object_plane(n))
  scenery.retain(plane => not tracked.has(plane))
  Givens {
    scenery_bits: program.layout.plane_bits(scenery),
    scenery,
    board: copy board,
    tracked,
    plane_size: program.layout.plane_size,
  }
}

// Drops the scenery that's different on a board, and returns whether there was any.
pub fn Givens.drop_changed_scenery(edit self, layout: Layout, board: [u64]) -> Bool {
  count = @checked.size
  for at in reverse 0..@scenery.size {
    plane = @scenery[at]
    if board[plane..plane + @plane_size] != @board[plane..plane + @plane_size] {
      @checked.push(Checked { plane: @scenery.remove(at) })
    }
  }

  if @checked.size == count { return false }
  @scenery_bits = layout.plane_bits(@scenery)
  true
}

// Adds a turn to the sample, and returns whether that led to another plane being tracked.
pub fn Givens.sample(edit self, footprint: Footprint) -> Bool {
  for edit checked in @checked {
    checked.wide_reads += Int(footprint.has_read_most_of(checked.plane))
  }

  @sampled += 1
  if @sampled < sample_size { return false }

  count = @tracked.size
  for at in reverse 0..@checked.size {
    wide_reads = replace(edit @checked[at].wide_reads, 0)
    if wide_reads > sample_size / 8 { @tracked.push(@checked.remove(at).plane) }
  }

  @sampled = 0
  @tracked.size > count
}

pub fn Givens.assume(self, edit footprint: Footprint) {
  for plane in @scenery { footprint.assume_plane(plane) }
  for plane in @tracked { footprint.assume_plane(plane) }
}
