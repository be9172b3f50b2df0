// Carries out the intentions that can be, and leaves the blocked objects where they are.
import ./footprint { Footprint }
import ./grid {
  Direction, Grid, Offset, Words, is_between, join, lands_in, offset_bytes, part_lands_in,
}
import ./layout { Layout, Shape, live_bit }
import ./memory { Memory, Price, grown, list, list_bytes, word_bytes }
import ./workspace { Workspace }

// The objects of one layer that intend to go one way.
type Lane {
  live_bit: u64,
  plane: Words,
  stride: Offset,
  // The cells that don't face an edge.
  can_leave: List<u64>,
}

const lane_bytes = offset_bytes + list_bytes + 2 * word_bytes

const lane_count = Direction.all.size

// Layers don't block each other, so each has its own Movement.
pub type Movement {
  object_planes: List<Words>,
  claimed_plane: Words,
  lanes: List<Lane>,
  live_bits: u64,
  plane_size: Words,
}

// This has a word to spare.
pub const movement_bytes = 2 * list_bytes + 4 * word_bytes

spec fn Lane.suits(self, shape: Shape) -> Bool {
  shape.has_intention_plane(@plane)
    and -shape.plane_size <= @stride.words <= shape.plane_size
    and @can_leave.size == shape.plane_size
    and is_between(@can_leave, -@stride.bits(), 64 * shape.plane_size - @stride.bits())
}

pub spec fn Movement.suits(self, shape: Shape) -> Bool {
  (every plane in @object_planes { shape.has_object_plane(plane) })
    and shape.has_intention_plane(@claimed_plane)
    and @plane_size == shape.plane_size
    and @lanes.size <= lane_count
    and every lane in @lanes { lane.suits(shape) }
}

pub fn Movement.compile(grid: Grid, layout: Layout, index: Int, edit memory: Memory) -> Movement {
  proved require layout.has_grid(grid) and 0 <= index < layout.layers.size
  claim if succeeds { result.suits(layout.shape()) }

  layer = layout.layers[index]
  memory.keep(grown(layer.end - layer.first, word_bytes))
  memory.keep(list(lane_count, lane_bytes) + lane_count * list(layout.plane_size, word_bytes))
  var object_planes = List<Words>(), lanes = List<Lane>(), live_bits: u64 = 0
  for object in layer.first..layer.end { object_planes.push(layout.object_plane(object)) }

  for direction in Direction.all {
    live_bits |= live_bit(index, direction)
    lanes.push(Lane {
      live_bit: live_bit(index, direction),
      plane: layout.intention_plane(index, direction),
      stride: Offset(grid.stride(direction)),
      can_leave: grid.cells_with_room(direction, 0, 1),
    })
  }

  Movement {
    object_planes,
    claimed_plane: layout.claimed_plane(index),
    lanes,
    live_bits,
    plane_size: layout.plane_size,
  }
}

// The price of the list of words that `move_all` goes back to. Each lane can list every word, and
// then two more before `follow` cuts the list down.
pub fn vacated_price(layout: Layout) -> Price {
  if layout.layers.is_empty() { 0 } else { grown(lane_count * (layout.plane_size + 2), word_bytes) }
}

// Most layers have nothing to move, and this is inlined so that they don't cost a call.
pub inline fn Movement.run(self, edit space: Workspace, edit footprint: Footprint) {
  proved require @suits(space.shape) and footprint.shape == space.shape

  live = space.live & @live_bits
  if live != 0 { @move_all(edit space, edit footprint, live) }
}

fn Movement.move_all(self, edit space: Workspace, edit footprint: Footprint, live: u64) {
  proved require @suits(space.shape) and footprint.shape == space.shape

  if footprint.is_recording { @explain(space, edit footprint) }
  if not live.is_power_of_two() { @stop_losers(edit space) }

  // Each cell now has at most one taker, so the order of the moves makes no difference. The head of
  // a line moves first, and makes room for the next. One that's found waiting gets another look if
  // a cell is left later on, so `vacated` has the words of those cells.
  var vacated = List<Words>(), all_waiting: u64 = 0
  for done, lane in @lanes {
    invariant vacated.size <= done * @plane_size

    if live & lane.live_bit == 0 { continue }
    for word in space.active_from..space.active_to {
      (moved, waiting) = @move_unblocked(edit space, lane, word)
      all_waiting |= waiting
      if moved != 0 and all_waiting != 0 { vacated.push(word) }
    }
  }

  if not vacated.is_empty() { @follow(edit space, vacated) }
}

// Moves those that were waiting for a cell in one of some words, and then those behind them. It
// only looks next to where something has moved, so the board isn't gone over again for each cell of
// a long line.
fn Movement.follow(self, edit space: Workspace, take vacated: List<Words>) {
  proved require @suits(space.shape) and vacated.size <= lane_count * @plane_size

  while vacated.pop() is some(target) {
    invariant vacated.size <= lane_count * @plane_size
    decreases (space.intention_total(), vacated.size)

    spec total = space.intention_total()
    spec count = vacated.size
    for lane in @lanes {
      invariant space.intention_total() <= total - Int(vacated.size != count)

      if space.live & lane.live_bit == 0 { continue }

      // A lane's movers aim at one word from this one, or from the one before it.
      behind = target - lane.stride.words
      for word in max(behind - 1, space.active_from)..min(behind + 1, space.active_to) {
        (moved, _) = @move_unblocked(edit space, lane, word)
        if moved != 0 { vacated.push(word) }
      }
    }

    // Lines that wind through a word list it again and again. Each word once will do as well.
    if vacated.size > lane_count * @plane_size {
      vacated.clear()
      for word in 0..@plane_size { vacated.push(word) }
    }
  }
}

// Moves those in one word of a lane that aim at an empty cell. Returns them, and those that wait.
inline fn Movement.move_unblocked(
  self,
  edit space: Workspace,
  lane: Lane,
  word: Int,
) -> (u64, u64) {
  proved require @suits(space.shape)
    and lane.suits(space.shape)
    and 0 <= word < space.shape.plane_size
  claim space.intention_total() <= (old space).intention_total() - Int(result.0 != 0)

  movers = space.word(lane.plane + word) & lane.can_leave[word]
  if movers == 0 { return (0, 0) }
  going = movers & ~@occupied(space, word, lane.stride)
  if going != 0 { @advance(edit space, lane, word, going) }
  (going, movers & ~going)
}

// Movement depends on what the layer has in the cells that are being left and aimed at.
fn Movement.explain(self, space: Workspace, edit footprint: Footprint) {
  proved require @suits(space.shape) and footprint.records(space)

  for lane in @lanes {
    if space.live & lane.live_bit == 0 { continue }
    for word in space.active_from..space.active_to {
      movers = space.word(lane.plane + word) & lane.can_leave[word]
      if movers == 0 { continue }
      for offset in [Offset(0), lane.stride] {
        // Reading the objects that are there saves reading those that aren't.
        for plane in @object_planes {
          footprint.read_bits(plane + word, offset, movers & space.bits(plane + word, offset))
        }

        for plane in @object_planes { footprint.read_bits(plane + word, offset, movers) }
      }
    }
  }
}

// Where several objects aim at one cell, takes the intention from all but the first lane's.
fn Movement.stop_losers(self, edit space: Workspace) {
  proved require @suits(space.shape)

  for lane in @lanes {
    if space.live & lane.live_bit == 0 { continue }
    for word in space.active_from..space.active_to {
      movers = space.word(lane.plane + word) & lane.can_leave[word]
      if movers == 0 { continue }
      proof stays_on_board(lane, space.shape, word, movers)
      space.write_word(
        lane.plane + word,
        movers & space.bits(@claimed_plane + word, lane.stride),
        0,
      )
      space.write_bits(@claimed_plane + word, lane.stride, movers, true)
    }
  }
}

inline fn Movement.occupied(self, space: Workspace, word: Int, offset: Offset) -> u64 {
  proved require @suits(space.shape) and 0 <= word < space.shape.plane_size
  proved require -space.shape.plane_size <= offset.words <= space.shape.plane_size

  var low: u64 = 0, high: u64 = 0
  words = space.words[space.margin + word + offset.words..]
  for plane in @object_planes {
    low |= words[plane]
    high |= words[plane + 1]
  }

  join(low, high, offset.shift)
}

inline fn Movement.advance(self, edit space: Workspace, lane: Lane, word: Int, going: u64) {
  proved require @suits(space.shape)
    and lane.suits(space.shape)
    and 0 <= word < space.shape.plane_size
  proved require going & ~lane.can_leave[word] == 0 and going & space.word(lane.plane + word) != 0
  claim space.intention_total() < (old space).intention_total()

  space.write_word(lane.plane + word, going, 0)
  for plane in @object_planes {
    leaving = space.word(plane + word) & going
    if leaving == 0 { continue }
    proof stays_on_board(lane, space.shape, word, leaving)
    space.write_word(plane + word, leaving, 0)
    space.write_bits(plane + word, lane.stride, leaving, true)
  }
}

proof fn stays_on_board(lane: Lane, shape: Shape, word: Int, movers: u64) {
  require lane.suits(shape) and 0 <= word < shape.plane_size and movers & ~lane.can_leave[word] == 0
  claim lands_in(movers, 64 * word + lane.stride.bits(), 0, 64 * shape.plane_size)

  part_lands_in(
    lane.can_leave,
    word,
    movers,
    -lane.stride.bits(),
    64 * shape.plane_size - lane.stride.bits(),
  )
}
