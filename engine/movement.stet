// Carries out the intentions that can be, and leaves the blocked objects where they are.
import ./footprint { Footprint }
import ./grid { Direction, Grid, Offset, join }
import ./layout { Layout, live_bit }
import ./workspace { Workspace }

// The objects of one layer that intend to go one way.
type Lane {
  live_bit: u64,
  plane: Int,
  stride: Offset,
  // The cells that don't face an edge.
  can_leave: List<u64>,
}

// Layers don't block each other, so each has its own Movement.
pub type Movement { object_planes: List<Size>, taken_plane: Int, lanes: List<Lane>, live_bits: u64 }

pub fn Movement.compile(grid: Grid, layout: Layout, index: Int) -> Movement {
  layer = layout.layers[index]
  lanes = Direction.all.map(direction => Lane {
    live_bit: live_bit(index, direction),
    plane: layout.intention_plane(index, direction),
    stride: Offset(grid.stride(direction)),
    can_leave: grid.cells_with_room(direction, 0, 1),
  })

  Movement {
    object_planes: List.filled_by(
      layer.end - layer.first,
      n => layout.object_plane(layer.first + n),
    ),
    taken_plane: layout.taken_plane(index),
    live_bits: u64(lanes.sum(lane => lane.live_bit)),
    lanes,
  }
}

pub fn Movement.run(self, edit space: Workspace, edit footprint: Footprint) {
  live = space.live & @live_bits
  if live == 0 { return }
  if footprint.is_recording { @explain(space, edit footprint) }
  if not live.is_power_of_two() { @stop_losers(edit space) }

  // Each cell now has at most one taker, so the order of the moves makes no difference. The head of
  // a line moves first, and makes room for the next.
  loop {
    var moved: u64 = 0, waiting: u64 = 0
    for lane in @lanes {
      if live & lane.live_bit == 0 { continue }
      for word in space.active_from..space.active_to {
        movers = space.word(lane.plane + word) & lane.can_leave[word]
        if movers == 0 { continue }
        going = movers & ~@occupied(space, word, lane.stride)
        if going != 0 { @advance(edit space, lane, word, going) }
        moved |= going
        waiting |= movers & ~going
      }
    }

    if moved == 0 or waiting == 0 { return }
  }
}

// Movement depends on what the layer has in the cells that are being left and aimed at.
fn Movement.explain(self, space: Workspace, edit footprint: Footprint) {
  for lane in @lanes {
    if space.live & lane.live_bit == 0 { continue }
    for word in space.active_from..space.active_to {
      movers = space.word(lane.plane + word) & lane.can_leave[word]
      if movers == 0 { continue }
      for offset in [Offset(0), lane.stride] {
        // Reading the objects that are there saves reading those that aren't.
        for plane in @object_planes {
          footprint.read_bits(plane + word, offset, movers & space.bits(plane + word, offset))
        }

        for plane in @object_planes { footprint.read_bits(plane + word, offset, movers) }
      }
    }
  }
}

// Where several objects aim at one cell, takes the intention from all but the first lane's.
fn Movement.stop_losers(self, edit space: Workspace) {
  for lane in @lanes {
    if space.live & lane.live_bit == 0 { continue }
    for word in space.active_from..space.active_to {
      movers = space.word(lane.plane + word) & lane.can_leave[word]
      if movers == 0 { continue }
      space.write_word(lane.plane + word, movers & space.bits(@taken_plane + word, lane.stride), 0)
      space.write_bits(@taken_plane + word, lane.stride, movers, true)
    }
  }
}

inline fn Movement.occupied(self, space: Workspace, word: Int, offset: Offset) -> u64 {
  var low: u64 = 0, high: u64 = 0
  words = space.words[space.margin + word + offset.words..]
  for plane in @object_planes {
    low |= words[plane]
    high |= words[plane + 1]
  }

  join(low, high, offset.shift)
}

inline fn Movement.advance(self, edit space: Workspace, lane: Lane, word: Int, going: u64) {
  space.write_word(lane.plane + word, going, 0)
  for plane in @object_planes {
    leaving = space.word(plane + word) & going
    if leaving == 0 { continue }
    space.write_word(plane + word, leaving, 0)
    space.write_bits(plane + word, lane.stride, leaving, true)
  }
}
