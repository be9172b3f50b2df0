// The planes that haven't been seen to change, such as the walls'. Shortcuts take them as given, so
// when one does change, it's dropped from here for good and the shortcuts have to be forgotten.
import ./footprint { Footprint }
import ./turn { Program }

pub type Scenery { planes: List<Int>, plane_size: Int, board: List<u64> }

// The players' planes are left out, since a situation says what's in them.
pub fn Scenery.new(program: Program, board: [u64]) -> Scenery {
  var planes = List.filled_by(program.layout.object_count, n => program.layout.object_plane(n))
  planes.retain(plane => not program.players.any(player => player.plane == plane))
  Scenery { planes, plane_size: program.layout.plane_size, board: copy board }
}

// Drops the planes that are different on a board, and returns whether there were any.
pub fn Scenery.drop_changed(edit self, board: [u64]) -> Bool {
  count = @planes.size
  @planes.retain(plane => board[plane..plane + @plane_size] == @board[plane..plane + @plane_size])
  @planes.size < count
}

pub fn Scenery.assume(self, edit footprint: Footprint) {
  for plane in @planes { footprint.assume_plane(plane) }
}
