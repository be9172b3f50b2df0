// All that a turn writes to while its rules run.
import ./footprint { Footprint }
import ./layout { Layout, Shape }
import ./pattern { Chosen }
import ./workspace { Workspace }

pub data Scratch { space: Workspace, chosen: Chosen, footprint: Footprint }

// Whether its parts were all made for one shape of level.
pub spec fn Scratch.suits(self, shape: Shape) -> Bool {
  @space.shape == shape == @footprint.shape and @chosen.suits(shape)
}

pub spec fn Scratch.is_valid(self) -> Bool { @suits(@space.shape) }

pub fn Scratch.new(layout: Layout, board: [u64]) -> Scratch {
  proved require board.size == layout.board_size()
  claim result.suits(layout.shape())
  claim result.space.is_fresh(board) and not result.footprint.is_recording

  Scratch {
    space: Workspace.new(layout, board),
    chosen: Chosen.new(layout),
    footprint: Footprint.new(layout),
  }
}
