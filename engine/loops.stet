// Notices that a block's rounds, or a turn's passes, are going round in a loop.
//
// This is Brent's algorithm. It keeps one snapshot as a *landmark*, and replaces it at each count
// that's a power of two. Those get farther apart, so a loop of any length comes back to one. Which
// count a loop is found at decides between :endless and :out_of_rounds, so a caller can see it.
import ./workspace { Snapshot }

pub type LoopFinder { first: Size, landmark: Snapshot = [] }

// `first` is the count at which the first landmark is taken, and has to be a power of two.
pub inline fn LoopFinder.new(first: Size) -> LoopFinder { LoopFinder { first } }

// Returns whether the planes are back at the landmark. It has to be given each count in turn.
pub inline fn LoopFinder.has_looped(
  edit self,
  count: Size,
  is_back_at: fn(Snapshot) -> Bool,
  next_landmark: fn() -> Snapshot,
) -> Bool {
  if count < @first { return false }
  if count > @first and is_back_at(@landmark) { return true }
  if count.is_power_of_two() {
    @landmark = []  // There's only room for one.
    @landmark = next_landmark()
  }

  false
}
