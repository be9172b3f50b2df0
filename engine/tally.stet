// What a turn keeps track of: how many more rounds each block may change the board in, and whether
// a rule has asked for another pass. The early blocks are numbered from 0, and then the late ones.

pub type Tally { pub readonly block_count: ProofOnly<Int>, rounds: Rounds, is_asked: Bool = false }
  claim if @rounds is :left_for_each(left) { left.size == @block_count }

type Rounds =
  // A block only runs once in a pass, so a turn of one pass needn't keep count. This case saves
  // each turn of a game with no `again` the time and the memory for a list.
  | all_of(Size)
  // If each pass had its own rounds, a turn could take the square of the limit.
  | left_for_each(List<Size>)

pub inline fn Tally.for_one_pass(max_rounds: Size, block_count: Size) -> Tally {
  Tally { block_count: proof_only(block_count), rounds: :all_of(max_rounds) }
}

pub fn Tally.for_many_passes(max_rounds: Size, block_count: Size) -> Tally {
  claim result.block_count == block_count

  left = List.filled(block_count, max_rounds)
  Tally { block_count: proof_only(block_count), rounds: :left_for_each(left) }
}

pub inline fn Tally.rounds_left(self, block: Size) -> Size {
  proved require block < @block_count

  match @rounds {
    :all_of(max_rounds) => max_rounds
    :left_for_each(left) => left[block]
  }
}

pub inline fn Tally.set_rounds_left(edit self, block: Size, count: Size) {
  proved require block < @block_count

  if edit @rounds is :left_for_each(left) { left[block] = count }
}

pub inline fn Tally.ask(edit self) { @is_asked = true }

// Returns whether the pass that has just run asked for another, which starts out not having asked.
pub fn Tally.take_request(edit self) -> Bool { replace(edit @is_asked, false) }
