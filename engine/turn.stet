// The order of a turn, as README.md gives it.
import ./block { Block, Stop }
import ./grid { Direction, next_occupied }
import ./layout { live_bit }
import ./loops { LoopFinder }
import ./memory { Price, list, word_bytes }
import ./program { Program, all_suit }
import ./scratch { Scratch }
import ./tally { Tally }
import ./workspace { Snapshot, Workspace, snapshot_price }

pub type Input = up | down | left | right | wait

pub type Outcome =
  // The board changed, and doesn't meet the goal.
  | changed
  // The board changed, and meets the goal.
  | won
  // The turn ran to its end, and the board is as it was.
  | unchanged
  // A rule canceled the turn. In this case and those below, the board is as it was.
  | canceled
  // A rule or the passes went round in a loop, and would never have settled.
  | endless
  // A rule was still changing the board after `max_rounds` rounds, or `max_passes` further passes
  // weren't enough.
  | out_of_rounds

pub spec fn Outcome.is_change(self) -> Bool { self is :changed | :won }

table direction_of(input: Input) -> Direction? {
  :up    => :up
  :down  => :down
  :left  => :left
  :right => :right
  :wait  => none
}

pub table outcome_of(stop: Stop) -> Outcome {
  :canceled      => :canceled
  :endless       => :endless
  :out_of_rounds => :out_of_rounds
}

// Plays a turn in the workspace. Returns none if it ran to its end. A footprint has to take the
// players' planes as given.
pub inline fn play(program: Program, edit scratch: Scratch, input: Input, board: [u64]) -> Stop? {
  // Whatever was played, canceled, undone or loaded before, the rules only see the board.
  proved require scratch.space.is_fresh(board)
  proved require scratch.suits(program.layout.shape())

  // The input is given once, however many passes there are.
  claim steer.calls.size <= 1
  claim run_pass.calls.size <= 1 + program.max_passes

  if direction_of(input) is some(direction) { steer(program, edit scratch.space, direction) }
  if program.has_again { return run_passes(program, edit scratch, board) }

  var tally = Tally.for_one_pass(program.max_rounds, program.block_count())
  run_pass(program, edit scratch, edit tally)
}

// Runs passes until one doesn't ask for another, or doesn't change the board. A footprint needs no
// more for that, since it already has each bit that a pass flips.
fn run_passes(program: Program, edit scratch: Scratch, board: [u64]) -> Stop? {
  proved require scratch.space.start == board
  proved require scratch.suits(program.layout.shape())

  var tally = Tally.for_many_passes(program.max_rounds, program.block_count())
  var repeats = 0, before: Snapshot = []

  // The turn's start is no landmark, since only the first pass has the input.
  var finder = LoopFinder.new(first: 1)
  loop {
    // Each pass after the first begins with everything still.
    invariant repeats == 0 or scratch.space.is_at_rest()
    decreases program.max_passes - repeats

    if run_pass(program, edit scratch, edit tally) is some(stop) { return stop }
    if not tally.take_request() { return none }
    scratch.space.drop_intentions()
    if scratch.space.has_same_planes(before, board) { return none }

    // A landmark is the planes from before a pass, since those after it are the next `before`.
    has_looped = finder.has_looped(
      repeats,
      is_back_at: landmark => scratch.space.has_same_planes(landmark, board),
      next_landmark: () => replace(edit before, []),
    )
    if has_looped { return :endless }
    if repeats == program.max_passes { return :out_of_rounds }
    repeats += 1
    before = []  // There's only room for two.
    before = scratch.space.snapshot()
  }
}

// The price of what `run_passes` keeps from one pass to the next.
pub fn passes_price(program: Program) -> Price {
  if program.has_again {
    2 * snapshot_price(program.layout) + list(program.block_count(), word_bytes)
  } else {
    0
  }
}

fn run_pass(program: Program, edit scratch: Scratch, edit tally: Tally) -> Stop? {
  proved require scratch.suits(program.layout.shape())
  proved require tally.block_count == program.block_count()

  if settle(program.early, 0, edit scratch, edit tally) is some(stop) { return stop }
  for movement in program.movements { movement.run(edit scratch.space, edit scratch.footprint) }
  settle(program.late, program.early.size, edit scratch, edit tally)
}

// Runs some blocks, which the tally numbers from `first`.
inline fn settle(blocks: [Block], first: Size, edit scratch: Scratch, edit tally: Tally) -> Stop? {
  proved require all_suit(blocks, scratch.space.shape) and scratch.is_valid()
  proved require first + blocks.size <= tally.block_count

  for at, block in blocks {
    if block.settle(edit scratch, edit tally, first + at) is some(stop) { return stop }
  }

  none
}

fn steer(program: Program, edit space: Workspace, direction: Direction) {
  proved require space.shape == program.layout.shape()

  for player in program.players {
    intentions = program.layout.intention_plane(player.layer, direction)
    var from: Size = 0
    while next_occupied(space.objects()[player.plane..][..program.layout.plane_size], from)
        is some(word) {
      decreases program.layout.plane_size - from

      from = word + 1
      cells = space.word(player.plane + word)
      space.write_word(intentions + word, cells, cells)
      space.note_intentions(live_bit(player.layer, direction), word * 64, word * 64)
    }
  }
}
