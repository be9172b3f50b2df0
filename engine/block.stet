// A rule, with any that are joined to it, which repeats until it has nothing left to change.
import bitset { BitSet }
import ../language/rule { Rule }
import ./grid { Grid }
import ./layout { Layout, Shape }
import ./loops { LoopFinder }
import ./memory { Memory, list_bytes }
import ./pattern { Tried }
import ./room { Sets }
import ./scratch { Scratch }
import ./search { Search, are_watched }
import ./tally { Tally }
import ./tries { Try, add_tries, all_suit }

// Why a turn was given up.
pub type Stop = canceled | endless | out_of_rounds

// Most rules settle in fewer rounds than this, and so pay nothing for the search for loops.
const first_landmark = 4

pub type Block { tries: List<Try> }

pub const block_bytes = list_bytes

pub spec fn Block.suits(self, shape: Shape) -> Bool { all_suit(@tries, shape) }

pub fn Block.compile(grid: Grid, layout: Layout, rules: [Rule], edit memory: Memory) -> Block {
  proved require layout.has_grid(grid) and every rule in rules { rule.is_on(layout.layers) }
  claim if succeeds { result.suits(layout.shape()) }

  var block = Block { tries: [] }
  for rule in rules { add_tries(grid, layout, rule, edit block.tries, edit memory) }

  block
}

pub fn Block.sets_needed(self) -> Sets {
  var most: Sets = 0
  for attempt in @tries {
    if attempt is :general(general) { most = max(most, general.sets_needed()) }
  }

  most
}

pub fn Block.watch(
  edit self,
  players: BitSet,
  edit watched: List<Search>,
  edit memory: Memory,
  shape: ProofOnly<Shape>,
) {
  proved require @suits(shape) and are_watched(watched, shape)
  claim @suits(shape) and are_watched(watched, shape)

  for at in 0..@tries.size { @tries[at].watch(players, edit watched, edit memory, shape) }
}

// A round runs each try once. One that changes something is counted under the block's `number`.
pub inline fn Block.settle(self, edit scratch: Scratch, edit tally: Tally, number: Size) -> Stop? {
  proved require @suits(scratch.space.shape) and scratch.is_valid() and number < tally.block_count

  match @round(edit scratch, edit tally) {
    :no_match | :asked => none
    :canceled => :canceled
    :rewrote => @repeat(edit scratch, edit tally, number)
  }
}

inline fn Block.round(self, edit scratch: Scratch, edit tally: Tally) -> Tried {
  proved require @suits(scratch.space.shape) and scratch.is_valid()

  var tried = Tried.no_match
  for attempt in @tries {
    match attempt.run(edit scratch) {
      :no_match => {}
      :asked => tally.ask()
      :rewrote => tried = :rewrote
      :canceled => return :canceled
    }
  }

  tried
}

// Carries on after a first round that changed something.
fn Block.repeat(self, edit scratch: Scratch, edit tally: Tally, number: Size) -> Stop? {
  proved require @suits(scratch.space.shape) and scratch.is_valid() and number < tally.block_count

  max_rounds = tally.rounds_left(number)
  var rounds = 0, finder = LoopFinder.new(first_landmark)
  loop {
    decreases max_rounds - rounds

    if rounds == max_rounds { return :out_of_rounds }
    rounds += 1

    // The exact test that passes use would find some loops sooner, and so change their outcomes.
    has_looped = finder.has_looped(
      rounds,
      is_back_at: landmark => scratch.space.has_same_planes_and_touched_words(landmark),
      next_landmark: () => scratch.space.snapshot(),
    )
    if has_looped { return :endless }

    match @round(edit scratch, edit tally) {
      :no_match | :asked => {
        tally.set_rounds_left(number, max_rounds - rounds)
        return none
      }
      :canceled => return :canceled
      :rewrote => {}
    }
  }
}
