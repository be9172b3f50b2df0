// A rule, with any that are joined to it, which repeats until it has nothing left to change.
import ../language/rule { Rule }
import ./footprint { Footprint }
import ./grid { Grid }
import ./layout { Layout }
import ./pattern { Chosen, Pass, Pattern, expand }
import ./search { Search }
import ./workspace { Workspace }

// Why a turn was given up.
pub type Stop = canceled | endless | out_of_rounds

// Most rules settle in fewer rounds than this, and so pay nothing for the search for loops.
const first_landmark = 4

pub type Block { patterns: List<Pattern> }

pub fn Block.compile(grid: Grid, layout: Layout, rules: [Rule]) -> Block {
  Block { patterns: rules.flat_map(rule => expand(grid, layout, rule)) }
}

pub fn Block.watch(edit self, players: [Int], edit watched: List<Search>) {
  for edit pattern in @patterns { pattern.watch(players, edit watched) }
}

// A round runs each pattern once. Up to `max_rounds` of them may change something.
pub inline fn Block.settle(
  self,
  edit space: Workspace,
  edit chosen: Chosen,
  edit footprint: Footprint,
  max_rounds: Int,
) -> Stop? {
  match @round(edit space, edit chosen, edit footprint) {
    :no_match => none
    :canceled => :canceled
    :rewrote => @repeat(edit space, edit chosen, edit footprint, max_rounds)
  }
}

inline fn Block.round(
  self,
  edit space: Workspace,
  edit chosen: Chosen,
  edit footprint: Footprint,
) -> Pass {
  var pass = Pass.no_match
  for pattern in @patterns {
    match pattern.run(edit space, edit chosen, edit footprint) {
      :no_match => {}
      :rewrote => pass = :rewrote
      :canceled => return :canceled
    }
  }

  pass
}

// Carries on after a first round that changed something.
fn Block.repeat(
  self,
  edit space: Workspace,
  edit chosen: Chosen,
  edit footprint: Footprint,
  max_rounds: Int,
) -> Stop? {
  var rounds = 0, landmark = List<u64>()
  loop {
    if rounds == max_rounds { return :out_of_rounds }
    rounds += 1

    // This is Brent's algorithm. The landmarks get farther apart, so a loop of any length comes
    // back to one of them.
    if rounds >= first_landmark {
      if space.is_at(landmark) { return :endless }
      if rounds.is_power_of_two() { landmark = space.landmark() }
    }

    match @round(edit space, edit chosen, edit footprint) {
      :no_match => return none
      :canceled => return :canceled
      :rewrote => {}
    }
  }
}
