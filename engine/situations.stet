// A *situation* is what's taken as given at the start of a turn, so that a shortcut needn't check
// it: where the players are, which of the watched searches have a match, and whether the goal is
// met. Each situation that comes up gets a number, from 1.
import ./footprint { Footprint }
import ./shortcuts { Situation }
import ./turn { Program }
import ./workspace { Workspace }

pub type Situations {
  // A key is the `watch_bit`s of the searches that match, then 1 if the goal is met, and then the
  // players' planes.
  keys: Set<List<u64>> = Set(),
  key: List<u64> = [],
}

pub fn Situations.new() -> Situations { Situations {} }

pub fn Situations.clear(edit self) { @keys.clear() }

// Returns roughly how much memory they take.
pub fn Situations.bytes(self) -> Int { @keys.size * (48 + 8 * @key.size) }

pub fn Situations.matching(self, situation: Situation) -> u64 {
  @keys.key_at(Int(situation) - 1)[0]
}

pub fn Situations.is_won(self, situation: Situation) -> Bool {
  @keys.key_at(Int(situation) - 1)[1] == 1
}

// Returns the situation that a workspace is in, between turns.
pub fn Situations.locate(edit self, program: Program, space: Workspace) -> Situation {
  var matching: u64 = 0
  for search in program.watched {
    if search.has_match(space) { matching |= search.watch_bit }
  }

  @number(program, space, matching, program.is_won(space))
}

// Returns the situation that a turn has led to, and adds what that depends on to its footprint.
pub fn Situations.locate_after(
  edit self,
  program: Program,
  space: Workspace,
  edit footprint: Footprint,
) -> Situation {
  var matching: u64 = 0
  for search in program.watched {
    if search.explain_any(space, edit footprint) { matching |= search.watch_bit }
  }

  @number(program, space, matching, program.explain_goal(space, edit footprint))
}

fn Situations.number(
  edit self,
  program: Program,
  space: Workspace,
  matching: u64,
  is_won: Bool,
) -> Situation {
  @key.clear()
  @key.extend([matching, u64(is_won)])
  for player in program.players {
    @key.extend(space.objects()[player.plane..player.plane + program.layout.plane_size])
  }

  if @keys.position(@key) is some(index) { return Situation(index + 1) }
  @keys.add(copy @key)
  Situation(@keys.size)
}
