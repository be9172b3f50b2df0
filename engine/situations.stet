// A *situation* is what's taken as given at the start of a turn, so that a shortcut needn't check
// it: where the players are, and whether the goal is met. Each that comes up gets a number.
import ./footprint { Footprint }
import ./shortcuts { Situation }
import ./turn { Program }
import ./workspace { Workspace }

pub type Situations {
  // A key is the players' planes, and then 1 if the goal is met. Numbers start at 1.
  keys: Set<List<u64>> = Set(),
  key: List<u64> = [],
}

pub fn Situations.new() -> Situations { Situations {} }

pub fn Situations.clear(edit self) { @keys.clear() }

// Returns roughly how much memory they take.
pub fn Situations.bytes(self) -> Int { @keys.size * (48 + 8 * @key.size) }

pub fn Situations.is_won(self, situation: Situation) -> Bool {
  @keys.key_at(Int(situation) - 1).last() == 1
}

// Returns the situation that a workspace is in.
pub fn Situations.locate(
  edit self,
  program: Program,
  space: Workspace,
  edit footprint: Footprint,
) -> Situation {
  @key.clear()
  for player in program.players {
    @key.extend(space.objects()[player.plane..player.plane + program.layout.plane_size])
  }

  if footprint.is_recording { program.explain_goal(space, edit footprint) }
  @key.push(u64(program.is_won(space)))
  if @keys.position(@key) is some(index) { return Situation(index + 1) }
  @keys.add(copy @key)
  Situation(@keys.size)
}
