// A *situation* is what's taken as given at the start of a turn, so that a shortcut needn't check
// it: where the tracked objects are, which of the watched searches have a match, and whether the
// goal is met. Each situation that comes up gets a number, from 1.
import ./footprint { Footprint }
import ./shortcuts { Situation }
import ./turn { Program }
import ./workspace { Workspace }

pub type Situations {
  // A key is the `watch_bit`s of the searches that match, in two halves, then 1 if the goal is met,
  // and then the address of each tracked object's bit.
  keys: Set<List<u32>> = Set(),
  key: List<u32> = [],
  key_bytes: Int = 0,
}

pub fn Situations.new() -> Situations { Situations {} }

pub fn Situations.clear(edit self) {
  @keys.clear()
  @key_bytes = 0
}

// Returns roughly how much memory they take.
pub fn Situations.bytes(self) -> Int { @key_bytes }

pub fn Situations.matching(self, situation: Situation) -> u64 {
  key = @keys.key_at(Int(situation) - 1)
  u64(key[0]) | (u64(key[1]) << 32)
}

pub fn Situations.is_won(self, situation: Situation) -> Bool {
  @keys.key_at(Int(situation) - 1)[2] == 1
}

// Returns the situation that a workspace is in, between turns.
pub fn Situations.locate(
  edit self,
  program: Program,
  tracked: [Int],
  space: Workspace,
) -> Situation {
  var matching: u64 = 0
  for search in program.watched {
    if search.has_match(space) { matching |= search.watch_bit }
  }

  @number(program, tracked, space, matching, program.is_won(space))
}

// Returns the situation that a turn has led to, and adds what that depends on to its footprint.
pub fn Situations.locate_after(
  edit self,
  program: Program,
  tracked: [Int],
  space: Workspace,
  edit footprint: Footprint,
) -> Situation {
  var matching: u64 = 0
  for search in program.watched {
    if search.explain_any(space, edit footprint) { matching |= search.watch_bit }
  }

  @number(program, tracked, space, matching, program.explain_goal(space, edit footprint))
}

fn Situations.number(
  edit self,
  program: Program,
  tracked: [Int],
  space: Workspace,
  matching: u64,
  is_won: Bool,
) -> Situation {
  @key.clear()
  @key.extend([u32.wrap(matching), u32(matching >> 32), u32(is_won)])
  for plane in tracked {
    for index in plane..plane + program.layout.plane_size {
      var cells = space.word(index)
      while cells != 0 {
        @key.push(u32(index * 64 + cells.trailing_zeros()))
        cells &= cells - 1
      }
    }
  }

  if @keys.position(@key) is some(index) { return Situation(index + 1) }
  @keys.add(copy @key)
  @key_bytes += 48 + 4 * @key.size
  Situation(@keys.size)
}
