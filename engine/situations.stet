// A *situation* is what's taken as given at the start of a turn, so that a shortcut needn't check
// it: where the tracked objects are, and which of the watched searches have a match. Each situation
// that comes up gets a number, from 1.
import ./footprint { Footprint }
import ./grid { has_bit }
import ./shortcuts { Situation, unknown }
import ./turn { Program }
import ./workspace { Workspace }

// `matching` has the `watch_bit`s of the searches that match. The tracked objects are the addresses
// from the previous entry's `end` to this one's.
type Entry { matching: u64, hash: u32, end: u32 }

// Enough to find a situation in the table, and to tell it from others with the board's help.
type Key { matching: u64, hash: u32, object_count: Int }

// This has a hash table of its own, since each `load` looks in it, and a Map would need a key
// built.
pub type Situations {
  tracked_words: List<u16>,
  // The `watch_bit`s of the searches that still need watching, given what's tracked.
  pub readonly watched: u64,
  // The `plane_bit`s of the planes that those read.
  pub readonly inputs: u64,
  entries: List<Entry> = [Entry { matching: 0, hash: 0, end: 0 }],
  addresses: List<u32> = [],
  // The size is a power of two, and at least half are `unknown`.
  slots: List<Situation> = [unknown],
}
  claim @entries.size > 0

pub fn Situations.new(program: Program, tracked: [Int]) -> Situations {
  var tracked_words = List<u16>(), watched: u64 = 0, inputs: u64 = 0
  for plane in tracked {
    for index in plane..plane + program.layout.plane_size { tracked_words.push(u16(index)) }
  }

  for search in program.watched {
    if search.looks_everywhere(tracked) {
      watched |= search.watch_bit
      inputs |= search.inputs
    }
  }

  Situations { tracked_words, watched, inputs }
}

pub fn Situations.bytes(self) -> Int { 16 * @entries.size + 4 * (@addresses.size + @slots.size) }

pub fn Situations.matching(self, situation: Situation) -> u64 { @entries[situation].matching }

// Returns the situation that a workspace is in, between turns.
pub fn Situations.locate(edit self, program: Program, space: Workspace) -> Situation {
  claim result != unknown

  var matching: u64 = 0
  for search in program.watched {
    if @watched & search.watch_bit != 0 and search.has_match(space) { matching |= search.watch_bit }
  }

  @number(space.objects(), matching)
}

// Returns the situation that a board is in, or `unknown` if that hasn't come up before.
pub inline fn Situations.find(self, board: [u64], matching: u64) -> Situation {
  @look_up(board, @key(board, matching))
}

// Returns the situation that a turn has led to, and adds what that depends on to its footprint.
pub fn Situations.locate_after(
  edit self,
  program: Program,
  space: Workspace,
  edit footprint: Footprint,
) -> Situation {
  claim result != unknown

  var matching: u64 = 0
  for search in program.watched {
    if @watched & search.watch_bit != 0 and search.explain_any(space, edit footprint) {
      matching |= search.watch_bit
    }
  }

  @number(space.objects(), matching)
}

// Brings a set of matching searches up to date, after some planes have changed.
pub inline fn Situations.survey(
  self,
  program: Program,
  space: Workspace,
  before: u64,
  changed: u64,
) -> u64 {
  var matching = before, rest = @watched
  while rest != 0 {
    search = program.watched[rest.trailing_zeros()]
    rest &= rest - 1
    if search.inputs & changed == 0 { continue }
    matching &= ~search.watch_bit
    if search.has_match(space) { matching |= search.watch_bit }
  }

  matching
}

inline fn Situations.key(self, board: [u64], matching: u64) -> Key {
  var hash = matching, object_count = 0
  for index in @tracked_words {
    hash = hash.rotate_left(23) +% board[index] *% 0x9e37_79b9_7f4a_7c15
    object_count += board[index].count_ones()
  }

  Key {
    matching,
    hash: u32.wrap(((hash ^ (hash >> 32)) *% 0x9e37_79b9_7f4a_7c15) >> 32),
    object_count,
  }
}

inline fn Situations.look_up(self, board: [u64], key: Key) -> Situation {
  var slot = Int(key.hash)
  loop {
    situation = @slots[slot & (@slots.size - 1)]
    if situation == unknown or @describes(situation, board, key) { return situation }
    slot += 1
  }
}

inline fn Situations.describes(self, situation: Situation, board: [u64], key: Key) -> Bool {
  entry = @entries[situation]
  if entry.hash != key.hash or entry.matching != key.matching { return false }
  addresses = @addresses[@entries[situation - 1].end..entry.end]
  addresses.size == key.object_count and addresses.all(address => has_bit(board, address))
}

fn Situations.number(edit self, board: [u64], matching: u64) -> Situation {
  claim result != unknown

  key = @key(board, matching)
  found = @look_up(board, key)
  if found != unknown { return found }

  for index in @tracked_words {
    var cells = board[index]
    while cells != 0 {
      @addresses.push(u32(Int(index) * 64 + cells.trailing_zeros()))
      cells &= cells - 1
    }
  }

  situation = Situation(@entries.size)
  @entries.push(Entry { matching, hash: key.hash, end: u32(@addresses.size) })
  if 2 * Int(situation) > @slots.size {
    @slots = List.filled(2 * @slots.size, unknown)
    for earlier in 1..situation { @place(Situation(earlier)) }
  }

  @place(situation)
  situation
}

fn Situations.place(edit self, situation: Situation) {
  var slot = Int(@entries[situation].hash)
  while @slots[slot & (@slots.size - 1)] != unknown { slot += 1 }
  @slots[slot & (@slots.size - 1)] = situation
}
