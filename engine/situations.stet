// A *situation* is what's taken as given at the start of a turn, so that a shortcut needn't check
// it: where the tracked objects are, and which of the watched searches have a match. Each situation
// that comes up gets a number, from 1.
part proofs/situations

import bitset { BitSet }
import ./footprint { Footprint }
import ./givens { Givens }
import ./grid { bit, fewer_ones, has_bit, has_each_bit }
import ./position { agree, agree_through, covers }
import ./program { Program }
import ./workspace { Workspace }

// The most words that a board may have, if it's to have situations and shortcuts. They keep an
// index in 16 bits.
pub const max_words = 4096

pub type Situation = u32

// The situation that never has a shortcut.
pub const unknown: Situation = 0

// `matching` has the `watch_bit`s of the searches that match. The tracked objects are the addresses
// from the previous entry's `end` to this one's.
type Entry { matching: u64, hash: u32, end: u32 }

// Enough to find a situation in the table, and to tell it from others with the board's help.
type Key { matching: u64, hash: u32, object_count: Int }

// This has a hash table of its own, since each `load` looks in it, and a Map would need a key
// built.
pub type Situations {
  tracked_words: List<u16>,
  // The bits that all the boards in a situation have in common, which are the fixed and the
  // tracked.
  pub readonly given: List<u64>,
  // The `watch_bit`s of the searches that still need watching, given what's tracked.
  pub readonly watched: u64,
  // The `plane_bit`s of the planes that those read.
  pub readonly inputs: u64,
  entries: List<Entry> = [Entry { matching: 0, hash: 0, end: 0 }],
  addresses: List<u32> = [],
  // The size is a power of two, and at least half are `unknown`.
  slots: List<Situation> = [unknown],
  // The first board that came up in each situation, and the Givens' own two fields.
  pub readonly samples: ProofOnly<List<List<u64>>> = proof_only([[]]),
  start: ProofOnly<List<u64>>,
  fixed: ProofOnly<List<u64>>,
}
  claim @entries.size == @samples.size > 0
  claim @given.size == @fixed.size and every index in @tracked_words { index < @given.size }
  claim every index, bits in @given {
    bits == @fixed[index] or any word in @tracked_words { word == index }
  }
  claim covers(@given, @fixed)
  claim @tracked_words.size <= max_words
  claim every slot in @slots { slot < @entries.size }
  claim filled(@slots) < @entries.size
    and @slots.size > 0
    and 2 * (@entries.size - 1) <= @slots.size
  claim every entry in @entries { entry.end <= @addresses.size }
    and @entries[@entries.size - 1].end == @addresses.size
  claim every at in 1..@entries.size {
    agree(@samples[at], @start, @fixed)
      and @entries[at - 1].end <= @entries[at].end
      and lists_objects(
        @addresses[@entries[at - 1].end..@entries[at].end],
        @samples[at],
        @tracked_words,
      )
  }

// Whether so many more could be added, however many objects they track.
pub spec fn Situations.have_room_for(self, more: Int) -> Bool {
  @entries.size + @addresses.size + more * (1 + 64 * max_words) < 1 << 32
}

// Whether each search that's watched is one of a program's.
pub spec fn Situations.watch(self, program: Program) -> Bool {
  @watched.bit_width() <= program.watched.size
}

pub spec fn Situations.are_for(self, givens: Givens) -> Bool {
  @start == givens.start and @fixed == givens.fixed
}

// Whether a board is the same as the others in a situation, in all of the given bits.
pub spec fn Situations.includes(self, situation: Situation, board: [u64]) -> Bool {
  unknown < situation < @samples.size and agree(board, @samples[situation], @given)
}

// Whether a board has the fixed bits, without which it's in no situation.
pub spec fn Situations.admit(self, board: [u64]) -> Bool { agree(board, @start, @fixed) }

pub fn Situations.new(program: Program, givens: Givens) -> Situations {
  proved require givens.suit(program.layout) and givens.fixed.size <= max_words
  claim result.watch(program) and result.have_room_for(2)
  claim result.are_for(givens)
    and result.samples.size == 1
    and result.given.size == givens.fixed.size

  var is_tracked = List.filled(givens.fixed.size, false)
  for object in givens.tracked {
    plane = program.layout.object_plane(object)
    is_tracked[plane..plane + program.layout.plane_size].fill(true)
  }

  var tracked_words = List<u16>(), given = copy givens.fixed
  for index in 0..given.size {
    if not is_tracked[index] { continue }
    tracked_words.push(u16(index))
    given[index] = u64.max_value()
  }

  tracked = BitSet.of(givens.tracked)
  var watched: u64 = 0, inputs: u64 = 0
  for at, search in program.watched {
    invariant watched.bit_width() <= at

    if search.looks_everywhere(tracked) {
      watched |= search.watch_bit
      inputs |= search.inputs
    }
  }

  Situations {
    tracked_words,
    given,
    watched,
    inputs,
    start: proof_only(givens.start),
    fixed: proof_only(givens.fixed),
  }
}

pub fn Situations.bytes(self) -> Int { 16 * @entries.size + 4 * (@addresses.size + @slots.size) }

// Returns how many there are, with `unknown`.
pub fn Situations.count(self) -> Size {
  claim result == @samples.size

  @entries.size
}

pub fn Situations.matching(self, situation: Situation) -> u64 {
  proved require situation < @samples.size

  @entries[situation].matching
}

// Returns the situation that a workspace is in, between turns.
pub fn Situations.locate(edit self, program: Program, space: Workspace) -> Situation {
  proved require @have_room_for(2)
  proved require space.shape == program.layout.shape()
  proved require @admit(space.objects())
  claim @have_room_for(1)
  claim @includes(result, space.objects()) and (old @samples).is_prefix_of(@samples)

  var matching: u64 = 0
  for search in program.watched {
    if @watched & search.watch_bit != 0 and search.has_match(space) { matching |= search.watch_bit }
  }

  @number(space.objects(), matching)
}

// Returns the situation that a board is in, or `unknown` if that hasn't come up before.
pub inline fn Situations.find(self, board: [u64], matching: u64) -> Situation {
  proved require @admit(board)
  claim result == unknown or @includes(result, board)

  @look_up(board, @key(board, matching))
}

// Returns the situation that a turn has led to, and adds what that depends on to its footprint.
pub fn Situations.locate_after(
  edit self,
  program: Program,
  space: Workspace,
  edit footprint: Footprint,
) -> Situation {
  proved require @have_room_for(1)
  proved require space.shape == program.layout.shape() and footprint.records(space)
  proved require @admit(space.objects())
  claim @includes(result, space.objects()) and (old @samples).is_prefix_of(@samples)

  var matching: u64 = 0
  for search in program.watched {
    if @watched & search.watch_bit != 0 and search.explain_any(space, edit footprint) {
      matching |= search.watch_bit
    }
  }

  @number(space.objects(), matching)
}

// Brings a set of matching searches up to date, after some planes have changed.
pub inline fn Situations.survey(
  self,
  program: Program,
  space: Workspace,
  before: u64,
  changed: u64,
) -> u64 {
  proved require @watch(program)
  proved require space.shape == program.layout.shape()

  var matching = before, rest = @watched
  while rest != 0 {
    invariant rest & ~@watched == 0

    search = program.watched[rest.trailing_zeros()]
    rest &= rest - 1
    if search.inputs & changed == 0 { continue }
    matching &= ~search.watch_bit
    if search.has_match(space) { matching |= search.watch_bit }
  }

  matching
}

inline fn Situations.key(self, board: [u64], matching: u64) -> Key {
  proved require board.size == @given.size
  claim result.object_count == population(board, @tracked_words)

  var hash = matching, object_count = 0
  for index in @tracked_words {
    hash = hash.rotate_left(23) +% board[index] *% 0x9e37_79b9_7f4a_7c15
    object_count += board[index].count_ones()
  }

  Key {
    matching,
    hash: u32.wrap(((hash ^ (hash >> 32)) *% 0x9e37_79b9_7f4a_7c15) >> 32),
    object_count,
  }
}

inline fn Situations.look_up(self, board: [u64], key: Key) -> Situation {
  proved require @admit(board) and key.object_count == population(board, @tracked_words)
  claim result == unknown or @includes(result, board)

  spec free = free_slot(@slots)
  var slot = key.hash & (@slots.size - 1)
  loop {
    decreases if slot <= free { free - slot } else { free + @slots.size - slot }

    situation = @slots[slot]
    if situation == unknown or @describes(situation, board, key) { return situation }
    slot = if slot + 1 < @slots.size { slot + 1 } else { 0 }
  }
}

inline fn Situations.describes(self, situation: Situation, board: [u64], key: Key) -> Bool {
  proved require @admit(board) and key.object_count == population(board, @tracked_words)
  proved require unknown < situation < @entries.size
  claim if result { @includes(situation, board) }

  entry = @entries[situation]
  if entry.hash != key.hash or entry.matching != key.matching { return false }
  addresses = @addresses[@entries[situation - 1].end..entry.end]
  if addresses.size != key.object_count { return false }
  if not addresses.all(address => has_bit(board, address)) { return false }
  spec sample = @samples[situation]
  prove every index in @tracked_words { sample[index] & ~board[index] == 0 } by {
    has_each_bit(sample[index], board[index])
  }

  proof same_objects(sample, board, @tracked_words)
  true
}

fn Situations.number(edit self, board: [u64], matching: u64) -> Situation {
  proved require @have_room_for(1)
  proved require @admit(board)
  claim if (old self).have_room_for(2) { @have_room_for(1) }
  claim @includes(result, board) and (old @samples).is_prefix_of(@samples)

  key = @key(board, matching)
  found = @look_up(board, key)
  if found != unknown { return found }

  list_objects(edit @addresses, board, @tracked_words)
  situation = Situation(@entries.size)
  @entries.push(Entry { matching, hash: key.hash, end: u32(@addresses.size) })
  @samples = proof_only(@samples + [board])
  if 2 * Int(situation) > @slots.size {
    @slots = List.filled(2 * @slots.size, unknown)
    for earlier in 1..situation {
      invariant filled(@slots) < earlier

      place(edit @slots, Situation(earlier), @entries[earlier].hash)
    }
  }

  place(edit @slots, situation, key.hash)
  situation
}

fn list_objects(edit addresses: List<u32>, board: [u64], words: [u16]) {
  spec before = old addresses
  proved require every index in words { index < board.size }
  claim addresses.size <= before.size + 64 * words.size
  claim before.is_prefix_of(addresses) and lists_objects(addresses[before.size..], board, words)

  for at, index in words {
    invariant before.is_prefix_of(addresses) and addresses.size <= before.size + 64 * at
    invariant lists_objects(addresses[before.size..], board, words[..at])

    spec earlier = addresses
    var cells = board[index]
    while cells != 0 {
      invariant earlier.is_prefix_of(addresses)
      invariant addresses.size + cells.count_ones() == earlier.size + board[index].count_ones()
      invariant every address in addresses[earlier.size..] { address < 64 * board.size }
      invariant every k in 0..64 {
        if bit(board[index], k) and not bit(cells, k) {
          any address in addresses[earlier.size..] { address == index * 64 + k }
        }
      }

      addresses.push(u32(Int(index) * 64 + cells.trailing_zeros()))
      cells &= cells - 1
    }
  }
}

fn place(edit slots: [Situation], situation: Situation, hash: u32) {
  proved require filled(slots) < slots.size
  claim filled(slots) <= filled(old slots) + 1
  claim every at, slot in slots { slot == situation or slot == (old slots)[at] }

  spec free = free_slot(slots)
  var slot = hash & (slots.size - 1)
  while slots[slot] != unknown {
    decreases if slot <= free { free - slot } else { free + slots.size - slot }

    slot = if slot + 1 < slots.size { slot + 1 } else { 0 }
  }

  slots[slot] = situation
}
