// The position between turns, which is a plane for each object, and the way back from it.
import ./history { Change, History, flip_all, is_turn, word_count }
import ./workspace { Workspace }

pub type Board {
  pub readonly words: List<u64>,
  changes: List<Change> = [],
  // Where each turn's changes begin, oldest first.
  turn_starts: List<Size> = [],
}
  claim are_turns(@changes, @turn_starts, @words.size)

pub fn Board.new(take words: List<u64>) -> Board {
  claim result.words == words and result.turns().is_empty()

  Board { words }
}

pub fn Board.turn_count(self) -> Size {
  claim result == @turns().size

  @turn_starts.size
}

pub fn Board.change_count(self) -> Size {
  claim result == word_count(@turns())

  @changes.size
}

// Changes a word without recording it. The caller has to flip it back, or `record` the turn, before
// the board's own record is used.
pub inline fn Board.flip(edit self, index: Int, bits: u64) {
  proved require 0 <= index < @words.size

  @words[index] ^= bits
}

// Puts a turn on record that was made with `flip`. The words stay as they are.
pub fn Board.record(edit self, changes: [Change]) {
  proved require is_turn(changes, @words.size)
  claim @turns() == (old self).turns() + [changes]

  @turn_starts.push(@changes.size)
  @changes.extend(changes)
}

// Starts again from another position, with nothing to undo.
pub fn Board.restart(edit self, words: [u64]) {
  proved require words.size == @words.size
  claim @words == words and @turns().is_empty()

  @words[..].copy_from(words)
  @changes.clear()
  @turn_starts.clear()
}

// Takes over the objects of a turn that was played from this board. If any word is different, it
// records the turn and returns true.
pub fn Board.commit(edit self, space: Workspace) -> Bool {
  proved require space.start == @words
  claim @words == space.objects()
  claim if result { @history().follows((old self).history()) } else { identical(self, old self) }

  start = @changes.size
  space.list_changes(@words, edit @changes)
  if @changes.size == start { return false }
  flip_all(edit @words, @changes[start..])
  @turn_starts.push(start)
  true
}

// Takes back the last turn, both here and in the workspace. Returns false if there's none.
pub fn Board.undo(edit self, edit space: Workspace) -> Bool {
  proved require space.is_fresh(@words)
  claim space.is_fresh(@words)
  claim result == ((old self).turns().size > 0)
  claim if result { (old self).history().follows(@history()) } else { identical(self, old self) }

  start = @turn_starts.pop() else return false
  flip_all(edit @words, @changes[start..])
  space.flip(@changes[start..])
  @changes.truncate(start)
  true
}

pub spec fn Board.history(self) -> History { History { position: @words, turns: @turns() } }

pub spec fn Board.turns(self) -> [List<Change>] { split(@changes, @turn_starts) }

spec fn split(changes: [Change], starts: [Size]) -> [List<Change>] {
  decreases starts.size
  claim result.size == starts.size

  last = starts.last() else return []
  start = min(last, changes.size)
  split(changes[..start], starts[..starts.size - 1]) + [changes[start..]]
}

spec fn are_turns(changes: [Change], starts: [Size], board_size: Int) -> Bool {
  decreases starts.size
  claim if result { word_count(split(changes, starts)) == changes.size }

  start = starts.last() else return changes.is_empty()
  start <= changes.size
    and is_turn(changes[start..], board_size)
    and are_turns(changes[..start], starts[..starts.size - 1], board_size)
}
