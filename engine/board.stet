// The position between turns, which is a plane for each object, and the way back from it.

// What a word held before a turn changed it.
pub data Change { index: Int, word: u64 }

pub type Board {
  pub readonly words: List<u64>,
  changes: List<Change> = [],
  // Where each turn's changes begin, oldest first.
  turn_starts: List<Int> = [],
}

pub fn Board.new(take words: List<u64>) -> Board { Board { words } }

pub fn Board.turn_count(self) -> Int { @turn_starts.size }
pub fn Board.change_count(self) -> Int { @changes.size }

// Changes a word without recording it. The caller has to flip it back, or `record` the turn, before
// the board's own record is used.
pub inline fn Board.flip(edit self, index: Int, bits: u64) { @words[index] ^= bits }

// Puts a turn on record that was made with `flip`. The words stay as they are.
pub fn Board.record(edit self, changes: [Change]) {
  @turn_starts.push(@changes.size)
  @changes.extend(changes)
}

// Starts again from another position, with nothing to undo.
pub fn Board.restart(edit self, words: [u64]) {
  @words[..].copy_from(words)
  @changes.clear()
  @turn_starts.clear()
}

// Takes over the words of `edited` that `touched` lists. If any was different, it records a turn
// and returns true. Indexes past the end are those of intentions, which don't outlast a turn.
pub fn Board.commit(edit self, edited: [u64], touched: [Int]) -> Bool {
  claim if result { @follows(old self) } else { identical(self, old self) }

  start = @changes.size
  for index in touched {
    invariant every change in @changes[start..] { @words[change.index] == edited[change.index] }

    if index < @words.size and @words[index] != edited[index] {
      @changes.push(Change { index, word: @words[index] })
      @words[index] = edited[index]
    }
  }

  if @changes.size == start { return false }
  @turn_starts.push(start)
  true
}

// Takes back the last turn, both here and in a copy of the words. Returns false if there's none.
pub fn Board.undo(edit self, edit mirror: [u64]) -> Bool {
  claim every earlier: Board {
    if (old self).follows(earlier) { result and identical(self, earlier) }
  }

  start = @turn_starts.pop() else return false
  for at in start..@changes.size {
    invariant every earlier: Board {
      if (old self).follows(earlier) {
        (every done in start..at { @words[@changes[done].index] == @changes[done].word })
          and every index in 0..@words.size {
            @words[index] == (old @words)[index] or @words[index] == earlier.words[index]
          }
      }
    }

    change = @changes[at]
    @words[change.index] = change.word
    mirror[change.index] = change.word
  }

  @changes.truncate(start)
  true
}

// Whether this is an earlier board with one more turn on record.
pub spec fn Board.follows(self, earlier: Board) -> Bool {
  start = earlier.changes.size
  @turn_starts == earlier.turn_starts + [start]
    and @changes.size > start
    and @changes[..start] == earlier.changes
    and records(@changes[start..], earlier.words, @words)
}

// Whether the changes hold the old value of each word that differs, once, and nothing else.
spec fn records(changes: [Change], before: [u64], after: [u64]) -> Bool {
  before.size == after.size
    and (every change in changes {
      0 <= change.index < before.size
        and change.word == before[change.index]
        and change.word != after[change.index]
    })
    and (every index in 0..before.size {
      before[index] == after[index] or any change in changes { change.index == index }
    })
    and every i in 0..changes.size {
      every j in 0..i { changes[i].index != changes[j].index }
    }
}
