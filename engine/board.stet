// The position between turns, which is a plane for each object, and the way back from it.

// What a word held before a turn changed it.
type Change { index: Int, word: u64 }

pub type Board {
  pub readonly words: List<u64>,
  changes: List<Change> = [],
  // Where each turn's changes begin, oldest first.
  turn_starts: List<Int> = [],
}

pub fn Board.new(take words: List<u64>) -> Board { Board { words } }

pub fn Board.turn_count(self) -> Int { @turn_starts.size }
pub fn Board.change_count(self) -> Int { @changes.size }

// Starts again from another position, with nothing to undo.
pub fn Board.restart(edit self, words: [u64]) {
  @words[..].copy_from(words)
  @changes.clear()
  @turn_starts.clear()
}

// Takes over the words of `edited` that `touched` lists. If any was different, it records a turn
// and returns true. Indexes past the end are those of intentions, which don't outlast a turn.
pub fn Board.commit(edit self, edited: [u64], touched: [Int]) -> Bool {
  start = @changes.size
  for index in touched {
    if index < @words.size and @words[index] != edited[index] {
      @changes.push(Change { index, word: @words[index] })
      @words[index] = edited[index]
    }
  }

  if @changes.size == start { return false }
  @turn_starts.push(start)
  true
}

// Takes back the last turn, both here and in a copy of the words. Returns false if there's none.
pub fn Board.undo(edit self, edit mirror: [u64]) -> Bool {
  start = @turn_starts.pop() else return false
  for change in reverse @changes[start..] {
    @words[change.index] = change.word
    mirror[change.index] = change.word
  }

  @changes.truncate(start)
  true
}
