// The position between turns: a plane for each object.

pub type Board { pub readonly words: List<u64> }

pub fn Board.new(take words: List<u64>) -> Board { Board { words } }

// Takes over the words of `edited` that `touched` lists, and returns whether any was different.
// Indexes past the end are those of intentions, which don't outlast a turn.
pub fn Board.commit(edit self, edited: [u64], touched: [Int]) -> Bool {
  var is_changed = false
  for index in touched {
    if index < @words.size and @words[index] != edited[index] {
      @words[index] = edited[index]
      is_changed = true
    }
  }

  is_changed
}
