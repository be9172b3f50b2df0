// What a turn stores so that it can be undone, and what the claims about that mean.

// The bits that a turn flipped in one word. Flipping them again undoes that.
pub data Change { index: Size, bits: u64 }

// A position, and what's stored for each of the turns that led to it, oldest first.
pub spec data History { position: List<u64>, turns: List<List<Change>> }

// Whether this is an earlier history with one more turn, which changed the position, and stores
// each word that it changed once, and no other.
pub spec fn History.follows(self, earlier: History) -> Bool {
  @turns.size > 0
    and @turns == earlier.turns + [@turns[@turns.size - 1]]
    and is_turn(@turns[@turns.size - 1], @position.size)
    and leads_to(earlier.position, @turns[@turns.size - 1], @position)
}

// Whether there are some changes, and each flips something in a different word of a board.
pub spec fn is_turn(changes: [Change], board_size: Int) -> Bool {
  changes.size > 0 and are_separate(changes, board_size)
}

pub spec fn are_separate(changes: [Change], board_size: Int) -> Bool {
  (every change in changes { change.index < board_size and change.bits != 0 })
    and every i in 0..changes.size {
      every j in 0..i { changes[i].index != changes[j].index }
    }
}

// Whether the changes are all that differs between two positions.
pub spec fn leads_to(before: [u64], changes: [Change], after: [u64]) -> Bool {
  before.size == after.size
    and (every change in changes {
      change.index < before.size and after[change.index] == before[change.index] ^ change.bits
    })
    and every index in 0..before.size {
      before[index] == after[index] or any change in changes { change.index == index }
    }
}

pub spec fn word_count(turns: [List<Change>]) -> Int { turns.sum(turn => turn.size) }

// Counts the words in which two positions differ.
pub spec fn differences(these: [u64], those: [u64]) -> Int {
  range_list(0, these.size).count(index => these.get(index) != those.get(index))
}

// A turn stores as many words as it changed.
pub proof fn stores_its_differences(before: [u64], changes: [Change], after: [u64]) {
  require are_separate(changes, before.size) and leads_to(before, changes, after)
  decreases changes.size
  claim differences(before, after) == changes.size

  if changes.last() is some(last) {
    middle = after.with_item_at(last.index, before[last.index])
    stores_its_differences(before, changes[..changes.size - 1], middle)
    count_differs_at(
      range_list(0, before.size),
      last.index,
      index => before.get(index) != after.get(index),
      index => before.get(index) != middle.get(index),
    )
  }
}

// Does a turn, or undoes it.
pub inline fn flip_all(edit words: [u64], changes: [Change]) {
  proved require are_separate(changes, words.size)
  claim leads_to(old words, changes, words) and leads_to(words, changes, old words)

  for change in changes { words[change.index] ^= change.bits }
}
