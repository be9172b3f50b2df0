// Why a board that the table finds has the same tracked objects as its situation, and why a search
// of the table ends.
part of situations

spec fn filled(slots: [Situation]) -> Int { slots.count(slot => slot != unknown) }

// Whether these are the addresses of the objects in some of a board's words.
spec fn lists_objects(addresses: [u32], board: [u64], words: [u16]) -> Bool {
  addresses.size == population(board, words)
    and (every address in addresses { address < 64 * board.size })
    and every index in words {
      every k in 0..64 {
        if bit(board.get(index) else 0, k) {
          any address in addresses { address == index * 64 + k }
        }
      }
    }
}

spec fn population(board: [u64], words: [u16]) -> Int {
  decreases words.size

  last = words.last() else return 0
  population(board, words[..words.size - 1]) + (board.get(last) else 0).count_ones()
}

// A board that has all of another's objects, and no more of them, has the same ones.
proof fn same_objects(sample: [u64], board: [u64], words: [u16]) {
  require sample.size == board.size
  require every index in words { index < board.size and sample[index] & ~board[index] == 0 }
  decreases words.size
  claim population(sample, words) <= population(board, words)
  claim if population(sample, words) == population(board, words) {
    every index in words { sample[index] == board[index] }
  }

  if words.last() is some(last) {
    same_objects(sample, board, words[..words.size - 1])
    fewer_ones(sample[last], board[last])
  }
}

pub proof fn admit_those_included(situations: Situations, situation: Situation, board: [u64]) {
  require situations.includes(situation, board)
  claim situations.admit(board)
}

spec fn free_slot(slots: [Situation]) -> Int {
  require filled(slots) < slots.size
  claim 0 <= result < slots.size and slots[result] == unknown

  slots.find(unknown) else 0
}
