// Counts the memory that a call takes, so that it can stop before it passes its limit. Code pays
// for what it's about to allocate. The prices are those of a 64-bit machine, and are used on all.
//
// test/limits.stet measures that they're never too low, nor over four times too high. So pay for
// things in the order that they're made, and give a new kind of allocation a shape there.

pub const default_limit = 2_000_000_000

pub data TooLarge {}

// Other modules can't read the limit, so it can only decide whether a call goes on.
pub type Memory {
  limit: Size,
  // What will outlast the call.
  pub readonly kept: Size = 0,
  // What's only needed for a while: to read one line or the level, or to compile one search.
  borrowed: Size = 0,
}
  claim @kept + @borrowed <= @limit

pub fn Memory.new(limit: Size) -> Memory { Memory { limit } }

pub fn Memory.keep(edit self, bytes: i128) fails TooLarge {
  proved require bytes >= 0

  @check(bytes)
  @kept += Int(bytes)
}

pub fn Memory.borrow(edit self, bytes: i128) fails TooLarge {
  proved require bytes >= 0

  @check(bytes)
  @borrowed += Int(bytes)
}

// Says that all that was borrowed has been freed.
pub fn Memory.give_back(edit self) { @borrowed = 0 }

fn Memory.check(self, bytes: i128) fails TooLarge {
  claim fails == (@kept + @borrowed + bytes > @limit)

  if bytes > @limit - @kept - @borrowed { fail TooLarge {} }
}

// The bytes that one item takes in its list or Map, apart from any that it points to. Each type
// that's paid for has a constant for that just below it, such as `search_bytes` below Search, so
// keep that up to date when you add a field. Changing one changes which games fit a limit.
pub type ItemSize = Int where 0 < it <= 1024

pub const u8_bytes = 1  // A u8, a Bool, or a variant whose cases hold nothing.
pub const u16_bytes = 2
pub const char_bytes = 4
pub const word_bytes = 8  // A u64, an Int or a `read` borrow. Smaller fields are padded to one.
pub const str_bytes = 2 * word_bytes
pub const list_bytes = 3 * word_bytes  // A List, a Text or a BitSet.

// What a Map or a Set takes for each entry, besides its key and its value.
pub const entry_bytes = 4 * word_bytes

pub type Price = i128 where 0 <= it <= 1 << 80

// The price of a list that's made at its full size. The allocator rounds a block of up
// to 32 MB up by as much as a quarter, and a larger one hardly at all.
pub fn list(count: Int, item: ItemSize) -> Price {
  proved require count >= 0

  bytes = i128(count) * item
  if count == 0 { 0 } else { bytes + min(bytes * 9 / 32, 9 << 20) + 16 }
}

// The price of a Box.
pub fn boxed(item: ItemSize) -> Price { list(1, item) }

// The price of a copy of a text.
pub fn text_price(text: Str) -> Price { list(text.size, u8_bytes) }

// The price of more items in a list or a Map. A full one doubles its room, and holds the old block
// until its items have moved.
pub fn added(count: Int, item: ItemSize) -> Price {
  proved require count >= 0

  3 * i128(count) * item
}

// The price of a list or a Map that grows from nothing. Its first block has room for a few items.
pub fn grown(count: Int, item: ItemSize) -> Price {
  proved require count >= 0

  if count == 0 { 0 } else { 3 * i128(count) * item + 64 }
}

// The price of a BitSet of numbers that are less than `end`.
pub fn bit_set(end: Size) -> Price { grown(end.ceil_div(64), word_bytes) }
