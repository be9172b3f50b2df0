// Records in a footprint the bits that a search's answer depends on, and as few others as it can.
part of search

// Whether this had no match before the turn, and nothing has been written that could give it one.
pub inline fn Search.is_undisturbed(self, space: Workspace, footprint: Footprint) -> Bool {
  footprint.resting & @watch_bit != 0 and space.changed & @inputs == 0
}

// Returns whether there's a match, and records enough of the board to show where they all are. The
// bits at the offsets in `writes` from each are recorded too.
pub fn Search.explain(self, space: Workspace, edit footprint: Footprint, writes: [Fact]) -> Bool {
  proved require @suits(space.shape) and footprint.records(space)
  proved require every write in writes { space.shape.reaches(write.offset) }

  (first, to) = @words(space)
  var has_match = false, from = first

  // Each time round, this gets at least a word further.
  for _ in first..to {
    if from >= to { break }
    (word, suspects) = if @plane_size == 1 {
      (0, @suspects_in_one_word(space, footprint))
    } else {
      @next_suspects(space, footprint, from, to)
    }

    if suspects == 0 { break }
    from = word + 1
    matches = @explain_misses(space, edit footprint, word, suspects)
    if matches == 0 { continue }
    has_match = true
    @explain_matches(space, edit footprint, word, matches)
    for write in writes { footprint.read_bits(word, write.offset, matches) }
  }

  has_match
}

// Returns whether there's a match, and records enough of the board to show it.
pub fn Search.explain_any(self, space: Workspace, edit footprint: Footprint) -> Bool {
  proved require @suits(space.shape) and footprint.records(space)

  if @is_undisturbed(space, footprint) { return false }
  if footprint.matching & @watch_bit != 0 and @keeps_matches(space, footprint) { return true }
  (from, to) = @words(space)
  (word, matches) = @next_matches(space, from, to)
  if matches == 0 { return @explain(space, edit footprint, []) }
  @explain_matches(space, edit footprint, word, u64(1) << matches.trailing_zeros())
  true
}

// Records enough of the board to show what `is_at` says about a cell.
pub fn Search.explain_at(self, space: Workspace, edit footprint: Footprint, anchor: Int) {
  proved require @suits(space.shape) and footprint.records(space)

  if not 0 <= anchor < 64 * @plane_size { return }
  word = anchor / 64
  found = @explain_misses(space, edit footprint, word, @fits[word] & (u64(1) << (anchor % 64)))
  if found != 0 { @explain_matches(space, edit footprint, word, found) }
}

// Whether it's known that the turn hasn't spoiled any match that there was before it.
fn Search.keeps_matches(self, space: Workspace, footprint: Footprint) -> Bool {
  proved require @suits(space.shape) and footprint.records(space)

  for word, fits in @fits[..@plane_size] {
    var spoiled: u64 = 0, possible = fits, clause: u64 = 0
    for check in @tests {
      held = footprint.start_bits(word, check.offset) ^ check.flip
      spoiled |= held & ~check.holds(space, word)
      clause |= held | ~footprint.known_bits(word, check.offset)
      if check.ends_clause { (possible, clause) = (possible & clause, 0) }
    }

    if spoiled & possible != 0 { return false }
  }

  true
}

// A match depends on the facts that hold.
fn Search.explain_matches(
  self,
  space: Workspace,
  edit footprint: Footprint,
  word: Int,
  anchors: u64,
) {
  proved require @suits(space.shape) and footprint.records(space) and 0 <= word < @plane_size

  for check in @tests {
    footprint.read_bits(word, check.offset, anchors & check.holds(space, word))
  }
}

// Like `next_matches`, for the places that could match for all that's known. One can't if a clause
// is known to fail, or if it didn't match before the turn and no fact has come true since.
simd fn Search.next_suspects(
  self,
  space: Workspace,
  footprint: Footprint,
  from: Int,
  to: Int,
) -> (Int, u64) {
  proved require @suits(space.shape)
    and footprint.records(space)
    and 0 <= from
    and to <= @plane_size
  claim result.1 == 0 or from <= result.0 < @plane_size

  anywhere = @anywhere(footprint)
  var word = from
  while word < to {
    var found = @fits_vector(word)
    var clause = [u64(0); vector_size]
    var come_true = [anywhere; vector_size]
    for check in @tests {
      invariant every k in 0..vector_size { word + k < @plane_size or found[k] == 0 }

      now = windows(space.words, space.margin + word, check.offset)
      start = windows(footprint.start, space.margin + word, check.offset)
      known = windows(footprint.known, space.margin + word, check.offset)
      for k in 0..vector_size {
        clause[k] |= (now[k] ^ check.flip) | ~known[k]
        come_true[k] |= (now[k] ^ check.flip) & (now[k] ^ start[k])
      }

      if check.ends_clause {
        for k in 0..vector_size { (found[k], clause[k]) = (found[k] & clause[k], 0) }
        if occupied_words(found) == 0 { break }
      }
    }

    for k in 0..vector_size { found[k] &= come_true[k] }
    words = occupied_words(found)
    if words != 0 {
      return (word + words.trailing_zeros(), found[words.trailing_zeros()])
    }

    word += vector_size
  }

  (to, 0)
}

inline fn Search.suspects_in_one_word(self, space: Workspace, footprint: Footprint) -> u64 {
  proved require @suits(space.shape) and footprint.records(space)

  var found = @fits[0], clause: u64 = 0, come_true = @anywhere(footprint)
  for check in @tests {
    at = space.margin + check.plane
    holds = space.words[at] ^ check.flip
    clause |= (holds | ~footprint.known[at]).rotate_right(check.offset.shift)
    come_true |= (holds & (space.words[at] ^ footprint.start[at])).rotate_right(check.offset.shift)
    if check.ends_clause {
      (found, clause) = (found & clause, 0)
      if found == 0 { break }
    }
  }

  found & come_true
}

// Returns all ones, unless a match can only be where a fact has come true.
inline fn Search.anywhere(self, footprint: Footprint) -> u64 {
  if footprint.resting & @watch_bit != 0 { 0 } else { u64.max_value() }
}

// A place that doesn't match depends on the first clause that fails. Returns those that do match.
fn Search.explain_misses(
  self,
  space: Workspace,
  edit footprint: Footprint,
  word: Int,
  suspects: u64,
) -> u64 {
  proved require @suits(space.shape) and footprint.records(space) and 0 <= word < @plane_size

  var anchors = suspects, clause: u64 = 0, first = 0
  for index, check in @tests {
    clause |= check.holds(space, word)
    if not check.ends_clause { continue }
    if anchors & ~clause != 0 {
      for failed in @tests[first..index + 1] {
        footprint.read_bits(word, failed.offset, anchors & ~clause)
      }
    }

    (anchors, clause, first) = (anchors & clause, 0, index + 1)
    if anchors == 0 { break }
  }

  anchors
}
