// One level that's being played. A turn takes a shortcut if it has one. Otherwise the rules are
// run, and a shortcut is made of what they did.
import ../language/names { layer_bytes }
import ./board { Board }
import ./givens { Givens }
import ./history { Change, History, leads_to, word_count }
import ./layout { Layout }
import ./memory { Price, bit_set, grown, list, u16_bytes, u8_bytes, word_bytes }
import ./movement { vacated_price }
import ./pattern { chosen_price }
import ./position { BadPosition, Difference, agree, check, check_changes, check_turn, is_legal }
import ./program { Program }
import ./scratch { Scratch }
import ./shortcuts { Effect, Setting, Shortcut, Shortcuts, taken_safely }
import ./situations { Situation, Situations, admit_those_included, max_words, unknown }
import ./turn { Input, Outcome, passes_price }
import ./workspace { snapshot_price, workspace_price }

// This is small enough for shortcuts and situations to be numbered in 32 bits.
pub type Amount = Int where 0 <= it <= 1 << 30

// How much to spend on shortcuts. None of this changes an answer.
pub data Budget {
  // The turns to play first, so that a short game doesn't pay for shortcuts that it won't use.
  warm_up: Int = 1000,
  // When they take more than this, they're all forgotten.
  bytes: Amount = 8 << 20,
  // Each time that this many have been made, they're set aside for a while if they seldom helped.
  trial: Amount = 4096,
}

// A turn that took a shortcut, which already has the words that it changed. It's undone by flipping
// them again.
type RecentTurn { shortcut: Shortcut, from: Situation }

pub type Session {
  // Where the board is, for looking up shortcuts. While this is `unknown`, and only then, the
  // workspace is kept the same as the board.
  situation: Situation = unknown,
  board: Board,
  shortcuts: Shortcuts,
  // The latest turns that can be undone, which come after the board's own.
  recent: List<RecentTurn> = [],
  recent_words: Int = 0,
  // The position before each turn that can be undone.
  past: ProofOnly<List<List<u64>>> = proof_only([]),
  // The turns in this trial that took a shortcut, and those of them that had to make it first.
  hits: Int = 0,
  misses: Int = 0,
  // The turns to play without shortcuts, now and after the next trial that fails.
  pause: Int,
  next_pause: Int,
  budget: Budget,
  givens: Givens,
  situations: Situations,
  program: Program,
  scratch: Scratch,
}
  // The board is legal, and so is each that undo can go back to.
  claim is_legal(@program.layout, @board.words)
  claim every position in @past { is_legal(@program.layout, position) }
  claim @past.size == @board.turns().size + @recent.size
  claim lead_up_to(@past, @history().turns, @board.words)
  // Whether a turn ran to its end, was given up or was undone, it leaves nothing for the next.
  claim @scratch.space.is_fresh(@scratch.space.start)
    and @scratch.space.start.size == @board.words.size
  claim not @scratch.footprint.is_recording
  claim if @situation == unknown { @scratch.space.start == @board.words and @recent.is_empty() }
  // The board is in the situation that it's filed under, and undo will keep that so.
  claim @situation == unknown or @situations.includes(@situation, @board.words)
  claim every at, step in @recent {
    @situations.includes(step.from, @past[@board.turns().size + at])
  }
  claim every step in @recent { @shortcuts.changes_board(step.shortcut) }
  claim @recent_words == word_count(turns_of(@recent, @shortcuts))
  // Shortcuts are only taken when they're wanted.
  claim if @pause > 0 or @board.words.size > max_words { @situation == unknown }
  claim 0 <= @misses <= @budget.trial + 1
  // The parts were made for each other.
  claim @scratch.suits(@program.layout.shape()) and @givens.suit(@program.layout)
  claim @givens.start.size == if @board.words.size <= max_words { @board.words.size } else { 0 }
  claim @situations.are_for(@givens) and @situations.watch(@program)
  claim identical(@shortcuts.setting, Setting.of(@program.layout, @situations))

// The history is the same whichever of its turns took shortcuts.
pub spec fn Session.history(self) -> History {
  History { position: @board.words, turns: @board.turns() + turns_of(@recent, @shortcuts) }
}

spec fn lead_up_to(past: [List<u64>], turns: [List<Change>], position: [u64]) -> Bool {
  past.size == turns.size and every at, turn in turns {
    leads_to(past[at], turn, if at + 1 < past.size { past[at + 1] } else { position })
  }
}

pub spec fn Session.layout(self) -> Layout { @program.layout }
pub spec fn Session.max_passes(self) -> Int { @program.max_passes }

spec fn turns_of(recent: [RecentTurn], shortcuts: Shortcuts) -> [List<Change>] {
  recent.map(past => shortcuts.turn(past.shortcut))
}

proof fn few_words(recent: [RecentTurn], shortcuts: Shortcuts) {
  require every past in recent { shortcuts.changes_board(past.shortcut) }
  claim 0 <= word_count(turns_of(recent, shortcuts)) <= max_words * recent.size
}

// Whether an outcome is the truth about what a turn did to the history.
pub spec fn Session.did(self, outcome: Outcome, earlier: Session) -> Bool {
  if outcome.is_change() {
    @history().follows(earlier.history())
  } else {
    @history() == earlier.history()
  }
}

// Returns the price of a session, apart from its program and board, and of the room that its turns
// work in. That leaves out the turns that are stored for undo, and shortcuts.
pub fn session_price(program: Program) -> Price {
  layout = program.layout
  footprint = list(layout.object_count, layer_bytes)

  // Rules and movement take turns, and each frees what it used.
  rules = snapshot_price(layout) + program.places_price()
  turn = max(rules, vacated_price(layout)) + passes_price(program)
  workspace_price(layout) + chosen_price(layout) + footprint + turn + givens_price(program)
}

// Enough for the few short lists that Situations and Shortcuts start with.
const empty_tables_price = 256

// The price of the Givens, and of Situations and Shortcuts that are empty.
fn givens_price(program: Program) -> Price {
  layout = program.layout
  (words, players) = (layout.object_count * layout.plane_size, program.players.size)
  if words > max_words { return empty_tables_price }

  // Givens has `start`, `fixed` and `tracked`, and Situations has `given` and `tracked_words`.
  for_givens = 2 * list(words, word_bytes) + grown(players, word_bytes)
  for_situations = list(words, word_bytes) + grown(players * layout.plane_size, u16_bytes)

  // `Situations.new` marks the words and the objects that are tracked.
  for_marks = list(words, u8_bytes) + bit_set(layout.object_count)
  empty_tables_price + for_givens + for_situations + for_marks
}

pub fn Session.new(
  take program: Program,
  take words: List<u64>,
  budget: Budget = Budget {},
) -> Session {
  proved require is_legal(program.layout, words)
  claim identical(result.layout(), program.layout) and result.max_passes() == program.max_passes
  claim result.history().position == words and result.history().turns.is_empty()

  is_small = words.size <= max_words
  givens = Givens.new(program.layout, if is_small { words[..] } else { [] })
  situations = Situations.new(program, givens)
  Session {
    pause: budget.warm_up,
    next_pause: 8 * budget.trial,
    budget,
    givens,
    scratch: Scratch.new(program.layout, words),
    shortcuts: Shortcuts.new(proof_only(Setting.of(program.layout, situations))),
    situations,
    board: Board.new(words),
    program,
  }
}

pub inline fn Session.position(self) -> [u64] { @board.words }

pub fn Session.turn_count(self) -> Int {
  claim result == @history().turns.size

  @board.turn_count() + @recent.size
}

pub fn Session.change_count(self) -> Int {
  claim result == word_count(@history().turns)

  @board.change_count() + @recent_words
}

pub fn Session.is_won(self) -> Bool { @program.is_won(@board.words) }

// `simd` keeps this from being inlined. In a solver's loop it would run out of registers, and take
// a sixth longer.
pub simd fn Session.step(edit self, input: Input) -> Outcome {
  claim @did(result, old self)

  shortcut = @shortcuts.find(@board.words, @situation, input) else return @step_slowly(input)
  @take_shortcut(shortcut)
}

inline fn Session.take_shortcut(edit self, shortcut: Shortcut) -> Outcome {
  proved require @shortcuts.suits(shortcut, @board.words) and @situation != unknown
  claim @did(result, old self)

  outcome = @shortcuts.outcome(shortcut)
  @hits += 1
  if outcome is :changed | :won {
    from = replace(edit @situation, @shortcuts.destination(shortcut))
    proof few_words(@recent, @shortcuts)
    @recent_words += @shortcuts.apply(shortcut, edit @board)
    @recent.push(RecentTurn { shortcut, from })
    @past = proof_only(@past + [old @board.words])
    proof taken_safely(@shortcuts, shortcut, old @board.words, @board.words)
  }

  outcome
}

pub fn Session.undo(edit self) -> Bool {
  claim result == ((old self).history().turns.size > 0)
  claim if result {
    (old self).history().follows(@history())
  } else {
    @history() == (old self).history()
  }

  last = @recent.pop() else return @undo_slowly()
  @recent_words -= @shortcuts.apply(last.shortcut, edit @board)
  @situation = last.from
  prove @board.words == @past[@past.size - 1]
  @past = proof_only(@past[..@past.size - 1])
  true
}

fn Session.undo_slowly(edit self) -> Bool {
  proved require @recent.is_empty()
  claim result == ((old self).history().turns.size > 0)
  claim if result {
    (old self).history().follows(@history())
  } else {
    @history() == (old self).history()
  }

  @forget_situation()
  if not @board.undo(edit @scratch.space) { return false }
  prove @board.words == @past[@past.size - 1]
  @past = proof_only(@past[..@past.size - 1])
  true
}

// Starts again from another position, with nothing to undo. A solver's next position is usually
// much like its last, so this only looks at what differs if it can.
pub fn Session.load(edit self, position: [u64]) fails BadPosition {
  claim if succeeds {
    @history().position == position and @history().turns.is_empty()
  }

  claim succeeds == is_legal(@layout(), position)
  claim if fails { identical(self, old self) }

  if position.size != @board.words.size { fail BadPosition.wrong_size }
  if @situation == unknown {
    check(@program.layout, position)
  } else {
    @situation =
      @situation_of(position, check_changes(@program.layout, @board.words, position, @givens.fixed))
  }

  @board.restart(position)
  @past = proof_only([])
  @recent.clear()
  @recent_words = 0
  if @situation == unknown { @scratch.space.load(position) }
}

// Looks up a position, given how it differs from the board.
inline fn Session.situation_of(edit self, position: [u64], difference: Difference) -> Situation {
  proved require @situation != unknown and position.size == @board.words.size
  proved require difference.has_fixed_bit or agree(position, @board.words, @givens.fixed)
  claim result == unknown or @situations.includes(result, position)

  if difference.has_fixed_bit { return unknown }
  var matching = @situations.matching(@situation)
  if difference.planes & @situations.inputs != 0 {
    @scratch.space.load(position)
    matching = @situations.survey(@program, @scratch.space, matching, difference.planes)
  }

  @situations.find(position, matching)
}

fn Session.step_slowly(edit self, input: Input) -> Outcome {
  claim @did(result, old self)

  if @misses >= @budget.trial { @end_trial() }
  if @board.words.size > max_words { return @run_rules(input) }
  if @pause > 0 {
    @pause -= 1
    return @run_rules(input)
  }

  if @shortcuts.bytes() + @situations.bytes() > @budget.bytes { @forget_shortcuts() }
  if @situation == unknown {
    @check_givens()
    @situation = @situations.locate(@program, @scratch.space)
    @shortcuts.make_room(@situations)
  }

  if @shortcuts.find(@board.words, @situation, input) is some(found) {
    return @take_shortcut(found)
  }

  if @make_shortcut(input) is some(made) {
    @misses += 1
    outcome = @take_shortcut(made)
    if @givens.sample(@program.layout, @scratch.footprint) { @forget_shortcuts() }
    return outcome
  }

  // The turn changes something that's taken as given, so that has to be given up.
  @set_shortcuts_aside()
  outcome = @run_rules(input)
  @check_givens()
  outcome
}

fn Session.check_givens(edit self) {
  proved require @situation == unknown and @board.words.size <= max_words
  claim @history() == (old self).history()
  claim @situation == unknown and @givens.hold_for(@board.words)
  claim @shortcuts.bytes() <= (old @shortcuts).bytes()
  claim if (old @situations).have_room_for(2) { @situations.have_room_for(2) }

  if @givens.are_true_of(@board.words) { return }
  @givens.weaken(@program.layout, @board.words)
  @situations = Situations.new(@program, @givens)
  @shortcuts.clear(proof_only(Setting.of(@program.layout, @situations)))
}

fn Session.run_rules(edit self, input: Input) -> Outcome {
  proved require @situation == unknown
  claim @did(result, old self)

  stop = turn.play(@program, edit @scratch, input, @board.words)
  if stop is none { check_turn(@program.layout, @board.words, @scratch.space) }
  is_changed = stop is none and @board.commit(@scratch.space)
  if is_changed { @past = proof_only(@past + [old @board.words]) }
  @scratch.space.reset(@board.words)
  if stop is some(reason) { return turn.outcome_of(reason) }
  if not is_changed { :unchanged } else if @is_won() { :won } else { :changed }
}

// Runs the rules to see what they'd do, and leaves the board as it is. Returns none if they'd
// change something that's taken as given.
fn Session.make_shortcut(edit self, input: Input) -> Shortcut? {
  proved require @situation != unknown
    and not @shortcuts.has_one_for(@board.words, @situation, input)
  proved require @shortcuts.bytes() <= @budget.bytes and @situations.have_room_for(1)
  claim @history() == (old self).history()
  claim @scratch.footprint.has_begun()
  claim if result is some(made) { @shortcuts.suits(made, @board.words) }

  @scratch.space.load(@board.words)
  @scratch.footprint.begin(@scratch.space)
  @scratch.footprint.assume_matching(@situations.watched, @situations.matching(@situation))
  @scratch.footprint.assume_all(@situations.given)
  vacancy =
    @shortcuts.retrace(@board.words, @situations.given, @situation, input, edit @scratch.footprint)
  var outcome = Outcome.unchanged, to = @situation, changes = List<Change>()
  stop = turn.play(@program, edit @scratch, input, @board.words)
  if stop is some(reason) {
    outcome = turn.outcome_of(reason)
  } else {
    check_turn(@program.layout, @board.words, @scratch.space)
    @scratch.space.list_changes(@board.words, edit changes)
  }

  spec next = @scratch.space.objects()
  is_allowed = @givens.allow(changes)
  if is_allowed and not changes.is_empty() {
    proof admit_those_included(@situations, @situation, @board.words)
    prove @givens.hold_for(next)
    @scratch.space.drop_intentions()
    to = @situations.locate_after(@program, @scratch.space, edit @scratch.footprint)
    @shortcuts.make_room(@situations)
    outcome = if @program.explain_goal(@scratch.space, edit @scratch.footprint) {
      :won
    } else {
      :changed
    }
  }

  @scratch.footprint.end()
  @scratch.space.reset(@board.words)
  if not is_allowed { return none }
  effect = Effect { outcome, changes, to }
  @shortcuts.add(
    @program.layout,
    vacancy,
    @board.words,
    @scratch.footprint,
    effect,
    proof_only(next),
  )
}

// Making a shortcut costs a few turns, so a game that keeps needing new ones is better off without.
fn Session.end_trial(edit self) {
  claim @misses == 0
  claim @history() == (old self).history()

  if @hits < 3 * @misses {
    @set_shortcuts_aside()
    @pause = @next_pause
    @next_pause = @next_pause.saturating_mul(2)
  } else {
    @next_pause = 8 * @budget.trial
  }

  (@hits, @misses) = (0, 0)
}

fn Session.forget_shortcuts(edit self) {
  claim @shortcuts.bytes() == 0 and @situations.have_room_for(2)
  claim @history() == (old self).history()
  claim @situation == unknown

  @set_shortcuts_aside()
  @situations = Situations.new(@program, @givens)
  @shortcuts.clear(proof_only(Setting.of(@program.layout, @situations)))
}

// Leaves nothing that refers to a shortcut or a situation.
fn Session.set_shortcuts_aside(edit self) {
  claim @history() == (old self).history()
  claim @situation == unknown

  for at, past in @recent {
    invariant @board.turns() == (old @board).turns() + turns_of(@recent[..at], @shortcuts)

    @board.record(@shortcuts.changes(past.shortcut))
  }

  @recent.clear()
  @recent_words = 0
  @forget_situation()
}

fn Session.forget_situation(edit self) {
  proved require @recent.is_empty()
  claim @history() == (old self).history()
  claim @situation == unknown

  if @situation != unknown { @scratch.space.load(@board.words) }
  @situation = unknown
}
