// Runs the built package on a million cells, for a million steps, and on the largest board that has
// shortcuts.
import gridrules { Game, Input, Outcome, Rules }
import random
import ../tests/gems { square }
import ./support/checks { check, timed_wait }

const icehouse: Str = embed "../demo/icehouse.rules"
const sokoban: Str = embed "../bench/sokoban.rules"
const rocks: Str = embed "../bench/rocks.rules"

fn crate_count(game: Game) -> Int {
  (game.plane("Crate") else panic("Crate is declared")).sum(word => word.count_ones())
}

fn push_a_full_board(rules: Rules) {
  rows = ["@", "$", "o", ".", "*"].map(cell => cell.repeat(1000))
  crates = "\n{rows[1]}".repeat(997)
  level = "{rows[0]}\n{rows[1]}{crates}\n{rows[2]}"
  var game = Game.new(rules, level)
  check(game.step(:down) == :won, "the push wins")
  check(game.draw() == "{rows[3]}\n{rows[0]}{crates}\n{rows[4]}", "every line moves by one")
  check(game.undo_words() < 100, "only the ends of the lines are stored")
  check(game.undo() and game.draw() == level, "undo gives the level back")
}

fn wander_and_return(rules: Rules) {
  level = "@.$.~~~..x.o." + "\n.$.~~.#..$...".repeat(10)
  var game = Game.new(rules, level), rng = random.new(7)
  crates = crate_count(game)
  for _ in 0..1_000_000 {
    _ = game.step(Input.all[rng.below(4)])
    check(crate_count(game) == crates, "no crate is lost or copied")
  }

  check(game.undo_depth() > 500_000, "most steps are moves")
  while game.undo() {}
  check(game.draw() == level and game.undo_words() == 0, "undo goes all the way back")
}

// A game that has only just started has no shortcuts, so a copy of one shows what the rules do.
fn compare_at_the_limit() {
  (empty, busy) = (".".repeat(256) + "\n", "#.$o$..$".repeat(32) + "\n")
  level = empty.repeat(253) + busy.repeat(2) + ".".repeat(255) + "@"
  fresh = Game.new(Rules.parse(sokoban), level)
  check(fresh.position().size == 4096, "the board is at the limit")
  var game = copy fresh, rng = random.new(7)
  for _ in 0..6000 {
    if rng.chance(0.4) { _ = game.undo() }
    var plain = copy fresh
    plain.load(game.position())
    input = Input.all[rng.below(4)]
    check(game.step(input) == plain.step(input), "a shortcut has the rules' outcome")
    check(game.position() == plain.position(), "a shortcut leads to the rules' position")
  }

  while game.undo() {}
  check(game.position() == fresh.position(), "undo goes back through the shortcuts")
}

const distant = """
  layer Key
  layer Crate Door Eye
  symbol $ = Crate
  symbol D = Door
  symbol E = Eye
  symbol k = Key

  """

// Waits for one turn, which may take one round, and returns the outcome and the board. Going
// through the pairs of places, even on one line, would take many minutes.
fn wait_once(rule: Str, level: Str, limit: Duration = 2s) -> (Outcome, Text) {
  var game = Game.new(Rules.parse(distant + rule), level, max_rounds: 1)
  outcome = timed_wait(edit game, limit, rule)
  (outcome, game.draw())
}

fn block_of(cell: Str, height: Int) -> Text { "{cell.repeat(1000)}\n".repeat(height) }

fn act_across_a_square() {
  check(
    wait_once("[ Crate ] [ Door ] -> [ ] [ ]", block_of("$", 499) + block_of("D", 501))
      == (:changed, (block_of(".", 998) + block_of("D", 2)).trim()),
    "each crate takes one door",
  )

  eyes = block_of("E", 1000)
  check(wait_once("[ Eye | ... | Door ] -> cancel", eyes).0 == :unchanged, "no eye sees a door")
  check(
    wait_once("[ Eye ] [ Eye ] -> [ > Eye ] [ still Eye ]", eyes, 20s).0 == :out_of_rounds,
    "a million places are paired with each other",
  )
}

// On a line of a million cells, each place of a row can overlap half a million of the other's.
fn act_along_a_line(between: Str) {
  (eyes, keys) = ("E{between}".repeat(500_000), "k{between}".repeat(500_000))
  empty = ".{between}"
  for level in ["{eyes}{keys}D", "D{between}{keys}{eyes}"] {
    for rule in [
      "[ Eye | ... | Crate ] -> cancel",
      "[ Eye | ... | Door ] -> [ still Eye | ... | Door ]",
      "[ Eye | ... | Door ] [ Key ] -> [ | ... | ] [ ]",
      "[ Key ] [ Eye | ... | Door ] -> [ ] [ | ... | ]",
      "[ Eye | ... | Door ] [ Key | ... | Door ] -> [ | ... | ] [ | ... | ]",
    ] {
      check(wait_once(rule, level).0 == :unchanged, "the board is left as it is: {rule}")
    }
  }

  check(
    wait_once("[ Eye | ... | Door ] -> [ | ... | ]", "{eyes}{keys}D").1
      == "{empty}{eyes[empty.size..]}{keys}.",
    "the first eye takes the door",
  )
}

// The first column's places all overlap the keys, while the second's take those one by one.
fn act_down_two_columns() {
  level = "EE\nkD\n".repeat(250_000) + "D."
  rule = "down [ Eye | ... | Door ] [ Key ] -> [ | ... | ] [ ]"
  check(
    wait_once(rule, level).1 == "E.\n..\n".repeat(250_000) + "D.",
    "the second column gets the keys",
  )
}

fn drop_a_row_of_rocks() {
  level = block_of("R", 1) + block_of(".", 999)
  var game = Game.new(Rules.parse(rocks), level)
  check(timed_wait(edit game, 2s, "a row of rocks") == :changed, "falling changes the board")
  check(game.draw() == (block_of(".", 999) + block_of("R", 1)).trim(), "they all land")
  check(game.undo_depth() == 1 and game.undo_words() == 32, "only the two rows are stored")
  check(game.undo() and game.draw() == level.trim(), "one undo takes every pass back")
}

// The first rock would need half a million passes. The second needs 50,000, in each of which a wall
// takes as many rounds to cross the board, so with fresh rounds for each pass it would take hours.
//
// The first is tried at the default limits, and with 10,000 passes. slow/long_turn.stet has
// 100,000.
fn give_up_on_a_long_turn() {
  crossing = """
    [ Target ] -> [ Target Wall ]
    down [ Wall | no Solid ] -> [ | Wall ]
    late [ Wall ] -> [ ]
    """
  cases: List<(Str, Size, Size?)> = [
    ("", 499_998, none),
    ("", 499_998, 10_000),
    (crossing, 50_000, none),
  ]
  for (rules, depth, max_passes) in cases {
    level = "o.\n.R\n" + "..\n".repeat(depth)
    var game = Game.new(Rules.parse(rocks + rules), level, max_passes: max_passes)
    check(timed_wait(edit game, 30s, "a long fall") == :out_of_rounds, "it runs out of rounds")
    check(game.draw() == level.trim() and game.undo_depth() == 0, "it leaves no trace")
  }
}

// Rocks fall into pits of every depth, and come back at the top.
fn give_up_on_restless_rocks() {
  rules = Rules.parse("""
    layer Target Belt Pit
    layer Player Rock Wall
    group Solid = Player Rock Wall
    player Player
    symbol R = Rock
    symbol b = Belt
    symbol p = Pit
    [ > Player | Rock ] -> [ > Player | > Rock ]
    [ still Rock ] -> [ down Rock ]
    late down [ Belt no Solid | ... | Rock Pit ] -> [ Belt Rock | ... | Pit ]
    late [ Rock ] -> again
    """)
  level = square(1000, false, (x, y) => {
    if y == 0 { 'b' } else if y == 1 { 'R' } else if y == max(x, 3) { 'p' } else { '.' }
  })

  var game = Game.new(rules, level)
  check(timed_wait(edit game, 1m, "restless rocks") == :out_of_rounds, "it runs out of passes")
  check(game.draw() == level and not game.undo(), "it leaves no trace")
}

fn main() {
  rules = Rules.parse(icehouse)
  push_a_full_board(rules)
  wander_and_return(rules)
  compare_at_the_limit()
  act_across_a_square()
  for between in ["", "\n"] { act_along_a_line(between) }
  act_down_two_columns()
  drop_a_row_of_rocks()
  give_up_on_a_long_turn()
  give_up_on_restless_rocks()
}
