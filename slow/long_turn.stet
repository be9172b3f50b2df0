// Runs out of 100,000 passes on a million cells. Its time limit is for an ordinary build, so it
// can't be in test/, whose scripts run on a development build.
//
//     stet build slow/long_turn.stet -o tmp/long_turn && tmp/long_turn
import gridrules { Game, Rules }
import ../test/support/checks { check, timed_wait }

const rocks: Str = embed "../bench/rocks.rules"

// The rock would need half a million passes.
fn main() {
  level = "o.\n.R\n" + "..\n".repeat(499_998)
  var game = Game.new(Rules.parse(rocks), level, max_passes: 100_000)
  check(timed_wait(edit game, 30s, "a long fall") == :out_of_rounds, "it runs out of rounds")
  check(game.draw() == level.trim() and game.undo_depth() == 0, "it leaves no trace")
}
