// Collects gems on 1000 by 1000, with each rule written both ways round. Its time limits are for an
// ordinary build, and on the development build that scripts in test/ run on, it takes minutes.
//
//     stet build slow/either_way.stet -o tmp/either_way && tmp/either_way
import gridrules { Game, Outcome }
import ../test/support/checks { check, timed_wait }
import ../tests/gems { square }

fn collect(rule: Str, level: Str, limit: Duration) -> (Outcome, Text) {
  var game = Game.new(gems.rules(rule), level)
  outcome = timed_wait(edit game, limit, rule)
  (outcome, game.draw())
}

fn main() {
  for is_turned in [false, true] {
    full = square(1000, is_turned, gems.full)
    for rule in gems.in_sight {
      check(
        collect(rule, full, 10s) == (:changed, square(1000, is_turned, gems.out_of_sight)),
        "just the gems in sight are taken",
      )
    }

    striped = square(1000, is_turned, gems.striped)
    for rule in gems.anywhere {
      check(
        collect(rule, striped, 10s) == (:changed, square(1000, is_turned, gems.cleared)),
        "all the gems are taken",
      )
      check(collect(rule, full, 30s) == (:out_of_rounds, full), "a million gems are too many")
    }
  }
}
