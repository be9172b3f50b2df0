// Collects gems on 1000 by 1000, with each rule written both ways round. Its time limits are for an
// ordinary build, and on the development build that scripts in test/ run on, it takes minutes.
//
//     stet build slow/either_way.stet -o tmp/either_way && tmp/either_way
import gridrules { Game, Outcome }
import ../test/support/meter { check }
import ../tests/gems { square }

fn wait_once(rule: Str, level: Str, limit: Duration) -> (Outcome, Text) {
  var game = Game.new(gems.rules(rule), level)
  began = Clock.monotonic()
  outcome = game.step(:wait)
  took = Clock.monotonic() - began
  Console.print("{rule}: {outcome} in {took.ms()} ms")
  check(took < limit, "the turn ends in good time")
  (outcome, game.draw())
}

fn main() {
  for is_turned in [false, true] {
    full = square(1000, is_turned, gems.full)
    for rule in gems.in_sight {
      check(
        wait_once(rule, full, 10s) == (:changed, square(1000, is_turned, gems.out_of_sight)),
        "just the gems in sight are taken",
      )
    }

    striped = square(1000, is_turned, gems.striped)
    for rule in gems.anywhere {
      check(
        wait_once(rule, striped, 10s) == (:changed, square(1000, is_turned, gems.cleared)),
        "all the gems are taken",
      )
      check(wait_once(rule, full, 30s) == (:out_of_rounds, full), "a million gems are too many")
    }
  }
}
