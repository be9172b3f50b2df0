// What the scripts in test/ and slow/ use in place of `expect`.
import gridrules { Game, Outcome }
import io

pub fn check(holds: Bool, what: Str) {
  if holds { return }
  io.print_error("it isn't so that {what}")
  panic("a check failed")
}

// Plays `:wait`, prints how long it took, and checks that against a limit.
pub fn timed_wait(edit game: Game, limit: Duration, title: Str) -> Outcome {
  began = Clock.monotonic()
  outcome = game.step(:wait)
  took = Clock.monotonic() - began
  Console.print("{title}: {outcome} in {took.ms()} ms")
  check(took < limit, "the turn ends within {limit}: {title}")
  outcome
}
