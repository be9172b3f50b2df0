// Gives the built package up to a megabyte of text that asks for far more than the default limit.
import gridrules { Game, Rules, TextError }
import ../tests/texts { group_of, numbered }
import ./support/checks { check }
import ./support/meter { in_new_process, own_numbers, peak_of, skip_if_unable }

const default_limit = 2_000_000_000

fn big_level() -> Text { "{".".repeat(1000)}\n".repeat(1000) }

fn check_message(error: TextError, limit: Size) {
  check(error.message.contains("{limit} bytes"), "a refusal gives the limit: {error}")
}

// Returns none if the rules are too large.
fn parse(text: Str) -> Rules? {
  var rules: Rules? = none
  began = Clock.monotonic()
  peak = peak_of(() => {
    { rules = Rules.parse(text) } catch error { check_message(error, default_limit) }
  })

  check(peak <= default_limit, "Rules.parse keeps to its limit: it took {peak} bytes")
  check(Clock.monotonic() - began < 10s, "Rules.parse answers within ten seconds")
  rules
}

// Returns none if the game is too large, which has to be said at the level's last row.
fn start(rules: Rules, level: Str, limit: Size = default_limit) -> Game? {
  var game: Game? = none
  peak = peak_of(() => {
    {
      game = Game.new(rules, level, max_bytes: limit)
    } catch error {
      check_message(error, limit)
      check(error.line == level.lines().size, "a refusal names the last row")
    }
  })

  check(peak <= limit, "Game.new keeps to its limit: it took {peak} bytes")
  game
}

fn start_on_big_level(text: Str, limit: Size = default_limit) -> Game? {
  start(parse(text) else panic("the rules are small"), big_level(), limit)
}

type Case =
  | group_in_many_rules
  | group_as_many_players
  | group_in_many_goals
  | copies_of_a_group
  | many_objects
  | other_limits
  | many_layers
  | too_many_rules
  | many_rules

fn run(case: Case) {
  match case {
    :group_in_many_rules => {
      rules = parse(group_of(5000) + "[ G ] -> [ ]\n".repeat(20_000)) else return
      var game = start(rules, "..") else return
      check(game.step(:wait) == :unchanged, "nothing happens on an empty level")
    }
    :group_as_many_players => _ = parse(group_of(20_000) + "player G\n".repeat(40_000))
    :group_in_many_goals => _ = parse(group_of(20_000) + "goal some G\n".repeat(40_000))
    :copies_of_a_group => _ = parse(group_of(20_000) + numbered("group H# = G\n", 20_000))
    :many_objects => {
      check(start_on_big_level("layer {numbered("A# ", 40_000)}") is none, "5 GB is refused")
      var game = Game.new(Rules.parse("layer P\nplayer P\nsymbol p = P"), "p.")
      check(game.step(:right) == :changed and game.draw() == ".p", "another game can be played")
    }
    :other_limits => {
      text = "layer {numbered("A# ", 1000)}"
      check(start_on_big_level(text, 100_000_000) is none, "125 MB doesn't fit in 100")
      check(start_on_big_level(text, 4_000_000_000) is not none, "it fits in 4 GB")
    }
    :many_layers => _ = start_on_big_level(numbered("layer A#\n", 20_000))
    :too_many_rules => _ = start_on_big_level(spreading_rules(20_000))
    :many_rules => check(start_on_big_level(spreading_rules(1000)) is not none, "1 GB is accepted")
  }
}

fn spreading_rules(count: Int) -> Text { "layer A B\n" + "[ A | B ] -> [ B | B ]\n".repeat(count) }

fn main() {
  if skip_if_unable() { return }
  if own_numbers()[..] is [case] { return run(Case.all[case]) }
  for case in Case.all { _ = in_new_process([Int(case)]) }
}
