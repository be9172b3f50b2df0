// Runs the built package on a million cells, and for a million steps.
import gridrules { Game, Input, Rules }
import random

const icehouse: Str = embed "../demo/icehouse.rules"

fn check(holds: Bool, what: Str) {
  if not holds { panic("it isn't so that {what}") }
}

fn crate_count(game: Game) -> Int {
  (game.plane("Crate") else panic("Crate is declared")).sum(word => word.count_ones())
}

fn push_a_full_board(rules: Rules) {
  rows = ["@", "$", "o", ".", "*"].map(cell => cell.repeat(1000))
  crates = "\n{rows[1]}".repeat(997)
  level = "{rows[0]}\n{rows[1]}{crates}\n{rows[2]}"
  var game = Game.new(rules, level)
  check(game.step(:down) == :won, "the push wins")
  check(game.draw() == "{rows[3]}\n{rows[0]}{crates}\n{rows[4]}", "every line moves by one")
  check(game.undo_words() < 100, "only the ends of the lines are stored")
  check(game.undo() and game.draw() == level, "undo gives the level back")
}

fn wander_and_return(rules: Rules) {
  level = "@.$.~~~..x.o." + "\n.$.~~.#..$...".repeat(10)
  var game = Game.new(rules, level), rng = random.new(7)
  crates = crate_count(game)
  for _ in 0..1_000_000 {
    _ = game.step(Input.all[rng.below(4)])
    check(crate_count(game) == crates, "no crate is lost or copied")
  }

  check(game.undo_depth() > 500_000, "most steps are moves")
  while game.undo() {}
  check(game.draw() == level and game.undo_words() == 0, "undo goes all the way back")
}

fn main() {
  rules = Rules.parse(icehouse)
  push_a_full_board(rules)
  wander_and_return(rules)
}
