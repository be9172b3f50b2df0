// The finer points of a turn: when rules run, what counts toward a limit, and when a loop is found.
import ./helpers { Fixture, drawing, play }

const yard = Fixture {
  declarations: """
    layer Target
    layer Player Crate Wall
    player Player
    symbol @ = Player
    symbol $ = Crate
    symbol # = Wall
    symbol o = Target
    symbol + = Player Target

    """,
}

test "no rule runs when a level is started or loaded" {
  var game = yard.start("late [ Crate ] -> [ ]\ngoal no Crate", "@$")
  first = copy game.position()
  expect drawing(game) == "@$" and not game.is_won()
  expect play(edit game, :wait) == "won @."
  game.load(first)
  expect drawing(game) == "@$" and not game.is_won()
}

test "play goes on after a win" {
  var game = yard.start("goal some Player on Target", "@oo.")
  expect play(edit game, :right) == "won .+o."
  expect play(edit game, :right) == "won .o+."
  expect play(edit game, :right) == "changed .oo@"
  expect game.undo() and drawing(game) == ".o+." and game.is_won()
}

test "what the rules did stands, though the player is blocked" {
  var game = yard.start("[ > Player | Wall ] -> [ > Player Target | Wall ]", "@#")
  expect play(edit game, :right) == "changed +#"
  expect play(edit game, :right) == "unchanged +#"
  expect game.undo() and drawing(game) == "@#"
}

test "a condition takes no cells, but a changing row does, even if it changes nothing" {
  expect yard.after("[ Crate ] [ Crate ] -> [ Crate ] [ ]", "$$$", :wait) == "changed ..."
  expect yard.after("[ still Crate ] [ Crate ] -> [ Crate ] [ ]", "$$$", :wait) == "changed $.."
}

test "moving needs no round and no further pass" {
  push = "[ > Player | Crate ] -> [ > Player | > Crate ]"
  var game = yard.start(push, "@.$.", max_rounds: 0, max_passes: 0)
  expect play(edit game, :right) == "changed .@$."
  expect play(edit game, :right) == "out_of_rounds .@$."
}

test "finding a loop takes some rounds" {
  rules = "right [ Crate ] -> [ Wall ]\n+ right [ Wall ] -> [ Crate ]"
  var short = yard.start(rules, "$", max_rounds: 4), enough = yard.start(rules, "$", max_rounds: 5)
  expect play(edit short, :wait) == "out_of_rounds $"
  expect play(edit enough, :wait) == "endless $"
}

test "finding a loop of passes takes some passes" {
  rules = """
    [ Crate ] -> [ Target ]
    [ Wall ] -> [ Crate ]
    [ Target ] -> [ Wall ]
    [ ] -> again
    """
  var short = yard.start(rules, "$", max_passes: 1), enough = yard.start(rules, "$", max_passes: 2)
  expect play(edit short, :wait) == "out_of_rounds $"
  expect play(edit enough, :wait) == "endless $"
}

// The crate stops in round 4. Round 5 ends just the same, but is the first to touch the targets.
test "a loop of rounds is only found once it has stopped touching new words" {
  rules = """
    right [ Crate | Wall ] -> [ Crate Target | Wall ]
    + [ Target ] -> [ ]
    + right [ Crate | no Wall ] -> [ | Crate ]
    """
  var short = yard.start(rules, "$....#", max_rounds: 8)
  var enough = yard.start(rules, "$....#", max_rounds: 9)
  expect play(edit short, :wait) == "out_of_rounds $....#"
  expect play(edit enough, :wait) == "endless $....#"
}
