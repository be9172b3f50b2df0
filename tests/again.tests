// Turns that go on for several passes.
import gridrules { default_max_rounds }
import ./helpers { Fixture, bare, drawing, play }

const rocks = Fixture {
  declarations: """
    layer Target Belt Pit
    layer Player Rock Wall
    group Solid = Player Rock Wall
    player Player
    symbol @ = Player
    symbol R = Rock
    symbol # = Wall
    symbol o = Target
    symbol b = Belt
    symbol p = Pit
    symbol * = Rock Target
    symbol B = Player Belt
    goal some Rock on Target

    """,
}

const gravity = "[ > Player | Rock ] -> [ > Player | > Rock ]\n[ still Rock ] -> [ down Rock ]\n"
const until_landed = "late down [ Rock | no Solid ] -> again\n"
const falling = gravity + until_landed
const belts = "[ still Player Belt ] -> [ right Player Belt ]\nlate [ Player Belt ] -> again\n"

test "a rock that's pushed off a ledge lands in the same turn, and one undo takes it all back" {
  var game = rocks.start(falling, "@R../##../##..")
  expect play(edit game, :right) == "changed .@../##../##R."
  expect game.undo_depth() == 1 and game.undo_words() == 2
  expect game.undo() and drawing(game) == "@R../##../##.."
}

test "the goal is only checked after the last pass" {
  expect rocks.after(falling, "R/./o", :wait) == "won ././*"
  expect rocks.after(falling, "R/o/.", :wait) == "changed ./o/R"
}

test "a rule asks if it's found when it's tried, and the rest of the pass still runs" {
  pit = "late [ Rock Pit ] -> [ ]\n"
  expect rocks.after(falling + pit, "R/R/./p", :wait) == "changed ././R/."
  expect rocks.after(gravity + pit + until_landed, "R/R/./p", :wait) == "changed ./././R"
}

test "the input is only given once, and a pass that changes nothing is the last" {
  expect rocks.after(belts, "@bbb..", :right) == "changed .bbb@."
  var game = rocks.start(belts, "@bb#")
  expect play(edit game, :right) == "changed .bB#"
  expect play(edit game, :wait) == "unchanged .bB#"
}

test "passes that bring the board back leave nothing to undo" {
  var game = rocks.start(belts, ".b@")
  expect play(edit game, :left) == "unchanged .b@" and not game.undo()
}

test "a rule that asks can name an intention" {
  rules = gravity + "[ > Player | Rock ] -> again"
  expect rocks.after(rules, "@R./##./##./##.", :right) == "changed .@./##R/##./##."
}

test "a rule that asks can have several rows and a gap" {
  rules = gravity + "late down [ Rock | ... no Solid | Target ] [ Player ] -> again"
  expect rocks.after(rules, "@R/../../.o/..", :wait) == "won @./../../.*/.."
  expect rocks.after(rules, ".R/../../.o/..", :wait) == "changed ../.R/../.o/.."
}

test "a joined rule can ask in any round, and asking doesn't make a rule repeat" {
  rules = gravity + "late right [ Belt | ] -> [ | Belt ]\n"
  asks = "+ late right [ Belt | Wall ] -> again"
  expect rocks.after(rules + asks, "b..#.R/....../....../......", :wait)
    == "changed ...#.b/....../.....R/......"
}

test "asking twice is the same as asking once" {
  rules = gravity + "[ > Player ] -> again\n[ moving Player ] -> again"
  expect rocks.after(rules, "@.R/.../.../...", :right) == "changed .@./.../..R/..."
}

test "a player who was blocked doesn't try again in a later pass" {
  rules = falling + "late [ Wall ] -> [ ]"
  expect rocks.after(rules, "@#R/.../...", :right) == "changed @../.../..R"
}

test "a pass that takes its own change back is the last" {
  rules = "[ Wall ] -> [ Rock ]\nlate [ Rock ] -> again\nlate [ Rock ] -> [ Wall ]"
  expect rocks.after(rules, "@.#", :right) == "changed .@#"
  expect rocks.after(rules, "@.#", :wait) == "unchanged @.#"
}

test "a later pass can cancel the whole turn, and its request isn't left for the next" {
  rules = gravity + "late [ Player Belt ] -> again\nlate [ Rock Pit ] -> cancel"
  var game = rocks.start(rules, ".@bR/..../..../...p")
  expect play(edit game, :right) == "canceled .@bR/..../..../...p" and game.undo_depth() == 0
  expect play(edit game, :left) == "changed @.b./...R/..../...p"
}

test "a turn gets as many further passes as the caller allows" {
  var enough = rocks.start(belts, "@bbb.", max_rounds: 3)
  var short = rocks.start(belts, "@bbb.", max_rounds: 2)
  expect play(edit enough, :right) == "changed .bbb@"
  expect play(edit short, :right) == "out_of_rounds @bbb." and short.undo_depth() == 0
}

test "a turn runs out of passes even if no one rule runs out of rounds" {
  rules = """
    [ still Player Belt ] -> [ right Player Belt ]
    [ still Player Pit ] -> [ right Player Pit ]
    late [ ] -> again
    """
  var enough = rocks.start(rules, "@bpbp#", max_rounds: 4)
  var short = rocks.start(rules, "@bpbp#", max_rounds: 3)
  expect enough.step(:right) == :changed and enough.objects_at(4, 0) == ["Pit", "Player"]
  expect play(edit short, :right) == "out_of_rounds @bpbp#"
  var raised = rocks.start(rules, "@bpbp#", max_rounds: 3, max_passes: 4)
  expect raised.step(:right) == :changed and raised.position() == enough.position()
}

// A million cells, which are empty but for a rock in one row.
fn shaft(row: Int) -> Text {
  List.filled_by(2000, y => (if y == row { "R" } else { "." }) + ".".repeat(499)).join("/")
}

test "a million cells get 1,000 further passes if the caller doesn't say" {
  var near = rocks.start(falling, shaft(998)), far = rocks.start(falling, shaft(997))
  expect near.step(:wait) == :changed and drawing(near) == shaft(1999)
  expect far.step(:wait) == :out_of_rounds and drawing(far) == shaft(997)
  far = rocks.start(falling, shaft(997), max_passes: 1001)
  expect far.step(:wait) == :changed and drawing(far) == shaft(1999)
}

fn fall(level: Str, max_passes: Size, max_rounds: Size = default_max_rounds) -> Text {
  var game = rocks.start(falling, level, max_rounds, max_passes)
  play(edit game, :wait)
}

test "passes and rounds each have their own limit" {
  expect fall("R/./././.", max_passes: 3) == "changed ././././R"
  expect fall("R/./././.", max_passes: 2) == "out_of_rounds R/./././."
  expect fall("R/./././.", max_passes: 100, max_rounds: 4) == "changed ././././R"
  expect fall("R/./././.", max_passes: 100, max_rounds: 3) == "out_of_rounds R/./././."
  expect fall("R/.", max_passes: 0) == "changed ./R"
  expect fall("R/./.", max_passes: 0) == "out_of_rounds R/./."
  expect fall("R/./.", max_passes: Size.largest()) == "changed ././R"
}

test "a turn that runs out of passes leaves the earlier turns to undo" {
  var game = rocks.start(belts, "@.bbb.", max_passes: 2)
  expect play(edit game, :right) == "changed .@bbb."
  expect play(edit game, :right) == "out_of_rounds .@bbb."
  expect game.undo_depth() == 1 and game.undo_words() == 1
  expect game.undo() and drawing(game) == "@.bbb."
}

test "a rule's rounds are counted over the whole turn, and start afresh in the next" {
  // A wall crosses the board in each of three passes, in five rounds.
  rules = """
    [ Target ] -> [ Target Wall ]
    {each("", "late")} right [ Wall | no Wall ] -> [ | Wall ]
    late [ Wall ] -> [ ]
    """
  level = "@bb.../o....."
  var enough = rocks.start(belts + rules, level, max_rounds: 15)
  var short = rocks.start(belts + rules, level, max_rounds: 14)
  for _ in 0..2 {
    expect play(edit enough, :right) == "changed .bb@../o....." and enough.undo()
    expect play(edit short, :right) == "out_of_rounds {level}"
  }
}

// A rock goes right, and comes back as a wall. Each turns round on a belt.
const shuttle = """
  [ still Rock ] -> [ right Rock ]
  [ still Wall ] -> [ left Wall ]
  late right [ Rock | Belt ] -> [ Wall | Belt ]
  late left [ Wall | Belt ] -> [ Rock | Belt ]
  late [ ] -> again
  """

test "passes that go round in a loop are endless, and leave no trace" {
  level = "@.bR{".".repeat(each(1, 2, 3, 300))}b"
  var game = rocks.start(shuttle, level)
  expect play(edit game, :right) == "endless {level}" and game.undo_depth() == 0
}

test "a long run of passes isn't taken for a loop" {
  road = ".".repeat(300)
  expect rocks.after(shuttle, "R{road}b", :wait) == "changed #{road}b"
}

test "coming back to the board that the turn began with isn't a loop" {
  rules = "[ still Player ] -> [ right Player ]\nlate [ ] -> again"
  expect rocks.after(rules, ".@...", :left) == "changed ....@"
}

test "a loop of passes that's too long to find runs out of rounds" {
  level = [7, 11, 13, 17, 19, 23, 29].map(length => "bR{".".repeat(length)}").join("") + "b"
  expect rocks.after(shuttle, level, :wait) == "out_of_rounds {level}"
}

test "again is refused unless it's the whole right side" {
  line = each(
    "[ Rock ] -> [ down Rock ] again",
    "[ Rock ] -> cancel again",
    "[ Rock ] -> again cancel",
    "[ Rock ] -> again again",
    "[ Rock ] -> again[ Rock ]",
    "[ Rock ] -> [again]",
    "[ Rock ] [ Pit ] -> [ Rock ] again",
    "[ Rock again ] -> again",
    "again [ Rock ] -> [ ]",
    "[ Rock ] again",
    "again",
  )
  expect rocks.refusal(line)
    == "line 14: again has to be the whole right side of a rule, as in: [ Name ] -> again"
}

test "a late rule that asks still can't name an intention" {
  expect rocks.refusal("late [ > Rock ] -> again")
    == "line 14: a late rule runs after movement, so it can't name an intention"
}

test "a name or a comment may have again in it" {
  expect bare.refusal("layer Try_again Again\n[Try_again]->[Again]  // again\n[Again]->again")
    == "accepted"
}
