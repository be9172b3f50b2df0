// These set no time limit, since it's stet's own limit on steps that fails a call that's too slow.
import gridrules { Game, Rules }
import random
import ./gems { square }
import ./helpers { bare }
import ./texts { group_of, numbered }

test "many copies of a large group are read in good time" {
  expect Rules.parse(group_of(20_000) + numbered("group H# = G\n", 200)) succeeds
}

test "any statement is read in good time, however many layers it names" {
  statement = each("symbol # = $", "[ $ ] -> cancel", "[ $ ] -> [ $ ]", "[ ] -> [ $ ]")
  statements = numbered("{statement}\n", 4).replace("$", numbered("A# ", 40_000))
  expect bare.refusal(numbered("layer A#\n", 40_000) + statements) == "accepted"
}

test "a group is read in good time, however large its members are and however they overlap" {
  nearly_alike = numbered("group H# = G B#\n", 100)
  declarations = group_of(20_000).replace_first("\n", "{numbered("B# ", 100)}\n") + nearly_alike
  members = each(numbered("H# ", 100), "G ".repeat(100), numbered("A# ", 100))
  expect bare.refusal(declarations + numbered("group X# = {members.repeat(10)}\n", 200))
    == "accepted"
}

test "any statement is read in good time, however large the groups that it names" {
  half = numbered("B# ", 20_000)
  declarations = group_of(20_000).replace_first("\n", "{half}\n") + "group H = {half}A19999\n"
  statement = each("player G", "goal all G on H", "goal no G", "[ G no H ] -> [ > G ]")
  expect bare.refusal(declarations + "{statement}\n".repeat(200)) == "accepted"
}

test "a rule of very many rows is read and compiled in good time" {
  rows = each("[ A ]", "[ A | ... no B | A ]").repeat(20_000) + " ".repeat(20_000)
  right = each("cancel", "{rows.replace(" no B", "")} [ ]")
  expect Game.new(Rules.parse("layer A B\n{rows} [ B ] -> {right}"), "..") succeeds
}

test "a game whose players are a large group starts in good time" {
  rules = Rules.parse(group_of(20_000) + "player G\n" + "[ G ] -> cancel\n".repeat(20))
  expect Game.new(rules, "..") succeeds
}

test "any statement is compiled in good time, however large the group that it names" {
  statement = each("goal some G", "[ G ] -> [ ]", "[ no G ] -> [ A0 ]", "[ G no G ] -> [ A0 ]")
  statements = "{statement}\n".repeat(4) + each("", "player G\n")
  expect Game.new(Rules.parse(group_of(60_000) + statements), "..") succeeds
}

test "any rule is compiled in good time, however many layers it names" {
  declarations = numbered(each("layer A#\n", "layer A#\nplayer A#\n"), 40_000)
  rule = each("[ $ ] -> cancel", "[ $ ] -> [ $ ]", "[ $ ] -> [ ]", "[ ] -> [ $ ]")
  rules = Rules.parse(declarations + rule.replace("$", numbered("A# ", 40_000)))
  expect Game.new(rules, ".") succeeds
}

test "small rules are compiled in good time, however much else is declared" {
  declarations = each(group_of(60_000) + "player G\n", numbered("layer A#\n", 60_000))
  expect Game.new(Rules.parse(declarations + "[ A0 ] -> [ ]\n".repeat(30_000)), ".") succeeds
}

test "rules that do nothing are compiled in good time, however large the level" {
  (width, height) = each((1000, 1000), (2, 500_000))
  rules = Rules.parse("layer A\n" + "[ A | ] -> [ A | ]\n".repeat(10_000))
  expect Game.new(rules, "{".".repeat(width)}\n".repeat(height)) succeeds
}

test "the gems in a player's sight are taken in good time, whichever end the rule begins with" {
  is_turned = each(false, true)
  var game = Game.new(gems.rules(each(gems.in_sight)), square(600, is_turned, gems.full))
  expect game.step(:wait) == :changed and game.draw() == square(600, is_turned, gems.out_of_sight)
}

test "gems anywhere are taken in good time, whichever row the rule begins with" {
  (rule, is_turned) = (each(gems.anywhere), each(false, true))
  var game = Game.new(gems.rules(rule), square(600, is_turned, gems.striped))
  expect game.step(:wait) == :changed and game.draw() == square(600, is_turned, gems.cleared)
  game = Game.new(gems.rules(rule), square(600, is_turned, gems.full), max_rounds: 1000)
  expect game.step(:wait) == :out_of_rounds
}

// One cell of a row, before and after.
type Change = (Str, Str)

// Writes a rule, perhaps with its rows in the other order, or with each row backward.
fn rule_of(take rows: List<List<Change>>, is_swapped: Bool, is_backward: Bool) -> Text {
  if is_swapped { rows.reverse() }
  if is_backward {
    for edit row in rows { row.reverse() }
  }

  left = rows.map(row => "[ {row.map(cell => cell.0).join(" | ")} ]")
  right = rows.map(row => "[ {row.map(cell => cell.1).join(" | ")} ]")
  "{left.join(" ")} -> {right.join(" ")}"
}

// Each rule needs a player, so a try has few matches, and mustn't spend time on each gem.
test "any rule about many gems and a few players takes good time, whichever way round it is" {
  seed = each(0..12)
  var rng = random.new(seed)
  gem = [("Gem", ""), ("Gem", "Gem"), ("Gem", "Gem Mark")][rng.below(3)]
  player = [("Player", "Player"), ("Player", "Player Mark")][rng.below(2)]
  gap = [("...", "..."), ("... no Full", "...")][rng.below(2)]
  shapes: List<List<List<Change>>> = [
    [[gem, gap, player]],
    [[gem, gem, gap, player]],
    [[gem], [player]],
    [[gem, gap, player], [gem]],
    [[gem, gap, player], [player]],
    [[gem, gap, gem], [player]],
  ]

  rule = rule_of(shapes[seed % shapes.size], each(false, true), each(false, true))
  players = List.filled_by(1 + rng.below(3), _ => (rng.below(1000), rng.below(1000)))
  level = square(1000, false, (x, y) => if players.has((x, y)) { 'P' } else { 'g' })

  // A spark that leaves each player keeps the rounds going, however soon the rule is done.
  sparks =
    "layer Mark\nlayer Spark\nsymbol P = Player Spark\n[ Spark | no Spark ] -> [ Spark | Spark ]"
  var game = Game.new(gems.rules("{sparks}\n+ {rule}"), level, max_rounds: 300)
  expect game.step(:wait) == :out_of_rounds
}
