import gridrules { Game, Rules }
import ./helpers { after, declarations, rows, start }

const push = "[ > Player | Load ] -> [ > Player | > Load ]\n"
const chain = push + "[ > Load | Load ] -> [ > Load | > Load ]\n"

test "a rule works in all four directions" {
  expect after(push, ". C P", :up) == "C P ." and after(push, "P C .", :down) == ". P C"
  expect after(push, ".CP", :left) == "CP." and after(push, "PC.", :right) == ".PC"
}

test "a push is passed down a line, and a wall stops the whole line" {
  expect after(push, "PCB.", :right) == "PCB."
  expect after(chain, "PCBC.", :right) == ".PCBC" and after(chain, "PCBC#", :right) == "PCBC#"
  expect after(chain, "P{"CB".repeat(100)}.", :right) == ".P{"CB".repeat(100)}"
}

test "a rule can be limited to some directions" {
  expect after("horizontal {push}", "P C .", :down) == "P C ."
  expect after("horizontal {push}", ".CP", :left) == "CP."
}

test "arrows turn with the rule" {
  expect after("[ < Player | Crate ] -> [ < Player | < Crate ]", ".PC", :left) == "PC."
  expect after("[ > Player | Crate ] -> [ Player | ^ Crate ]", ".. PC ..", :right) == ".C P. .."
  expect after("[ > Player | Crate ] -> [ Player | v Crate ]", ".P. .C.", :down) == ".P. C.."
}

test "a rule can remove, create and replace objects" {
  expect after("[ > Player | Crate ] -> [ > Player | ]", "PC", :right) == ".P"
  expect after("[ moving Player ] -> [ moving Player Target ]", "P.", :right) == "tP"
  expect after("[ Target ] -> [ Wall ]", "tcC", :wait) == "##C"
}

test "a replacement keeps the intention, and a new object has none" {
  expect after("[ Player ] -> [ Crate ]", "P.", :right) == ".C"
  expect after("[ Target ] -> [ Crate ]", "p.", :right) == "C."
}

test "no and still match what isn't there, but never a cell off the board" {
  expect after("right [ Crate | no Wall ] -> [ Barrel | ]", "C#C.C", :wait) == "C#B.C"
  expect after("[ still Player ] -> [ Crate ]", "P.", :wait) == "C."
  expect after("[ still Player ] -> [ Crate ]", "P.", :right) == ".P"
}

test "a match doesn't wrap around an edge" {
  expect after("[ Crate | Barrel ] -> [ | ]", ".C B.", :wait) == ".C B."
}

test "a late rule sees the board after movement" {
  expect after("late [ Player Target ] -> [ Player ]", "Pt", :right) == ".P"
  expect after("[ Player Target ] -> [ Player ]", "Pt", :right) == ".p"
}

test "joined rules repeat together, and others don't" {
  first = "[ Wall | Crate ] -> [ Wall | Wall ]\n"
  second = "[ Wall | Barrel ] -> [ Wall | Wall ]"
  expect after(first + second, "#CBCB", :wait) == "###CB"
  expect after("{first}+ {second}", "#CBCB", :wait) == "#####"
}

test "a canceled turn leaves no trace" {
  phase = each("[ > Player | Target ]", "late [ Player Target ]")
  var game = start("[ right Player | Crate ] -> [ right Player | ]\n{phase} -> cancel", "Pt.PC")
  expect game.step(:right) == :canceled and rows(game) == "Pt.PC" and game.undo_depth() == 0
  expect game.step(:left) == :changed and rows(game) == "PtP.C"
}

test "a rule gets as many rounds as the caller allows" {
  rules = Rules.parse(declarations + "right [ Crate | no Crate ] -> [ | Crate ]")
  var enough = Game.new(rules, "C...", max_rounds: 3)
  var short = Game.new(rules, "C...", max_rounds: 2)
  expect enough.step(:wait) == :changed and rows(enough) == "...C"
  expect short.step(:wait) == :out_of_rounds and rows(short) == "C..."
}

test "a rule gets 100,000 rounds if the caller doesn't say" {
  slide = "right [ > Player | no Player ] -> [ | > Player ]"
  var enough = start(slide, "P{".".repeat(100_000)}")
  var short = start(slide, "P{".".repeat(100_001)}")
  expect enough.step(:right) == :changed and short.step(:right) == :out_of_rounds
}

test "a turn whose rules never settle leaves no trace" {
  late = each("", "late")
  var game = start("{late} [ Player | Crate ] -> [ Crate | Player ]", "PC#.P")
  expect game.step(:left) == :endless and rows(game) == "PC#.P" and game.undo_depth() == 0
}

test "a loop of intentions alone is endless" {
  var game = start("[ > Player ] -> [ < Player ]", ".P.")
  expect game.step(:left) == :endless and game.step(:wait) == :unchanged
}

test "a round that takes its own change back still counts as one, as README.md's magnets show" {
  magnets = """
    layer Player Magnet Crate
    player Player
    symbol @ = Player
    symbol m = Magnet
    symbol $ = Crate
    [ Magnet | Crate ] -> [ Magnet | < Crate ]
    """
  var torn = Game.new(Rules.parse(magnets), "m$m\n@..")
  var cured = Game.new(Rules.parse(magnets.replace("| Crate", "| still Crate")), "m$m\n@..")
  expect torn.step(:right) == :endless and rows(torn) == "m$m @.."
  expect cured.step(:right) == :changed and rows(cured) == "m$m .@."
}

// A crate goes right, and comes back as a barrel.
const shuttle = """
  right [ Crate | no Wall ] -> [ | Crate ]
  + right [ Crate | Wall ] -> [ Barrel | Wall ]
  + left [ Barrel | no Wall ] -> [ | Barrel ]
  + left [ Barrel | Wall ] -> [ Crate | Wall ]
  """

test "a long loop is found, and a long run isn't taken for one" {
  var looping = start(shuttle, "#C{".".repeat(300)}#")
  var ending = start(shuttle, "C{".".repeat(300)}#")
  expect looping.step(:wait) == :endless
  expect ending.step(:wait) == :changed and rows(ending) == "B{".".repeat(300)}#"
}

test "a loop that's too long to find runs out of rounds" {
  level = [7, 11, 13, 17, 19, 23, 29].map(length => "#C{".".repeat(length)}").join("") + "#"
  var game = start(shuttle, level)
  expect game.step(:wait) == :out_of_rounds and rows(game) == level
}
