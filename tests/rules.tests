import gridrules { Game, Rules }
import ./helpers { crates, drawing }

const push = "[ > Player | Load ] -> [ > Player | > Load ]\n"
const chain = push + "[ > Load | Load ] -> [ > Load | > Load ]\n"

test "a rule works in all four directions" {
  expect crates.after(push, "./C/P", :up) == "changed C/P/."
  expect crates.after(push, "P/C/.", :down) == "changed ./P/C"
  expect crates.after(push, ".CP", :left) == "changed CP."
  expect crates.after(push, "PC.", :right) == "changed .PC"
}

test "a push is passed down a line, and a wall stops the whole line" {
  expect crates.after(push, "PCB.", :right) == "unchanged PCB."
  expect crates.after(chain, "PCBC.", :right) == "changed .PCBC"
  expect crates.after(chain, "PCBC#", :right) == "unchanged PCBC#"
  expect crates.after(chain, "P{"CB".repeat(100)}.", :right) == "changed .P{"CB".repeat(100)}"
}

test "a rule can be limited to some directions" {
  expect crates.after("horizontal {push}", "P/C/.", :down) == "unchanged P/C/."
  expect crates.after("horizontal {push}", ".CP", :left) == "changed CP."
}

test "arrows turn with the rule" {
  expect crates.after("[ < Player | Crate ] -> [ < Player | < Crate ]", ".PC", :left)
    == "changed PC."
  expect crates.after("[ > Player | Crate ] -> [ Player | ^ Crate ]", "../PC/..", :right)
    == "changed .C/P./.."
  expect crates.after("[ > Player | Crate ] -> [ Player | v Crate ]", ".P./.C.", :down)
    == "changed .P./C.."
}

test "a rule can remove, create and replace objects" {
  expect crates.after("[ > Player | Crate ] -> [ > Player | ]", "PC", :right) == "changed .P"
  expect crates.after("[ moving Player ] -> [ moving Player Target ]", "P.", :right) == "changed tP"
  expect crates.after("[ Target ] -> [ Wall ]", "tcC", :wait) == "changed ##C"
}

test "a replacement keeps the intention, and a new object has none" {
  expect crates.after("[ Player ] -> [ Crate ]", "P.", :right) == "changed .C"
  expect crates.after("[ Target ] -> [ Crate ]", "p.", :right) == "changed C."
}

test "no and still match what isn't there, but never a cell off the board" {
  expect crates.after("right [ Crate | no Wall ] -> [ Barrel | ]", "C#C.C", :wait)
    == "changed C#B.C"
  expect crates.after("[ still Player ] -> [ Crate ]", "P.", :wait) == "changed C."
  expect crates.after("[ still Player ] -> [ Crate ]", "P.", :right) == "changed .P"
}

test "a match doesn't wrap around an edge" {
  expect crates.after("[ Crate | Barrel ] -> [ | ]", ".C/B.", :wait) == "unchanged .C/B."
}

test "a late rule sees the board after movement" {
  expect crates.after("late [ Player Target ] -> [ Player ]", "Pt", :right) == "changed .P"
  expect crates.after("[ Player Target ] -> [ Player ]", "Pt", :right) == "changed .p"
}

test "joined rules repeat together, and others don't" {
  first = "[ Wall | Crate ] -> [ Wall | Wall ]\n"
  second = "[ Wall | Barrel ] -> [ Wall | Wall ]"
  expect crates.after(first + second, "#CBCB", :wait) == "changed ###CB"
  expect crates.after("{first}+ {second}", "#CBCB", :wait) == "changed #####"
}

test "a canceled turn leaves no trace" {
  phase = each("[ > Player | Target ]", "late [ Player Target ]")
  var game =
    crates.start("[ right Player | Crate ] -> [ right Player | ]\n{phase} -> cancel", "Pt.PC")
  expect game.step(:right) == :canceled and drawing(game) == "Pt.PC" and game.undo_depth() == 0
  expect game.step(:left) == :changed and drawing(game) == "PtP.C"
}

test "a rule gets as many rounds as the caller allows" {
  rules = Rules.parse(crates.declarations + "right [ Crate | no Crate ] -> [ | Crate ]")
  var enough = Game.new(rules, "C...", max_rounds: 3)
  var short = Game.new(rules, "C...", max_rounds: 2)
  expect enough.step(:wait) == :changed and drawing(enough) == "...C"
  expect short.step(:wait) == :out_of_rounds and drawing(short) == "C..."
}

test "a rule gets 100,000 rounds if the caller doesn't say" {
  slide = "right [ > Player | no Player ] -> [ | > Player ]"
  var enough = crates.start(slide, "P{".".repeat(100_000)}")
  var short = crates.start(slide, "P{".".repeat(100_001)}")
  expect enough.step(:right) == :changed and short.step(:right) == :out_of_rounds
}

test "a turn whose rules never settle leaves no trace" {
  late = each("", "late")
  var game = crates.start("{late} [ Player | Crate ] -> [ Crate | Player ]", "PC#.P")
  expect game.step(:left) == :endless and drawing(game) == "PC#.P" and game.undo_depth() == 0
}

test "a loop of intentions alone is endless" {
  var game = crates.start("[ > Player ] -> [ < Player ]", ".P.")
  expect game.step(:left) == :endless and game.step(:wait) == :unchanged
}

test "a round that takes its own change back still counts as one, as README.md's magnets show" {
  magnets = """
    layer Player Magnet Crate
    player Player
    symbol @ = Player
    symbol m = Magnet
    symbol $ = Crate
    [ Magnet | Crate ] -> [ Magnet | < Crate ]
    """
  var torn = Game.new(Rules.parse(magnets), "m$m\n@..")
  var cured = Game.new(Rules.parse(magnets.replace("| Crate", "| still Crate")), "m$m\n@..")
  expect torn.step(:right) == :endless and drawing(torn) == "m$m/@.."
  expect cured.step(:right) == :changed and drawing(cured) == "m$m/.@."
}

// A crate goes right, and comes back as a barrel.
const shuttle = """
  right [ Crate | no Wall ] -> [ | Crate ]
  + right [ Crate | Wall ] -> [ Barrel | Wall ]
  + left [ Barrel | no Wall ] -> [ | Barrel ]
  + left [ Barrel | Wall ] -> [ Crate | Wall ]
  """

test "a long loop is found, and a long run isn't taken for one" {
  var looping = crates.start(shuttle, "#C{".".repeat(300)}#")
  var ending = crates.start(shuttle, "C{".".repeat(300)}#")
  expect looping.step(:wait) == :endless
  expect ending.step(:wait) == :changed and drawing(ending) == "B{".".repeat(300)}#"
}

test "a loop that's too long to find runs out of rounds" {
  level = [7, 11, 13, 17, 19, 23, 29].map(length => "#C{".".repeat(length)}").join("") + "#"
  var game = crates.start(shuttle, level)
  expect game.step(:wait) == :out_of_rounds and drawing(game) == level
}
