// The order in which competing matches and moves are settled, as README.md gives it.
import ./helpers { after }

test "an earlier rule beats a later one" {
  expect after("[ Crate ] -> [ Barrel ]\n[ Crate ] -> [ Wall ]", "C", :wait) == "B"
}

test "a rule's directions go up, down, left and right" {
  rule = "[ Barrel | Crate ] -> [ | Wall ]"
  expect after(rule, ".C. CBC .C.", :wait) == ".#. C.C .C."
  expect after(rule, "... CBC .C.", :wait) == "... C.C .#."
  expect after(rule, "... CBC ...", :wait) == "... #.C ..."
}

test "overlapping matches go in reading order, whichever way the rule points" {
  gap = ".".repeat(each(0, 61, 62, 63, 64))
  pair = "{each("left", "right")} [ Crate | Crate ] -> [ Wall | Wall ]"
  expect after(pair, "{gap}CCCCC", :wait) == "{gap}####C"
}

test "overlapping matches go in reading order down a column" {
  gap = ".".repeat(each(0, 20, 62, 63, 64, 130))
  pair = "{each("up", "down")} [ Crate | Crate ] -> [ Wall | Wall ]"
  level = ["C", "C", "C", "C", "C"].map(cell => cell + gap).join(" ")
  expect after(pair, level, :wait) == ["#", "#", "#", "#", "C"].map(cell => cell + gap).join(" ")
}

test "matches that don't overlap are rewritten at once" {
  expect after(
    "[ Wall | Crate ] -> [ Wall | Wall ]\n+ [ Barrel | Crate ] -> [ Barrel | Barrel ]",
    "#CCCCB",
    :wait,
  ) == "###BBB"
}

const gather = "[ Load | Target ] -> [ > Load | Target ]"

test "of several objects that aim at one cell, up beats down, then left, then right" {
  expect after(gather, ".B. BtB .C.", :wait) == ".B. BcB ..."
  expect after(gather, ".C. BtB ...", :wait) == "... BcB ..."
  expect after(gather, "BtC", :wait) == "Bc."
}

test "those behind a loser wait, and those behind the winner follow" {
  rules = "[ Crate ] -> [ left Crate ]\n[ Barrel ] -> [ right Barrel ]"
  expect after(rules, "BB.CC", :wait) == "BBCC."
}

test "two objects don't swap, and a ring doesn't turn" {
  expect after("[ Load | Load ] -> [ > Load | < Load ]", "CB", :wait) == "CB"
  ring = "[ Crate ] -> [ down Crate ]\n[ Barrel ] -> [ left Barrel ]\n[ Wall ] -> [ up Wall ]"
  expect after(ring, "PC #B", :right) == "PC #B"
}
