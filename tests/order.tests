// The order in which competing matches and moves are settled, as README.md gives it.
import ./helpers { crates }

test "an earlier rule beats a later one" {
  expect crates.after("[ Crate ] -> [ Barrel ]\n[ Crate ] -> [ Wall ]", "C", :wait) == "changed B"
}

test "a rule's directions go up, down, left and right" {
  rule = "[ Barrel | Crate ] -> [ | Wall ]"
  expect crates.after(rule, ".C./CBC/.C.", :wait) == "changed .#./C.C/.C."
  expect crates.after(rule, ".../CBC/.C.", :wait) == "changed .../C.C/.#."
  expect crates.after(rule, ".../CBC/...", :wait) == "changed .../#.C/..."
}

test "overlapping matches go in reading order, whichever way the rule points" {
  gap = ".".repeat(each(0, 61, 62, 63, 64))
  pair = "{each("left", "right")} [ Crate | Crate ] -> [ Wall | Wall ]"
  expect crates.after(pair, "{gap}CCCCC", :wait) == "changed {gap}####C"
}

test "overlapping matches go in reading order down a column" {
  gap = ".".repeat(each(0, 20, 62, 63, 64, 130))
  pair = "{each("up", "down")} [ Crate | Crate ] -> [ Wall | Wall ]"
  level = ["C", "C", "C", "C", "C"].map(cell => cell + gap).join("/")
  walled = ["#", "#", "#", "#", "C"].map(cell => cell + gap).join("/")
  expect crates.after(pair, level, :wait) == "changed {walled}"
}

test "matches that don't overlap are rewritten at once" {
  expect crates.after(
    "[ Wall | Crate ] -> [ Wall | Wall ]\n+ [ Barrel | Crate ] -> [ Barrel | Barrel ]",
    "#CCCCB",
    :wait,
  ) == "changed ###BBB"
}

const gather = "[ Load | Target ] -> [ > Load | Target ]"

test "of several objects that aim at one cell, up beats down, then left, then right" {
  expect crates.after(gather, ".B./BtB/.C.", :wait) == "changed .B./BcB/..."
  expect crates.after(gather, ".C./BtB/...", :wait) == "changed .../BcB/..."
  expect crates.after(gather, "BtC", :wait) == "changed Bc."
}

test "those behind a loser wait, and those behind the winner follow" {
  rules = "[ Crate ] -> [ left Crate ]\n[ Barrel ] -> [ right Barrel ]"
  expect crates.after(rules, "BB.CC", :wait) == "changed BBCC."
}

test "two objects don't swap, and a ring doesn't turn" {
  expect crates.after("[ Load | Load ] -> [ > Load | < Load ]", "CB", :wait) == "unchanged CB"
  ring = "[ Crate ] -> [ down Crate ]\n[ Barrel ] -> [ left Barrel ]\n[ Wall ] -> [ up Wall ]"
  expect crates.after(ring, "PC/#B", :right) == "unchanged PC/#B"
}
