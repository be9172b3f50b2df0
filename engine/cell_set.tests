import random

test "a set finds the first cell in a range, as a search of a list does" {
  size = each(1, 62, 63, 64, 65, 4031, 4032, 4096, 300_000)
  var rng = random.new(size), set = CellSet.new(size), cells = List<Int>()
  for _ in 0..30 {
    for _ in 0..30 {
      from = rng.below(size + 1)
      to = from + rng.below(size - from + 1)
      expect set.first_in(from, to) == cells.filter(cell => from <= cell < to).min()
    }

    expect set.first_in(0, size) == cells.min()
    cell = if rng.chance(0.1) { [0, size - 1][rng.below(2)] } else { rng.below(size) }
    set.add(cell)
    cells.push(cell)
  }
}
