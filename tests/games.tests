// The games that come with the package, which authors will copy from.
import gridrules { Game, Input, Rules }
import random

const ice: Str = embed "../demo/icehouse.rules"
const sokoban: Str = embed "../bench/sokoban.rules"
const vault: Str = embed "../bench/vault.rules"
const heist: Str = embed "../bench/heist.rules"
const rocks: Str = embed "../bench/rocks.rules"

fn counts(game: Game, objects: Str) -> List<Int> {
  objects.words().map(object => {
    (game.plane(object) else panic("{object} is declared")).sum(word => word.count_ones())
  })
}

// A rule that adds an object replaces whatever is on its layer, which is easy to overlook.
test "no game loses or copies an object that's meant to last" {
  (text, symbols, lasting) = each(
    (ice, "#@$o~x*+%&", "Player Crate Wall Target Ice"),
    (sokoban, "#@$o", "Player Crate Wall Target"),
    (vault, "#@$gmGDko~_<>", "Player Magnet Wall Target Ice"),
    (heist, "#@$EDos()", "Player Crate Wall Eye Target"),
    (rocks, "@R#o*", "Player Rock Wall Target"),
  )

  rules = Rules.parse(text)
  var rng = random.new(1), changed = 0
  for _ in 0..200 {
    cells = List.filled_by(25, _ => if rng.chance(0.4) {
      u8('.')
    } else {
      symbols[rng.below(symbols.size)]
    })

    var game = Game.new(rules, cells.chunks(5).map(row => row.utf8_lossy()).join("\n"))
    at_first = counts(game, lasting)
    for _ in 0..20 {
      changed += Int(game.step(Input.all[rng.below(5)]) is :changed | :won)
      expect counts(game, lasting) == at_first
    }
  }

  expect changed > 1000
}
