import gridrules { Game, Rules, TextError }
import ./helpers { crates, drawing }

test "a level is drawn as it was read, whether or not it fills its words" {
  width = each(1, 7, 8, 63, 64, 65, 130)
  row = "#.Pc~Bt".repeat(20)
  level = List.filled_by(8, y => row[y..y + width]).join("/")
  game = crates.start("", level)
  expect drawing(game) == level and game.width() == width and game.height() == 8
}

test "blank lines and indentation aren't part of a level" {
  expect drawing(Game.new(Rules.parse(crates.declarations), "\n  P.\r\n  .c \n\n")) == "P./.c"
  expect drawing(Game.new(Rules.parse(crates.declarations), "\u{feff}P.\n\u{a0}\u{3000}\n.c"))
    == "P./.c"
}

test "a row of full-width spaces is part of the level, if that's a symbol" {
  game = crates.start("symbol \u{3000} =", "P\u{3000}/\u{3000}\u{3000}/Ct")
  expect drawing(game) == "P./../Ct"
}

test "whatever character is accepted as a symbol, each one in a level is a cell" {
  set_time_limit(120s)
  var accepted = 0
  for code in 0..=0xffff {
    symbol = Char.of(u32(code)) else continue
    rules = Rules.parse("layer Wall\nsymbol {symbol} = Wall") catch _ { continue }
    accepted += 1
    for level in ["{symbol}.", ".{symbol}", ".\n{symbol}\n.", "{symbol}"] {
      expect Game.new(rules, level).draw() == level
    }
  }

  expect accepted > 63_000
}

test "a cell lists its objects by layer" {
  game = crates.start("", "P./.c")
  expect game.objects_at(1, 1) == ["Target", "Crate"] and game.objects_at(1, 0).is_empty()
}

test "the first of two symbols for the same objects is drawn" {
  expect drawing(crates.start("symbol W = Wall\nsymbol _ =", "W_")) == "#."
}

test "a bad level is refused, with its line" {
  expect crates.start("", "P./.x") fails TextError { line: 2, message: "x isn't a declared symbol" }
  expect crates.start("", "P.//...") fails TextError { line: 3, .. }
  expect crates.start("", "/") fails TextError {
    line: 1,
    message: "a level needs at least one cell",
  }
}

test "a level whose planes would take more than the limit is refused before they're made" {
  set_time_limit(120s)
  rules = Rules.parse(List.filled_by(50_000, n => "layer Thing{n}").join("\n"))
  expect Game.new(rules, "{".".repeat(1000)}\n".repeat(1000)) fails TextError { line: 1000, .. }
}
