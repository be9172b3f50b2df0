import random { Rng }
import ../language/definition { Definition }
import ../language/level { Level }
import ../tests/samples {
  Style, any_puzzle_in, any_world, keep_one_player, puzzle_text, world_text,
}
import ./block { Stop }
import ./memory { Memory, default_limit }
import ./program { Program }
import ./scratch { Scratch }
import ./turn { Input }

data Played { stop: Stop?, flips: List<u64>, reads: List<u64> }

fn compile(definition: Definition, drawing: Str) -> (Level, Program) {
  var memory = Memory.new(default_limit)
  level = Level.parse(definition, drawing, edit memory)
  program = Program.compile(definition, level.grid, 24, 24, edit memory)
  (level, program)
}

fn play(program: Program, board: [u64], input: Input) -> Played {
  var scratch = Scratch.new(program.layout, board)
  scratch.footprint.begin(scratch.space)
  for player in program.players {
    for word in 0..program.layout.plane_size {
      scratch.footprint.assume(player.plane + word, u64.max_value())
    }
  }

  stop = turn.play(program, edit scratch, input, board)
  flips = List.filled_by(board.size, index => board[index] ^ scratch.space.word(index))
  Played { stop, flips, reads: scratch.footprint.reads }
}

// Puts other objects in a board's cells, wherever that leaves the bits in `kept` as they are.
fn scramble(edit rng: Rng, level: Level, layout: Layout, kept: [u64]) -> List<u64> {
  var board = copy level.words
  for cell in 0..level.grid.width * level.grid.height {
    bit = u64(1) << (cell % 64)
    for layer in layout.layers {
      words = List.filled_by(3, n => layout.object_plane(layer.first + n) + cell / 64)
      placed = words.get(rng.below(4))
      flipped = words.filter(word => (board[word] & bit != 0) != (placed == word))
      if flipped.any(word => kept[word] & bit != 0) { continue }
      for word in flipped { board[word] ^= bit }
    }
  }

  board
}

test "a turn goes the same way whatever is outside its footprint" {
  set_time_limit(120s)
  var rng = random.new(1), scrambled = 0
  style = each(Style.all)
  for _ in 0..1500 {
    puzzle = any_puzzle_in(edit rng, style)
    var world = any_world(edit rng)
    if rng.chance(0.5) { keep_one_player(edit rng, puzzle, edit world) }
    definition = Definition.parse(puzzle_text(puzzle))
    (level, program) = compile(definition, world_text(world))
    input = Input.all[rng.below(5)]
    first = play(program, level.words, input)

    var kept = copy first.reads
    for object in definition.players.flat_map(kind => kind.objects) {
      plane = program.layout.object_plane(object)
      kept[plane..plane + program.layout.plane_size].fill(u64.max_value())
    }

    board = scramble(edit rng, level, program.layout, kept)
    second = play(program, board, input)
    expect second.stop == first.stop and second.flips == first.flips
    scrambled += Int(board != level.words)
  }

  expect scrambled > 1200
}

test "a push depends on the line of crates and the cell after it" {
  definition = Definition.parse("""
    layer Player Crate
    player Player
    symbol P = Player
    symbol C = Crate
    [ > Player | Crate ] -> [ > Player | > Crate ]
    [ > Crate | Crate ] -> [ > Crate | > Crate ]
    """)
  (level, program) = compile(definition, "CPCC.CC")
  expect play(program, level.words, :right).reads == [0, 0b11100]
}
