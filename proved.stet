// Laws about several calls. This file is only here for its proofs.
import ./gridrules { Game, Input }

// Plays a turn, and undoes it if it says that it changed the board, as a solver does.
pub fn try_and_take_back(edit game: Game, input: Input) {
  claim game.position() == (old game).position()
  claim game.has_same_history(old game)
  claim game.undo_depth() == (old game).undo_depth()
    and game.undo_words() == (old game).undo_words()

  if game.step(input) is :changed | :won { _ = game.undo() }
}
