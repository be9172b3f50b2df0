# Notes

## Open questions
- SPEC.md gives no notation for rules. The one here is modeled on PuzzleScript's, but doesn't read
  its files.
- "One bit plane per object and intention" is read as a plane for each object, and a plane for each
  direction that a layer's objects may intend to move in. A layer has one object in a cell, so that
  says which object intends what.
- SPEC.md has each turn apply the rules. A turn that repeats an earlier one replays the comparisons
  and XORs on the planes that the rules came down to, which is read as allowed. It costs a Game up
  to about 8 MB, since the ticket that added it put time before memory.
- Rules can run for an astronomical time before they repeat a position. So besides finding true
  loops, a turn gives up after a number of rounds that the caller can set, and says which happened.
- SPEC.md sets no limit on the size of a level or of the rules. A level whose planes would take more
  than 32 GB is refused, at its last line. That doesn't count the compiled rules, which can be far
  larger (README.md has the sizes). So under a megabyte of rules can use up the machine's memory,
  which ends the caller's program, and rule 7 below isn't met for such text. Should `Rules.parse`
  and `Game.new` take a limit on memory, and what should its default be?
- Shortcuts make a random walk on a large board several times slower (README.md has the times).
  Should they be set aside sooner there, or should a caller be able to turn them off?
- `goal all Target on Crate` is accepted when the two are on one layer, and then can't be met while
  there's a Target. `some` and `no` refuse two names from one layer. Should `all` refuse them too,
  unless they have an object in common?

## Rules that must always hold
1. Two objects on the same layer never share a cell.
2. A turn that's canceled, or whose rules never settle, leaves the board exactly as it was.
3. When matches or moves compete, the winner is the one that README.md says, on a board of any size.
4. Undo gives back exactly the board from before the turn, and stores only the words that changed.
5. Moving never loses or copies an object, and nothing moves or matches across an edge of the board.
6. A turn is reported as a win exactly when it changes the board to one that meets the goal.
7. A mistake in the rules or in a level is refused with its line. No text crashes or hangs the caller.
8. No answer depends on whether a turn took a shortcut, or on what was played before a `load`.

## Other rules that a user would notice
- A game with no goal line is never won, and `all A on B` holds if there's no A.
- A game can be played on after a win. A turn that changes nothing is `:unchanged` even on a won board.
- No rule runs when a level is started or loaded, and one that already meets the goal is won.
- A match has to lie wholly on the board, so `no Wall` doesn't match the space beyond an edge.
- A blocked player doesn't cancel the turn: what the rules did still stands.
- Finding a loop takes some rounds, so a loop that's long for `max_rounds` is `:out_of_rounds`.
- A level's rows have to be equally wide. Blank lines, ASCII whitespace around a row and a byte
  order mark are ignored, so those can't be symbols. Other spaces, such as the full-width one, can.
- If two symbols stand for the same objects, the first is drawn.
