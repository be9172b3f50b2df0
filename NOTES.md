# Notes

## Rules that must always hold
1. Two objects on the same layer never share a cell.
2. A turn is one whole, however many passes it has. It gets its input once, so each pass after the
   first begins with everything still, and it has one outcome, one check of the goal and one undo. If
   it's canceled, or its rules or passes never settle, the board and undo are exactly as they were
   before its first pass.
3. When matches or moves compete, the winner is the one that README.md says, on a board of any size.
4. Undo gives back exactly the board from before the turn, and stores only the words that changed.
5. Moving never loses or copies an object. Nor does a rule that takes one from one place and puts it
   in another, since no cell is rewritten twice in one try.
6. Nothing moves or matches across an edge of the board. A line of sight never passes an edge either,
   or a cell that its gap doesn't allow.
7. A turn is reported as a win exactly when it changes the board to one that meets the goal.
8. A mistake in the rules or in a level is refused with its line. No text crashes or hangs the caller.
9. No answer depends on the machine, on whether a turn took a shortcut, or on what was played before.
10. No rules or level make `Rules.parse` or `Game.new` use more memory than the limit that it was
    given, and the room for a turn, with that for its sweeps, counts toward it. The limit only decides
    whether a game is accepted, and never how it plays.
11. A try's time grows with the size of the board, and not with the number of pairs of places on it.
    An author needn't know which way round to write a rule for it to be fast.

## Other rules that a user would notice
- The notation is modeled on PuzzleScript's, but doesn't read its files.
- A mistake that comes after the point where a limit on memory is reached isn't reported. A limit of
  a few bytes refuses even an empty text, at line 1.
- A game with no goal line is never won, and `all A on B` holds if there's no A.
- A game can be played on after a win. A turn that changes nothing is `:unchanged` even on a won board.
- No rule runs when a level is started or loaded, and one that already meets the goal is won.
- A match has to lie wholly on the board, so `no Wall` doesn't match the space beyond an edge.
- Whether a row is a condition goes by its words, in any order within a cell. So `[ still A ] -> [ A ]`
  is a changing row, and takes its cells, though it changes nothing.
- A match of two changing rows counts if either place would change, and takes the cells of both.
- A rule whose rows are all conditions, with no `cancel` or `again`, is accepted and does nothing.
- A pass changed the board only if its objects end up other than they began. Giving an intention
  isn't a change, and nor is one that the same pass takes back.
- A blocked player doesn't cancel the turn: what the rules did still stands.
- Finding a loop takes some rounds or passes, so one that's long for its limit is `:out_of_rounds`.
- A level's rows have to be equally wide. Blank lines, ASCII whitespace around a row and a byte
  order mark are ignored, so those can't be symbols. Other spaces, such as the full-width one, can.
- If two symbols stand for the same objects, the first is drawn.
