# Reviews

## 2027-01-08, after `again` (b4e9825)

One bug, in the demo. None was found in the package itself. Below, a `/` separates a level's rows.

### Bug: the demo calls a level unsolvable if it takes a `:wait` to win

README.md offers the demo for solving "a game of your own", and `:wait` is one of the five inputs.
Neither README.md nor the demo's output says that it only covers some. With bench/vault.rules,
`Game.step` wins both of these levels by `:wait` and then `:left`, so each has a solution of 2 moves.

| Level | `tmp/demo bench/vault.rules LEVEL_FILE` says |
|-|-|
| `$>G./o$@_/>>_.` | "There's no solution.", and exits with 1 |
| `__.$/o$@_/.>G$` | "The shortest solution has 3 moves." |

### For the owner to decide

README.md or NOTES.md allows each of these, but each could hurt a user. The games begin with
`declarations` in tests/again.tests, and have the default `max_rounds`.

1. **One step of a game of four rules can take about an hour.** Here rocks fall into pits, and come
   back at the top:

       [ > Player | Rock ] -> [ > Player | > Rock ]
       [ still Rock ] -> [ down Rock ]
       late down [ Belt no Solid | ... | Rock Pit ] -> [ Belt Rock | ... | Pit ]
       late [ Rock ] -> again

   Take a level of 1000 by 1000, with `b` all along row 0, `R` all along row 1, and a `p` in row
   max(x, 3) of each column x. `:wait` was stopped after 280 s. With `max_rounds` at 500 it's
   `:out_of_rounds` in 19 s, and at 1,000 in 38 s, so the default would take about an hour. With
   just five such columns, whose pits are in rows 7, 11, 13, 17 and 19, it takes 16 s, or 0.4 s on
   20 by 20. README.md leaves a step's time to the caller, but speaks of "seconds for one rule", and
   rule 7 in NOTES.md says that no text hangs the caller. Should passes have a lower limit, or should
   a step have a limit on its work?
2. **A turn that would soon come to rest can be `:out_of_rounds`,** since a rule's rounds are
   counted over all the passes. This is the open question in NOTES.md.

       down [ still Rock | no Solid ] -> [ down Rock | ]
       down [ still Rock | down Rock ] -> [ down Rock | down Rock ]
       late down [ Rock | no Solid ] -> again

   A column of 316 rocks falls 316 cells, but one of 317 doesn't fall 317. By the ticket it would
   land, and with `max_rounds` at 200,000 it does, in 0.02 s. So this wants a higher limit and the
   case above a lower one, and one number sets both.

### What was tried

- The ticket's eight cases, and odd ways to write `again`, such as with tabs, CR LF or a comment.
- 8,800 made-up games beside a new model that was written for this review, comparing outcomes,
  positions, wins, undo and its word count. They had `again`, gaps, several rows, joined and late
  rules, `max_rounds` from 0 to 30, boards of one row or column, and more than 64 layers. The model
  doesn't tell `:endless` from `:out_of_rounds`. There was no difference.
- 11,800 such games of 6,000 steps, undos and loads each, beside a Game that had no shortcuts yet.
  Some loads had an object added or removed. There was no difference, and no panic.
- On 1000 by 1000, half a million scattered rocks fall in any direction in about 2 s or less, and a
  solid half of the board slides sideways in 8 s. A loop of about 1,000 passes is found in 0.4 s.
- 900 to 4,000 rules with `again` on 1000 by 1000 are played or refused within 1.6 GB.
