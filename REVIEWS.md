# Reviews

## 2027-01-08, after `again` (b4e9825)

One bug, in the demo. None was found in the package itself. Below, a `/` separates a level's rows.

### Bug: the demo calls a level unsolvable if it takes a `:wait` to win

README.md offers the demo for solving "a game of your own", and `:wait` is one of the five inputs.
Neither README.md nor the demo's output says that it only covers some. With bench/vault.rules,
`Game.step` wins both of these levels by `:wait` and then `:left`, so each has a solution of 2 moves.

| Level | `tmp/demo bench/vault.rules LEVEL_FILE` says |
|-|-|
| `$>G./o$@_/>>_.` | "There's no solution.", and exits with 1 |
| `__.$/o$@_/.>G$` | "The shortest solution has 3 moves." |

### For the owner to decide

README.md or NOTES.md allows each of these, but each could hurt a user. The games begin with
`declarations` in tests/again.tests, and have the default `max_rounds`.

1. **One step of a game of four rules can take about an hour.** Here rocks fall into pits, and come
   back at the top:

       [ > Player | Rock ] -> [ > Player | > Rock ]
       [ still Rock ] -> [ down Rock ]
       late down [ Belt no Solid | ... | Rock Pit ] -> [ Belt Rock | ... | Pit ]
       late [ Rock ] -> again

   Take a level of 1000 by 1000, with `b` all along row 0, `R` all along row 1, and a `p` in row
   max(x, 3) of each column x. `:wait` was stopped after 280 s. With `max_rounds` at 500 it's
   `:out_of_rounds` in 19 s, and at 1,000 in 38 s, so the default would take about an hour. With
   just five such columns, whose pits are in rows 7, 11, 13, 17 and 19, it takes 16 s, or 0.4 s on
   20 by 20. README.md leaves a step's time to the caller, but speaks of "seconds for one rule", and
   rule 7 in NOTES.md says that no text hangs the caller. Should passes have a lower limit, or should
   a step have a limit on its work?
2. **A turn that would soon come to rest can be `:out_of_rounds`,** since a rule's rounds are
   counted over all the passes. This is the open question in NOTES.md.

       down [ still Rock | no Solid ] -> [ down Rock | ]
       down [ still Rock | down Rock ] -> [ down Rock | down Rock ]
       late down [ Rock | no Solid ] -> again

   A column of 316 rocks falls 316 cells, but one of 317 doesn't fall 317. By the ticket it would
   land, and with `max_rounds` at 200,000 it does, in 0.02 s. So this wants a higher limit and the
   case above a lower one, and one number sets both.

### What was tried

- The ticket's eight cases, and odd ways to write `again`, such as with tabs, CR LF or a comment.
- 8,800 made-up games beside a new model that was written for this review, comparing outcomes,
  positions, wins, undo and its word count. They had `again`, gaps, several rows, joined and late
  rules, `max_rounds` from 0 to 30, boards of one row or column, and more than 64 layers. The model
  doesn't tell `:endless` from `:out_of_rounds`. There was no difference.
- 11,800 such games of 6,000 steps, undos and loads each, beside a Game that had no shortcuts yet.
  Some loads had an object added or removed. There was no difference, and no panic.
- On 1000 by 1000, half a million scattered rocks fall in any direction in about 2 s or less, and a
  solid half of the board slides sideways in 8 s. A loop of about 1,000 passes is found in 0.4 s.
- 900 to 4,000 rules with `again` on 1000 by 1000 are played or refused within 1.6 GB.

## 2027-01-08, a second look (80cc29e)

Two bugs: a step that takes minutes, and a fault in the demo's game. The package gave no wrong
answer. The demo's bug above is still open.

### Bug: one rule takes minutes, where the same rule written backward takes seconds or less

Each game is these lines and one rule, with the default `max_rounds`, and the call is `step(:wait)`.

    layer Gem Full
    layer Player
    player Player
    symbol g = Gem
    symbol @ = Player

The levels are 1000 by 1000, with `@` at the top left. In *stripes*, rows 1, 11, 21 and so on are all
`g`, and the rest is empty. In *full*, all the other cells are `g`.

| Level | Rule | Outcome | Time |
|-|-|-|-|
| stripes | `[ Gem ] [ Player ] -> [ ] [ Player Full ]` | `:changed` | **275 s** |
| stripes | `[ Player ] [ Gem ] -> [ Player Full ] [ ]` | `:changed` | 2.5 s |
| full | `[ Gem \| ... \| Player ] -> [ \| ... \| Player ]` | `:changed` | **237 s** |
| full | `[ Player \| ... \| Gem ] -> [ Player \| ... \| ]` | `:changed` | 0.12 s |

Each pair ends in the same position, so the faster time would do. These are ordinary rules, in which
the player collects gems, and they settle within the limit. README.md does leave a step's time to the
caller, but it says that even running out of rounds takes "seconds for one rule". It gives times
under 0.1 s for pairs and gaps on this size of board, and no hint that the order matters. Smaller
levels show it too: on 200 by 200, the second pair takes 2 s and 0.002 s.

On *full*, the first rule takes 8 s to be `:out_of_rounds` with `max_rounds` at 50, and 17 s at 100.
So the default would take hours, which wasn't run. The second rule uses up the default in 7 s. Unlike
the hour-long step above, none of this needs `again`.

### Bug: in the demo's game, a sliding crate destroys a player

With the level `@$&o`, which has a second player on the ice, `tmp/demo demo/icehouse.rules LEVEL_FILE`
shows `right` leading to `.@~*`. One player is gone, and the crate has passed through its cell. The
game's own comment says that a crate slides "until it's off the ice, or hits something", so both
players should still be there. The package does what the rule says. The demo's own level has one
player, and isn't affected.

### For the owner to decide

1. **Two matches that give one object different intentions make the turn `:endless`.** With
   `layer Player Magnet Crate` and `[ Magnet | Crate ] -> [ Magnet | < Crate ]`, take `m$m/@..`, where
   the crate is between two magnets. `:right` is `:endless`, so the player can't walk away. With one
   magnet, it's `:changed`. README.md says that a rule repeats until a round "changes nothing", and
   the second round here ends just as it began. A pass that takes its own change back counts as no
   change, but a round that does so doesn't. A test has this on purpose ("a loop of intentions alone
   is endless"). Should such a round settle, or should README.md warn of it?

### What was tried

- A separate project that takes the package by `stet add`, with README.md's example as it's printed.
- 2,900 made-up games beside another new model, comparing outcomes, positions, wins, undo, loads and
  drawings once shortcuts had begun. They had up to five layers in play, groups that nest or overlap,
  `all` within one layer, rules with no spaces at the brackets, and symbols such as `[`, `/`, NUL, a
  vertical tab, a zero-width space and an emoji. The model doesn't tell `:endless` from
  `:out_of_rounds`. There was no difference.
- A breadth-first search of a million positions in each of the benchmark's five games, with every
  step checked against a fresh Game, and copies of each game played in four tasks at once. There
  was no difference.
- Those games on random levels of up to 120 by 120 with up to 20 players, beside a build that makes
  no shortcuts. The walks ended alike, and shortcuts made none more than about four times as slow.
- A game with no objects played past 1,000 turns, the largest `max_rounds`, and `draw` with 500
  objects on a million cells (1.4 s).
- The demo with a level that's already won, empty, ragged, not UTF-8, or has CR LF or a byte order
  mark, and with its files missing, swapped or piped in.
