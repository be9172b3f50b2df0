# gridrules

gridrules is a Stet package that plays turn-based puzzle games on a grid, such as Sokoban. You write
a game's rules as small before-and-after pictures, and draw its levels as text. The package plays
each turn, tells you when a level is won, and can undo any number of turns. It has no screen or
keyboard of its own. Use it as the heart of a game, or of a solver, since turns are cheap enough to
try millions of them.

## A first game

Add the package to a Stet program with `stet add DIR games/gridrules`, where DIR is this folder.
This program writes a game, plays one level of it, and solves another.

```stet
import games/gridrules { Game, Input, Rules }

const sokoban = """
  layer Target
  layer Player Crate Wall
  player Player
  symbol @ = Player
  symbol $ = Crate
  symbol o = Target
  symbol * = Crate Target
  symbol # = Wall
  [ > Player | Crate ] -> [ > Player | > Crate ]
  [ > Crate | Crate ] -> [ > Crate | > Crate ]
  goal all Target on Crate
  """

// Returns a shortest list of inputs that wins, or none if there's no way to win.
fn solve(take game: Game) -> List<Input>? {
  if game.is_won() { return some([]) }
  var waiting = Deque<(List<u64>, List<Input>)>(), seen = Set<List<u64>>()
  waiting.push_back((copy game.position(), []))
  while waiting.pop_front() is some((position, inputs)) {
    game.load(position)
    for input in Input.all {
      outcome = game.step(input)
      if outcome == :won { return inputs + [input] }
      if outcome != :changed { continue }
      if not seen.has(game.position()) {
        seen.add(copy game.position())
        waiting.push_back((copy game.position(), inputs + [input]))
      }

      _ = game.undo()
    }
  }

  none
}

fn main() {
  rules = Rules.parse(sokoban)
  var game = Game.new(rules, "#@$$o#")
  Console.print("{game.step(:right)} {game.draw()}")
  Console.print("{game.step(:right)} {game.draw()}")
  _ = game.undo()
  Console.print(game.draw())

  level = """
    @..#
    .$..
    ..o.
    """
  if solve(Game.new(rules, level)) is some(inputs) { Console.print("{inputs}") }
}
```

Save it as your program's main file, and `stet run` prints this:

```text
won #.@$*#
unchanged #.@$*#
#@$$o#
[down, right, up, right, down]
```

The game's first rule says that a player who is moving toward a crate sets that crate moving too, and
its second passes the push along a line of crates. The first step pushes both crates, and wins
because the target is then covered. The second changes nothing, because the wall blocks the line.

## Writing a game

### Objects, levels and goals

A game is played on a *board*, which is a rectangle of *cells*. A cell holds *objects*, such as a
crate and the target under it. Each object belongs to a *layer*, and a cell can hold only one object
of each layer. A *level* is a drawing of the board as play begins, with a character for each cell
and a line of text for each row.

Each turn has an *input*, which is up, down, left, right or wait. An object doesn't move at once.
It first gets an *intention*, which is the direction that it will try to go in. The rules can see and
change intentions, and then everything moves that can.

Each line of a game is one statement, and `//` starts a comment. A name begins with a capital, and
is declared before it's used.

| Statement | Meaning |
|-|-|
| `layer Player Crate Wall` | These objects can't share a cell, and so block each other. |
| `group Solid = Crate Wall` | The name stands for any one of these objects, which have to be on one layer. |
| `player Player` | The input becomes the intention of all of these. There may be several such lines. |
| `symbol * = Crate Target` | In a level, this character is a cell with these objects. `.` is an empty cell, and `?` is drawn for a cell that has no symbol. |
| `goal all A on B` | The level is won if every cell with an A has a B. You can also write `some A`, `some A on B`, `no A` and `no A on B`. Every goal line has to hold. A and B can't be on one layer, except in `all` if they have an object in common. |

### Rules

A rule has a left side, an arrow and a right side. A pair of brackets is a *row* of neighboring
cells, which are separated by `|`. A row can lie in any of the four directions. A place on the board
where the left side is found is a *match*, and the rule rewrites it to look like the right side.

| Rule | Meaning |
|-|-|
| `[ A \| B ] -> [ A \| A ]` | A B that's next to an A becomes an A. |
| `[ A \| B ] -> cancel` | If the left side is found, the turn is canceled, and the board stays as it was. |
| `[ A \| B ] -> again` | If the left side is found, the turn goes on (see "Going on until things come to rest"). |
| `[ A ] [ B ] -> [ A ] [ ]` | Several rows are found anywhere on the board (see "Acting at a distance"). |
| `[ A \| ... \| B ] -> cancel` | A *gap* of any number of cells may lie between the A and the B (see there too). |
| `horizontal [ …` | The rule only has these directions. You can also write `vertical`, `up`, `down`, `left` and `right`. |
| `late [ …` | The rule runs after things have moved, and can't name intentions. `late` goes before any direction. |
| `+ [ …` | A rule repeats until it has nothing left to rewrite. `+` *joins* it to the one above, so that they repeat together. |

A cell of a rule lists what the board's cell has to hold, and that may hold more. `no Wall` says what
it mustn't hold, on the left side only. A name may have an intention before it:

- `>` is along the row, `<` is against it, `^` is a quarter turn counterclockwise from `>`, and `v`
  is a quarter turn clockwise.
- `up`, `down`, `left` and `right` don't turn with the rule.
- `moving` is any intention, and `still` is none.

The right side changes only the layers that the cell names, on either side.

- An object that's left off is removed. One that's added replaces whatever was on its layer.
- A group can stay in its cell, and is then the member that matched. So can `moving`, which keeps
  the direction.
- An intention on the right is set. If there's none, the object is still, unless the left side has
  an object on that layer with no intention either, and then the intention is left alone.

## Playing and solving

| Call | What it does |
|-|-|
| `Rules.parse(text)` | It reads a game, or fails with a `TextError` that has a line and a message. |
| `Game.new(rules, drawing)` | It starts a level, or fails with a `TextError` too. |
| `Rules.parse(text, max_bytes: n)`, `Game.new(rules, drawing, max_bytes: n)` | These set a limit on memory other than 2 GB (see "Time and memory"). |
| `Game.new(rules, drawing, max_rounds: n, max_passes: m)` | This sets how far a turn may go before it's given up (see "The limits on a turn"). |
| `step(input)` | It plays a turn of `:up`, `:down`, `:left`, `:right` or `:wait`, and returns the outcome. |
| `undo()` | It takes back the last turn that changed the board, or returns false if there's none. |
| `is_won()`, `draw()`, `objects_at(x, y)`, `width()`, `height()` | These read the board. |
| `plane(name)` | It returns an object's *plane*, which has a bit for each cell, packed into 64-bit *words*. The cell at (x, y) is bit `y * width + x`. |
| `position()` | It returns the *position*, which is all of the objects' planes, one after another. |
| `load(position)` | It goes to a position of the same level, and forgets what could be undone. |
| `undo_depth()`, `undo_words()` | These say how many turns are stored for undo, and how many words those changed. A turn takes 8 bytes, and a word at most 16. |

A step has one of six outcomes. After the first two there's a turn to undo, and after the others the
board is as it was.

| Outcome | Meaning |
|-|-|
| `:changed` | The board changed, and doesn't meet the goal. |
| `:won` | The board changed, and meets the goal. |
| `:unchanged` | The turn ran to its end, and left the board the same. |
| `:canceled` | A rule canceled the turn. |
| `:endless` | The rules went round in a loop, and would never have finished. |
| `:out_of_rounds` | The rules hadn't finished when the turn reached one of its limits. |

A solver loads a position, and then steps and undoes each input, as `solve` does above. Two boards
of a level are the same exactly when their positions are equal, so a position can be a key in a Set
or a Map, and a plane can feed a heuristic. A Game is a plain value, so give each thread a copy. A
Game is much larger than its position, so to remember many boards, keep their positions.

demo/ has a fuller solver, and a game with ice. Give it two files to solve a game of your own.
It shows a shortest solution, in which `wait` is a move like any other. Among equally short ones, it
prefers up, down, left, right and then wait, at the first move where they differ.

    stet build demo/main.stet -o tmp/demo
    tmp/demo
    tmp/demo demo/icehouse.rules demo/icehouse.level

## The order of a turn

Where matches or moves compete, this order decides. A *try* is one rule run once in one direction.
*Reading order* goes from left to right along the top of the board, and then along each line below.

1. The players get the input as their intention.
2. The rules that aren't late run, from top to bottom. Each repeats in *rounds* until a round
   rewrites nothing, and has then *settled*.
   - A round tries the rule **up, down, left and then right**, and then each rule that's joined to it.
     It counts as a change if any try in it rewrote something, even if a later one put it back.
   - One try finds every match that would change something. It takes them in **reading order**, skips
     any that shares a cell with one that it has taken, and rewrites those it took all at once. A
     match that was skipped can be found again by a later try.
3. Objects move by one cell, and all intentions are dropped.
   - If several on a layer aim at one cell, the one going **up** beats **down**, then **left**, then
     **right**. The losers stay.
   - An object moves if that cell is on the board, and is empty on its layer or is being left. So a
     line moves or waits as one. Two objects don't swap, and a closed ring doesn't turn.
4. The late rules run, as in 2.
5. Steps 2 to 4 are a *pass*. If a rule with `again` asked for another, and this pass changed the
   board, the turn goes back to 2. There's no input this time, so everything begins still.
6. If the board differs from the one before the first pass, the goal is checked.

### Matches that undo each other

With the first of these rules, a crate between two magnets makes every turn `:endless`. In each
round, one try points it at one magnet and the next at the other, so the rule never settles, though
its second round ends as it began. The second rule cures that with `still`, which leaves the crate
to the first magnet that finds it.

    [ Magnet | Crate ] -> [ Magnet | < Crate ]
    [ Magnet | still Crate ] -> [ Magnet | < Crate ]

### Going on until things come to rest

An object moves one cell in a pass. With the third of these rules, a rock that's pushed off a ledge
lands in the same turn. `Solid` is a group of all that's on the rocks' layer, and bench/rocks.rules
is the whole game.

    [ > Player | Rock ] -> [ > Player | > Rock ]
    [ still Rock ] -> [ down Rock ]
    late down [ Rock | no Solid ] -> again

    @R..                  .@..
    ##..   step(:right)   ##..
    ##..                  ##R.

- `again` has to be the whole right side. The rule can have directions, intentions, several rows,
  `...`, `late` and `+`, as any rule can.
- It asks if its left side is found when it's tried, so its place among the rules matters. It changes
  nothing itself, and the rest of the pass runs as usual. Asking twice is the same as asking once.
- The passes are all one turn, and one undo takes them all back. A rock that falls past a target
  doesn't win. If any pass cancels or never settles, the board is as it was before the first.

### The limits on a turn

A rule that's found to be going round in a loop ends the turn as `:endless`, and so do passes that
are. A turn ends as `:out_of_rounds` if it needs more than either of two limits, which you can pass
to `Game.new`.

| Limit | What it counts | Default |
|-|-|-|
| `max_rounds` | The rounds in which one rule makes a change, over all of the turn's passes. | 100,000 |
| `max_passes` | The passes after the first. It may be 0, or more than `max_rounds`. | The smaller of `max_rounds` and 1,000,000,000 divided by the level's number of cells, rounded down. That's 100,000 for up to 10,000 cells, and 1,000 for 1000 by 1000. |

- **Raise `max_rounds`** if a rule takes many rounds in each of many passes, as when a column of 317
  rocks falls 317 cells, with each rock setting the next moving. Raise it too for a rule that
  handles hundreds of thousands of objects one at a time.
- **Raise `max_passes`** if something has far to go on a large level, since it moves one cell in a
  pass. On 500 by 2,000, the default lets a rock fall 1,001 cells. The rule that moves it needs a
  round in each pass too.

Neither is a limit on time. For how long a step can take, see "Time and memory".

## Acting at a distance

**A side may have several rows.** The right side has as many as the left, each with as many cells,
and each rewrites its partner. They're found anywhere, but all in the direction that's being tried.

- A row is a *condition* if each of its cells has the same names with the same intentions on both
  sides, leaving aside `no` and what a gap asks for. With `cancel` or `again`, every row is one. It
  only has to be found somewhere as the try begins. It takes no cells, so it may overlap any row.
- The others are *changing* rows, and a rule can have at most two. A match is one place for each,
  and its two places can't share a cell.
- A try does nothing unless every condition is found. Its matches then go in the reading order of
  the **first changing row's first cell, and then of the second's**.

A switch is a condition, so one opens every door. A rule can't ask that a row is found nowhere. So
to shut the doors when the switch is left, mark their cells with an object on another layer, shut
them all on every turn, and then open them again if a switch is held. `Solid` is a group of all
that's on the doors' layer, so a door waits for whatever is in its way.

    symbol D = Doorway Door
    late [ Doorway no Solid ] -> [ Doorway Door ]
    late [ Switch Crate ] [ Door ] -> [ Switch Crate ] [ ]

A teleporter has two changing rows, so each exit takes one player. Without `no Solid`, a player
would replace whatever was standing there.

    late [ Player In ] [ Out no Solid ] -> [ In ] [ Out Player ]

**A cell that begins with `...` is a gap** of zero or more cells along the row. This is a line of
sight, which stops a player from stepping into view:

    late [ Eye | ... no Solid | Player ] -> cancel

- What follows the `...` is written as any cell is, and has to hold in every cell of the gap. A bare
  `...` passes over anything. A gap never passes an edge.
- From each place where the cells before the gap are found, only the shortest gap that lets the rest
  of the row be found counts, even if rewriting it would change nothing.
- The right side has a bare `...` at the same place. The gap's cells aren't changed, but count as
  cells of the match.
- A row has at most one gap, which is neither its first cell nor its last.

bench/heist.rules is a game with a switch, a teleporter and a line of sight.

## Time and memory

Read this before you play very large levels, or rules and levels that you don't trust.

A game can take much more memory than its text or its board. Each mention of a group is written out
as its members, and each rule takes as much as a plane for each of its directions, so 1,000 rules on
1000 by 1000 take over 0.5 GB. Each further row takes that much again, and a gap twice as much.

So `Rules.parse` and `Game.new` each have a limit, `max_bytes`, which is 2,000,000,000 unless you
pass another. A call that would need more fails with a `TextError` that gives the limit, before it
has used that much. `Rules.parse` names the line at which the rules became too large, and `Game.new`
names the level's last row.

The limit covers all that the call allocates, whether it keeps it or not, except the few bytes of a
refusal's message. For `Game.new`, that includes the Game's own copy of the rules, and the room for
the largest turn that the level could have. The count is cautious, but a game that needs less than a
quarter of the limit isn't refused. It's the same on every machine, and never changes how a game plays.

You still have to limit these yourself:

- **The size of the texts.** They aren't counted, and time grows with them. Under the default
  limit, a megabyte of rules is accepted or refused within about ten seconds, and `Game.new` can
  take half a minute to compile it. A lower limit on `Rules.parse` shortens both.
- **How much you hold at once.** Each call has the whole limit, so a Rules and its Game can take
  twice that. Each further Game or copy takes more, as does what `draw` and `objects_at` return.
- **Undo.** One turn can store 16 bytes for each word of the board, and there's no end to the
  turns. Watch `undo_words()`, and call `load` with a copy of the position to forget them.
- **How many Games you keep.** A Game that has been played for a while remembers what its rules did,
  so that it can play a similar turn without running them. These *shortcuts* can take some tens of
  MB in each Game, and in each copy of it. They can also slow down a player who roams a large board
  (see "Timings").
- **The time of a step.** At the default limits, one step on a large level can still take hours.
  Each rule can go over the whole board in each of `max_rounds` rounds, and once more in each pass.
  Lower both limits, and keep levels small. These times are for one rule on 1000 by 1000, and
  shrink with the number of cells. The last two columns are worked out from the first. A turn
  whose 1,000 passes never rest usually takes a round or two of each rule in each pass.

  | A rule that | One round | 1,000 rounds | 100,000 rounds |
  |-|-|-|-|
  | has a few matches | 0.05 ms | 0.05 s | 5 s |
  | has a few matches, among very many lines of sight | 2 ms | 2 s | 3 minutes |
  | matches all over the board | 4 ms | 4 s | 7 minutes |
  | does so with a gap, or with two changing rows | 0.2 s | 3 minutes | 6 hours |

## What's proved, and what's tested

A *claim* is a statement about the code that Stet's compiler proves, so it holds for any game and
level, after any calls. A test only covers the cases that it tries. In short, it's proved that undo
gives back the same board, and that a turn that's given up leaves no trace. That a turn does what your
rules say is only tested.

The claims about whole calls are in gridrules.stet and proved.stet, and the rest are beside the code.
None covers running out of memory, or says how long a call takes.

These are proved, whether or not a turn takes a shortcut:

- A turn is reported as changed or won exactly when the position changed. Which of the two it's
  called is only tested.
- Such a turn adds one turn to undo, which stores each changed word once, and no other word.
- A turn that's reported as canceled, endless, out of rounds or unchanged leaves the position and
  everything that's stored for undo exactly as they were.
- `undo` gives back exactly the position and the history from before the last turn that changed the
  board. It returns false, and leaves both alone, only if there's none.
- `load` accepts a position exactly if it's the level's size, has no two objects of one layer in a
  cell, and has nothing beyond the last cell. It then has that position and nothing to undo. If it
  refuses, nothing changes.
- No text makes `Rules.parse` or `Game.new` panic, and a refusal names a line of that text, or line
  1 if it's empty. `undo` and `load` never panic either.
- In every call, each index and sum is in range, and each loop ends. That leaves out three counters
  that would take 2^63 turns to overflow. `objects_at` panics if the cell is off the board.

These are proved of a turn that runs the rules. That a shortcut gives the same answer is only tested.

- The rules start each turn from the board alone. No object or intention is left over from a turn
  that was played, canceled or undone, or came before a `load`.
- The input is given at most once in a turn, and each pass after the first begins with everything
  still. Deciding whether another pass follows is only tested.
- No more than `max_passes` passes follow the first. A new game's limit is the one that it was
  given, or else the default above, at which those passes go over at most a billion cells.
- If a rule changes two rows, or changes a row that has a gap, the places that one try rewrites
  never overlap. Working out which cells a place covers is only tested, as is overlap in other rules.
- A line of sight never passes an edge, or a cell that fails the gap's compiled test. That this test
  means what the rule says is only tested, as are choosing which lines to look along, and turning
  what was seen into matches.
- Reading or writing 64 cells that lie across two words puts every bit in the right place. Choosing
  those words is only tested.

This is proved with the help of a check at run time:

- Two objects of one layer never share a cell, and none is beyond the last cell. For a new level,
  `load` and `undo`, that's proved outright. What the rules do is checked on every turn that runs
  them. A shortcut is checked once, when it's made, and it's proved that this covers every board
  that it's taken on. If a bug in the package failed a check, `step` would panic before the board
  changed. That it never does is only tested.

None of those say that a turn does what the game's rules say. That's only tested, by examples, and
by playing thousands of made-up games beside a plain cell-by-cell model:

- Rules match and rewrite as described, and competing matches and moves are settled in the order
  above.
- Nothing is lost, copied or carried across an edge by moving, and a line that winds over half a
  million cells moves in good time.
- Conditions, pairs of places and gaps match as described. No cell is rewritten twice in a try, and
  an object that's sent across the board isn't lost or copied. A try on a million cells takes good
  time, whether they're a square or one line, and whichever way round its rule is written.
- Another pass follows exactly when one asks for it and changes the board, and a turn that needs
  more than `max_passes` or `max_rounds` is given up.
- Cancels, loops and wins are noticed, in a turn of any number of passes.
- Good text is accepted and means what it says, and bad text is refused at the line with the
  mistake.
- A level starts as it was drawn, and `draw`, `objects_at` and `plane` show what the position holds.

These are only tested, by measuring the built package on the largest texts, and on 67 shapes of game
at and below the least limit that accepts each:

- `Rules.parse` and `Game.new` keep to their limit on memory, turns keep to the room that was
  counted for them, and a game that needs under a quarter of the limit is accepted. The measurements
  are on 64-bit Linux, and can't see anything under 4 MB.
- A megabyte of rules is read in good time.

This is only tested, by playing made-up and real games both with and without shortcuts:

- A shortcut gives the same outcome and position as running the rules. The games have up to 4,096
  objects, and boards up to and including those of 4,095, 4,096 and 4,097 words.

That a limit on memory never changes play is only tested too, on made-up games that only just fit
theirs. So is the demo's solver, against trying every list of inputs on small levels.

`stet add` lists the places where a package might panic or never finish. For this one it reports one
`panic`, 12 *guards*, which are checks at run time, and 19 loops. The panic is that of the checks
above, and seven of the guards are on the three counters. The other five and the loops are proved,
but by claims, which it doesn't count.

## How it works

Each object has a plane, and so does each direction of intention on each layer. A rule in one
direction becomes ANDs and ORs of shifted words, which test 64 places at once, and a list of bits to
write. A rule about something that's moving only looks at the words where things are. A turn works
on a copy of the planes, and the words that differ at its end are what's stored for undo.

Gaps, and the places of two changing rows, are gone through one at a time. A try's time still grows
with the size of the board, and not with the number of pairs of places on it. Pairing stops when
either row has no place left, and where there are many lines of sight, a *sweep* over the board
rules out those that lead to no match, 64 at a time. So either way round, a rule takes the gems in a
player's sight on 1000 by 1000 in about a second or less, and 100,000 gems from all over the board in
about as long. A row with a gap can still be some 20 times as fast if it begins with the rarer thing.

A solver plays much the same turn again and again, so after its first 1,000 turns, a Game makes
shortcuts. It runs the rules once, and records which bits they depended on and which they flipped.
On any board that has those bits in common, the turn is then a few masked comparisons and XORs, and
undo is the same XORs. To keep those bits few, some things are taken as given:

- Planes that have never changed, such as the walls', and the cells that keys or doors have never
  been in. If that stops being true, the shortcuts are forgotten and made again.
- The *situation*, which a shortcut is filed under. That's where the players are, and anything that
  moves by itself, and which board-wide rules, such as three in a row, have a match.

Shortcuts never change an answer. They take about 50 KB for Sokoban, and a few MB for a busy game.
Past 8 MB, they're forgotten and made again. Making one costs about four plain turns, so a game that
seldom reuses them sets them aside. A board of more than 4,096 words doesn't use them.

### Timings

On a level of ordinary size, a step and its undo take 10 to 25 ns in a depth-first search, and 25 to
450 ns in a breadth-first one, before the solver's own table. Other play is slower, and on a large
board it can take a microsecond or two a move.

These are from bench/main.stet, on one core of a Xeon server, as the best of five runs. They're in
ns a step, on 8 by 8 and 20 by 15, and include making the shortcuts. The vault has 15 objects and 20
rules, with belts, keys, pits and a guard. The heist has a switch whose doors shut again, a
teleporter, and one or three eyes with a line of sight. The rocks fall until they land, and a
shortcut does all of a turn's passes at once.

| Game | Depth-first: step and undo | Breadth-first: load, step and undo | The same, with the caller's Set |
|-|-|-|-|
| Sokoban | 10, 12 | 25, 44 | 240, 360 |
| The demo's ice | 10, 12 | 30, 65 | 180, 480 |
| The vault | 21, 26 | 140, 280 | 480, 1,300 |
| The heist | 9, 13 | 51, 130 | 100, 500 |
| The rocks | 9, 10 | 250, 450 | 320, 660 |

Without shortcuts, a step takes about 100 ns in Sokoban, 400 to 700 in the vault, and 400 to 1,100
in the heist. On 1000 by 1000, a step of Sokoban takes 3 µs, and one that pushes 998,000 crates
takes 0.02 s. Pairing 499,000 crates with doors takes 0.05 s, and looking from a million eyes 0.07
s. Dropping a row of rocks from the top to the bottom, in 999 passes, takes 0.05 s.

**Shortcuts can also cost time.** Making one goes over the whole board, and a player who roams a
large board keeps needing new ones. This is a random walk of 300,000 moves and undos in Sokoban,
with one player in a room with no crates, in ns a move. The last board is too large for shortcuts.

| Board | 20 by 15 | 64 by 64 | 128 by 128 | 256 by 256 | 257 by 256 |
|-|-|-|-|-|-|
| As it is | 13 | 120 | 360 | 1,100 | 150 |
| If it had no shortcuts | 70 | 90 | 100 | 150 | 150 |

Another such walk, timed elsewhere, took about twice as long: 750 ns on 128 by 128, 2,100 on 256 by
256, and 300 on 257 by 256. A caller can't turn shortcuts off.
