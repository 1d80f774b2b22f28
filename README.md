# Stones in the Egg Ring

A memory duel for the terminal. An oviraptor broods twelve eggs in a ring, while a thief shuffles
them and slips in stones. Take either role against a computer that really does forget. At dawn you
see the real nest beside the one that it remembered, and which memories it lost on the way.

Build it with `stet build`, and then:

    tmp/main                       # asks which role you want
    tmp/main mother
    tmp/main thief --memory 12     # a sharper opponent: the default is 7, and 24 never forgets
    tmp/main thief --seed 7        # the same seed and the same moves give the same duel
    tmp/main mother --rounds 2     # a match of four nights

## How to play

The places are numbered like a clock. In each of the night's seven hours:

| Who | Types | What happens |
|-|-|-|
| The thief, twice | `rotate 3 6` | The thing at 3 goes to 6, and 4 5 6 slide back. An arc has up to four places. |
| | or `trade 12 1` | Two neighbors change places. The mother feels every shuffle. |
| The thief | `swap 5` or `pass` | A stone replaces something that was shuffled this hour. She hears it, but not where. There's no swap in the hour after one, or in the last. |
| The mother | `look 5` | She uncovers 4 5 6, and both players see them. |

At dawn she names three places, as in `point 2 5 9`. If she misses any stone, the thief wins. The
numbers alone will do for any move, and there are also `help` and `quit`. Scrolling back is cheating.

Each shuffle, swap or look takes one of the computer's memories. When it's full, the oldest goes,
though the sight of a stone lingers one hour longer. So a thief can move a stone that she has seen,
and wait for her to forget the move.

A new seed isn't always a new challenge. Luck only breaks her ties, so a practiced thief can beat the
default mother on any seed, and should raise `--memory`.

At any prompt of a night, `mind` lists what the computer remembers just then, and costs nothing:

    The mother holds 3 memories, of at most 3:
      hour 2: the sight of egg L at 12, a stone at 1, egg D at 2
      hour 3: the clack of a stone
      hour 3: the sight of egg G at 8, egg H at 9, egg I at 10

The computer thief remembers where it swapped, but `mind` shows the mother only the clack, even at
the question of where the stones are. Dawn gives the place and the egg.

## A match

`--rounds N`, from 1 to 4, plays two nights a round, and you change roles every night. Each side
guards its own nest, which stays as its last dawn left it.

A stone stands for the egg that it replaced, wherever it's shuffled, and even if it's swapped for
another stone. If the mother points at it, that egg comes back where the stone lies. If she misses
it, the thief keeps the egg and scores one, and she lays a fresh egg there: M, N, O and onward in
each nest. Every night is played, and the higher total wins.

The computer starts each night with no memories, and with `--memory` as its limit in round 1. After a
round in which you scored more, the limit rises by 2, unless it's already 24 or more. After one in
which you scored less, it falls by 2, but not below 1. Night 1 has the luck of a single duel with
that seed, and each later night has its own.

Between nights, `next` or an empty line goes on. At any prompt, `score` gives the score for the
finished nights, and so does leaving.

## What's proved

The nest and the rules:

- The ring always has twelve places (its type allows no other size). Every egg ever laid in a nest
  is either in it or stolen from it, just once.
- A move that the rules above allow is accepted, and the right turn comes next. Any other move is
  refused, and changes nothing.
- The move that's made is the one that was asked for, and a look is of the place named and its two
  neighbors. Each move is recorded truly, so replaying the record from dusk gives the real nest.
- A night never has more than three stones, so the mother always has a winning way to point. The
  thief wins if she misses a stone, and otherwise she does.

What each side learns:

- Every shuffle, swap and look reaches both the computer's memory and the player's report, unchanged,
  except that the mother gets only a clack for a swap. No report to her says where a swap was, and
  no memory of hers does.
- When you're the thief, each report says exactly which memory she has just dropped, if any.
- `mind` gives the computer's role and limit, and lists just the memories that it holds, in order.
  They're all from that night, and none says where a swap was.
- Asking costs nothing. On your turn, nothing changes until you make a legal move or leave.

The computer:

- It never holds more memories than its limit, and drops one only when it's full. With room for 24,
  it drops none.
- The oldest memory goes first, except that seeing or leaving a stone outlasts the other kinds of
  memory that it holds from that hour and the next.
- It never acts on a dropped memory, or on the real nest: its move depends only on the memories that
  it holds, the turn and that night's luck. Nothing enters its memory but what has just happened.
- If it has forgotten nothing, it's wrong about no place that it's sure of, and each stone is in a
  place where it remembers or suspects one. As the thief, it then knows just where the stones are.
- However much it has forgotten, it makes nothing up. It imagines a stone or an egg only where its
  memories put it, and leaves out no stone that they show. It suspects only what it remembers being
  shuffled in the hour of a clack, and doesn't remember seeing since.
- As the mother, it points first at the stones that it imagines, starting with the most recently
  seen, and then at the places that it suspects.
- If she has forgotten nothing, her three places can win: the swaps could have been made in a way that
  fits every shuffle, clack and sight, and leaves no stone anywhere else. She may still guess wrong.
- As the thief, it never swaps a place where it remembers a stone, so with nothing forgotten, every
  swap takes an egg. In an even hour, it passes only if it remembers shuffling nothing but stones.
- Its move is never refused, however little it remembers.

A match, one dusk or dawn at a time (joining them into a whole match is only tested):

- The roles alternate, and every night starts with twelve eggs and no stone, in the mother's own nest
  as it was last settled. A night leaves the other nest alone.
- A stone always stands for the egg that it replaced, and for where and when that egg was taken.
- Dawn brings back just the eggs whose stones she pointed at, and replaces each of the others with a
  fresh egg that has that nest's next letter.
- Each side's score is the number of eggs that it has kept for good. A night adds one to the thief's
  for each stone that was missed, and nothing to the mother's.
- The computer starts every night with no memories, and holds only that night's events. Its limit
  changes only after a round, and as described above.

Nothing that you type can make the program panic, as long as memory lasts and its output can be
written. No rule is left to a check at run time. The proofs rely on the claims of Stet's own libraries.

The computer is proved always to finish choosing its move. That the rest of the program never hangs
is only tested.

## What's only tested

The proofs begin once a line has been read as a move, and end at the report that's to be printed.
These are only tested:

- Reading the options and what you type, including which two places make a rotation or a trade, that
  `mind` or a mistyped line isn't read as a move, and the exit codes.
- That play starts with the role, limit and seed that you chose, and that you're asked for each of
  your moves.
- All that's printed, including the ending. In both roles, a test follows the printed lines as a
  careful player would, and checks the sights, the real nest at dawn and the verdict against them.
  It also checks that, from dusk to dawn, the mother is shown no other kind of line, and that the
  remembered nest and the remarks on it follow from the memories that are marked as held.
- That every line of the instructions and of `--help` fits in 80 columns.
- The lines that `mind` prints. A test asks at every prompt of whole duels and matches, works out each
  answer from what the player has been told, and checks that nothing else that's printed changes.
- The course of a match: that every night is played, and starts with the nests, score and limit that
  the last one left. Also that dawn tells truly what became of each stone, and who is named the
  winner. A test follows whole matches and works all of those out for itself. Others try `next`,
  `help`, `score` and leaving.
- That a computer that has forgotten something still makes use of the eggs and clacks that it
  remembers.
- What the computer rules out: that finding a stone clears its other suspects, and that it gives up
  on an egg's place just when it sees the egg elsewhere.
- Where the computer looks and shuffles, which egg it swaps, how well it plays, that each night has
  its own luck, and that the same seed and moves give the same duel or match.

Neither proved nor tested: that a later night's luck owes nothing to earlier play. The code makes it
from just the seed and the night's number.
