# Stones in the Egg Ring

A memory duel for the terminal. An oviraptor broods twelve eggs in a ring, while a thief shuffles
them and slips in stones. Take either role against a computer that really does forget. At dawn you
see the real nest beside the one that it remembered, and which memories it lost on the way.

Build it with `stet build`, and then:

    tmp/main                       # asks which role you want
    tmp/main mother
    tmp/main thief --memory 12     # a sharper opponent: the default is 7, and 24 never forgets
    tmp/main thief --seed 7        # the same seed and the same moves give the same duel

## How to play

The places are numbered like a clock. In each of the night's seven hours:

| Who | Types | What happens |
|-|-|-|
| The thief, twice | `rotate 3 6` | The thing at 3 goes to 6, and 4 5 6 slide back. An arc has up to four places. |
| | or `trade 12 1` | Two neighbors change places. The mother feels every shuffle. |
| The thief | `swap 5` or `pass` | A stone replaces something that was shuffled this hour. She hears it, but not where. There's no swap in the hour after one, or in the last. |
| The mother | `look 5` | She uncovers 4 5 6, and both players see them. |

At dawn she names three places, as in `point 2 5 9`. If she misses any stone, the thief wins. The
numbers alone will do for any move, and there are also `help` and `quit`. Scrolling back is cheating.

Each shuffle, swap or look takes one of the computer's memories. When it's full, the oldest goes,
though the sight of a stone lingers two hours longer. So a thief can move a stone that she has seen,
and wait for her to forget the move.

## What's proved

- The ring always has twelve places (its type allows no other size). Every egg is either in it or
  stolen, just once.
- The computer never holds more memories than its limit. It drops one only when it's full, and only
  the sight of a stone is kept over something from a later hour.
- It never acts on a dropped memory, or on the real nest: its move depends only on the memories that
  it holds, the turn and the seed. Nothing enters its memory but what has just happened.
- The game's account of each shuffle, swap and look is true to what happened in the nest. Passing
  that account on to the players is only tested.
- No move's report tells the mother where a swap was, and no memory of hers does.
- A refused move changes nothing.

## What's only tested

The order of turns, when a swap is allowed, who wins, reading what you type, and all that's printed,
including the ending. So is how the computer pictures the nest from its memories, and how well it
plays. That its moves are legal is tested, and checked on every move.
