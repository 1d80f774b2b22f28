# Stones in the Egg Ring

This is a memory game for one player, in the terminal. An oviraptor broods twelve eggs in a ring,
while a thief shuffles them under her feathers and swaps some for stones. At dawn she has to point
out the stones.

You play either the mother or the thief, against a computer that really does forget. At dawn you see
the real nest beside the one that it remembered, and which memories it lost on the way.

## Starting a game

Build it with `stet build`, and then run one of these:

    tmp/main                       # asks which role you want
    tmp/main mother                # a duel of one night
    tmp/main thief --memory 12     # a sharper opponent: the default is 7, and 24 never forgets
    tmp/main thief --seed 7        # the same seed and the same moves give the same duel
    tmp/main mother --rounds 2     # a match of four nights

## How to play

The places are numbered like a clock, and a night has seven hours. In each hour, the thief shuffles
twice and may then swap, and the mother looks once. There's no swap in the hour after one, or in the
last hour. At dawn she points at three places. If she misses any stone, the thief wins, and otherwise
she does. Scrolling back is cheating.

| Type | Or | What happens |
|-|-|-|
| `mother`, `thief` | `m`, `t` | You take that role, when you're asked for one. |
| `rotate 3 6` | `r 3 6` | The thief shuffles an arc of up to four places: the thing at 3 goes to 6, and 4 5 6 slide back. |
| `trade 12 1` | `t 12 1` | The thief shuffles two neighbors. The mother feels every shuffle. |
| `swap 5` | `s 5` | A stone replaces something that was shuffled this hour. She hears the clack, but can't tell where. |
| `pass` | | The thief doesn't swap this hour. |
| `look 5` | `l 5` | The mother uncovers 4 5 6, and both of you see them. |
| `point 2 5 9` | | The mother says where the stones are. |
| `mind` | | You see what the computer remembers just then, which costs nothing. |
| `help` | `h`, `?` | The instructions are printed again. |
| `quit` | `q` | You leave the game. |

The numbers alone will do for any move.

Each shuffle, swap or look takes one of the computer's memories. When it's full, the oldest goes,
except that seeing or leaving a stone outlasts its other memories of that hour and the next. So a
thief can move a stone that she has seen, and wait for her to forget the move. The computer thief
remembers where it swapped, but `mind` shows the mother only the clack. She learns the place and the
egg once she has pointed.

A new seed isn't always a new challenge. Luck only breaks her ties, so a practiced thief can beat the
default mother on any seed, and should raise `--memory`.

## An example

Run `tmp/main thief --seed 7 --memory 3`. After the instructions, it draws the nest, with eggs A to L
at places 1 to 12. Then type the lines that are marked here with `>`, leaving out the mark.

    == Hour 1 of 7 == The sand is still warm.
    Your first shuffle? (rotate A B, or trade A B)
    > rotate 1 4
    You rotate an arc: 1 goes to 4, and 2 3 4 slide to 1 2 3.
    Your second shuffle? (rotate A B, or trade A B)
    > trade 7 8
    You trade 7 and 8.
    Leave a stone at one of 1 2 3 4 7 8? (swap N, or pass)
    > swap 4
    Clack! You leave a stone at 4, and steal egg A.

                     12
            11       ~~~       1
              ~~~           (B)
       10 ~~~                   (C) 2
       9 ~~~                     (D) 3
        8 ~~~                   ~~~ 4
              ~~~           ~~~
             7       ~~~       5
                      6

    She lifts herself, and sees egg B at 1, egg C at 2, egg D at 3.
      (She forgets the rotation from 1 to 4, hour 1.)

    == Hour 2 of 7 == The moon clears the dunes.
    Your first shuffle? (rotate A B, or trade A B)
    > mind
    The mother holds 3 memories, of at most 3:
      hour 1: the trade of 7 and 8
      hour 1: the clack of a stone
      hour 1: the sight of egg B at 1, egg C at 2, egg D at 3
    Your first shuffle? (rotate A B, or trade A B)
    > quit
    You slip away into the night.

Your stone is at 4, but she has forgotten the rotation, so she thinks that it's at 7 or 8.

## A match

`--rounds N`, from 1 to 4, plays two nights a round, and you change roles every night. Each side
guards its own nest, which stays as its last dawn left it.

A stone stands for the egg that it replaced, wherever it's shuffled, and even if it's swapped for
another stone. If the mother points at it, that egg comes back where the stone lies. If she misses
it, the thief keeps the egg and scores one, and she lays a fresh egg there: M, N, O and onward in
each nest. Every night is played, and the higher total wins.

The computer starts each night with no memories, and with `--memory` as its limit in round 1. After a
round in which you scored more, the limit rises by 2, unless it's already 24 or more. After one in
which you scored less, it falls by 2, but not below 1. Night 1 has the luck of a single duel with
that seed, and each later night has its own.

Between nights, `next` or an empty line goes on. At any prompt, `score` gives the score for the
finished nights, and so does leaving.

## What's proved

`stet prove` shows that these hold in every game, relying on the claims of Stet's own libraries. The
proofs begin once a line has been read as a move, and end before what happened is put into words.

- **No egg goes astray.** The ring always has twelve places, and every egg is either in its nest or
  stolen from it, just once.
- **The rules are kept.** A legal move is made just as it was asked for, and any other changes
  nothing. A night has at most three stones, and the mother wins just when she points at them all.
- **Each side learns what it should.** Both learn of every shuffle, swap and look, but during the
  night the mother never learns where a swap was. `mind` lists just the memories that the computer
  holds, and changes nothing. As the thief, you learn just which memory she drops.
- **The computer really forgets.** It never holds more memories than its limit, and drops one only
  when it's full, in the order given above. With room for 24, it drops none.
- **The computer doesn't cheat.** Its move depends only on the memories that it holds, the turn and
  that night's luck. It imagines nothing that they give no ground for, and always finds a legal move.
- **The computer uses what it remembers.** It points first where it remembers stones, and never
  swaps there. If it has forgotten nothing, it's wrong about no place that it's sure of, and its three
  places could win, given all that it has seen and heard. It may still guess wrong.
- **Each dusk and dawn of a match follows the rules above** for the roles, the nests, the score and
  the limit, and the computer starts each night with no memories.
- **Nothing that you type can crash the game,** as long as memory lasts and its output can be written.

## What's only tested

`stet test --scripts` checks these, on chosen games and on random ones.

- The options and your lines are read rightly, you're asked for each of your moves, the exit codes
  are right, and the game doesn't hang.
- What's printed is true, and gives no secret away. Tests in src/end_to_end follow the screen as a
  careful player would, and work out the nest, the answers to `mind` and the ending for themselves.
- A match plays all of its nights, each from where the last one left off, and names the right winner.
- The instructions and `--help` fit in 80 columns, and the example above runs as shown.
- The computer chooses its looks, shuffles and swaps sensibly. It rules out the places that it can,
  and still uses the eggs and clacks that it remembers when it has forgotten others.
- The same seed and moves give the same game, and each night has its own luck.

It's neither proved nor tested that a later night's luck owes nothing to earlier play. The code makes
it from just the seed and the night's number.
