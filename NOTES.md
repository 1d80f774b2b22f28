# Notes

## Rules that must always hold
1. The ring always has twelve places.
2. Every egg ever laid in a nest is either in that nest or stolen from it: never both, never
   neither, and never there twice.
3. Every night starts with twelve eggs and no stone, and never has more stones than the mother may
   point at.
4. A shuffle moves things just as it's announced, so a player who keeps track is always right.
5. The mother isn't told where a swap was until the night is over.
6. A mistyped line, a refused move and asking `mind` cost nothing: the same seed and legal moves
   give the same play.
7. The computer never holds more memories than the limit stated at that dusk.
8. The computer never acts on a memory that it has dropped, or on one from an earlier night, and
   never peeks at the real nest.
9. The computer's move is never refused.
10. A computer that has forgotten nothing of the night is never wrong about the nest. As the mother,
    it then never points at three places that can't win, given what she has seen and heard.
11. The computer thief never swaps a place where it remembers a stone.
12. `mind` lists one line for each memory that the computer holds, and none for any other. All that
    the ending says was remembered follows from the memories that it marks as held.
13. In a match, each side's score is exactly the number of eggs that it has kept for good.
14. Every line of the instructions, for a duel or a match, and of `--help` fits in 80 columns.

## Other rules

The night:

- Rotating an arc of two places is a trade.
- The ring is covered for the thief too, so it may swap a stone for a stone, by mistake or, if it's
  the player, on purpose. That uses up the swap and steals nothing. The computer passes if it
  remembers a stone, rightly or not, at every place that it remembers shuffling that hour.
- The mother points at three different places even if there are fewer stones. Pointing at an egg
  costs her nothing, and she wins if the thief never swapped.
- A player who is the thief is told what the mother forgets, as she forgets it. A player who is the
  mother isn't told what the thief forgot until dawn, but can watch it go by asking `mind`.

The computer:

- The layout at dusk isn't one of its memories. It knows only the eggs that it has seen, and gives
  up on an egg's place just when it sees the egg elsewhere.
- The thief may wait out an odd hour. In an even one it passes only for the reason given above.
- The mother suspects what she remembers being shuffled in the hour of a clack, and doesn't remember
  seeing since. When she finds a new stone, she stops suspecting the other places of its clack. If it
  could have come with either of two clacks, she goes on suspecting the places of both.
- Stones look alike, and the remembered nest doesn't count them. After a lost shuffle it may show
  one stone in two places, and so more than three. It may suspect places after all three are found.
- The mother points first at the stones that she imagines, starting with the most recently seen, and
  then at suspects that could win if her held memories were the whole night. Luck chooses among
  those, with no regard to the odds, or among all her suspects if none could win.

The terminal:

- A typed line may be of any length.
- Dusk and `mind` write a large limit with commas: "at most 1,000".
- At the question of roles, anything but a role or `quit` just brings the question again. A match
  hasn't begun until it's answered, so leaving there prints no score.
- Between nights, a line of only spaces counts as empty. `help` there gives the instructions with no
  role or limit, since the next dusk states those, and `mind` just brings the question again.
- `quit`, or the end of input, abandons the duel or the match with no ending, and exits with 0. A
  wrong option exits with 2, and input that can't be read with 1 and no score. Output that can't be
  written exits with 101 once play is over or left, or at once with 141 if it's a closed pipe.
