# Notes

## Open questions
None.

## Rules that must always hold
1. The ring always has twelve places.
2. Every egg ever laid in a nest is either in that nest or stolen from it: never both, never neither,
   and never there twice. Every night starts with twelve eggs and no stone.
3. The computer never holds more memories than the limit stated at that dusk.
4. The computer never acts on a memory that it has dropped, or on one from an earlier night, and
   never peeks at the real nest.
5. A shuffle moves things just as it's announced, so a player who keeps track is always right.
6. The mother isn't told where a swap was until the night is over.
7. A mistyped or refused move costs nothing.
8. A computer that has forgotten nothing of the night is never wrong about the nest, in either role.
9. A night never has more stones than the mother may point at.
10. The computer's move is never refused.
11. All that the ending says was remembered follows from the memories that it marks as held.
12. In a match, each side's score is exactly the number of eggs that it has kept for good.
13. `mind` lists one line for each memory that the computer holds, and none for one that it has
    dropped or for an earlier night.
14. Asking `mind` costs nothing: the same seed and moves give the same play, however often it's asked.
15. A mother who has forgotten nothing never points at three places that can't win, given what she has
    seen and heard.
16. The computer thief never swaps a place where it remembers a stone.
17. Every line of the instructions, for a duel or a match, and of `--help` fits in 80 columns.

## Other rules
- The ring is covered for the thief too. A thief that has lost track may swap a stone for a stone,
  which uses up the swap and steals nothing. A player may do so on purpose.
- The computer thief passes if it remembers a stone at every place that it remembers shuffling that
  hour, even if forgetting has misled it.
- The mother points at three different places even if there are fewer stones. Pointing at an egg
  costs her nothing, and she wins if the thief never swapped.
- The layout at dusk isn't one of the computer's memories. It knows only the eggs that it has seen.
- When the computer mother finds a new stone, she stops suspecting the other places of its clack.
  If it could have come with either of two clacks, she goes on suspecting the places of both.
- Stones look alike, so a computer that has lost a shuffle may imagine one stone in two places.
- A player who is the thief is told what the mother forgets, as she forgets it. A player who is the
  mother isn't told what the thief forgot until dawn, but can watch it go by asking `mind`.
- `mind` writes a large limit with commas, as dusk does: "of at most 1,000".
- Rotating an arc of two places is a trade.
- The remembered nest doesn't count the stones, so it may show more than three, or suspect places
  after all three are found.
- At any limit, she points at suspects that could win if her held memories were the whole night. Luck
  chooses among those, with no regard to the odds, or among all her suspects if none could win.
- A typed line has no longest length.
- `quit`, or the end of input, abandons the duel or the match with no ending, and exits with 0. A
  wrong option exits with 2, and input that can't be read with 1 and no score. Output that can't be
  written exits with 101 once play is over or left, or at once with 141 if it's a closed pipe.
- At the question of roles, anything but a role or `quit` just brings the question again, even `help`,
  `mind` or `score`. A match hasn't begun until it's answered, so leaving there prints no score.
- Between nights, a line of only spaces counts as empty. `help` there gives the instructions with no
  role or limit, since the next dusk states those, and `mind` just brings the question again.
- A limit of 23 rises to 25, since only one of 24 or more stays as it is.
