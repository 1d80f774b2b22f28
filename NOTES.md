# Notes

## Open questions
- The brief doesn't say how a duel is won, or how long it lasts. Here it's one night of seven hours
  on a ring of twelve places, and the thief wins if any of its three stones goes unfound.
- It doesn't say what one memory is. Here it's one thing that the computer witnessed: a shuffle, a
  look or a swap. So it can keep the sight of a stone and lose the shuffle that moved it.
- It doesn't say what the mother sees of the thief. Here she feels every shuffle, and hears a swap
  without learning where it was.
- Should the sight of a stone linger one hour longer than others, as it does here, or two? With seven
  memories, the mother wins 54% of self-played nights with one, and 46% with two.
- Should the computer reason harder? Here it doesn't count the stones, so it may imagine more than
  three, or suspect places after finding all three. It also weighs all its suspects alike, so even
  with 24 memories she may point twice for one clack and not at all for another.
- Should a typed line have a longest length? Here it has none, and a huge one can take 25 times its
  size in memory.

## Rules that must always hold
1. The ring always has twelve places.
2. Every egg is either in the ring or stolen: never both, never neither, and never there twice.
3. The computer never holds more memories than its stated limit.
4. The computer never acts on a memory that it has dropped, and never peeks at the real nest.
5. A shuffle moves things just as it's announced, so a player who keeps track is always right.
6. The mother isn't told where a swap was until the duel is over.
7. A mistyped or refused move costs nothing.
8. A computer that has forgotten nothing is never wrong about the nest, in either role.
9. A night never has more stones than the mother may point at.
10. The computer's move is never refused.
11. All that the ending says was remembered follows from the memories that it marks as held.

## Other rules
- The ring is covered for the thief too. A thief that has lost track may swap a stone for a stone,
  which uses up the swap and steals nothing.
- The mother points at three different places even if there are fewer stones. Pointing at an egg
  costs her nothing, and she wins if the thief never swapped.
- The layout at dusk isn't one of the computer's memories. It knows only the eggs that it has seen.
- When the computer mother finds a new stone, she stops suspecting the other places of its clack.
  If it could have come with either of two clacks, she goes on suspecting the places of both.
- Stones look alike, so a computer that has lost a shuffle may imagine one stone in two places.
- A player who is the thief is told what the mother forgets, as she forgets it. A player who is the
  mother learns what the thief forgot only at dawn.
- Rotating an arc of two places is a trade.
- `quit`, or the end of input, abandons the duel with no ending, and exits with 0. A wrong option
  exits with 2, and input that can't be read with 1. Output that can't be written exits with 101 once
  the duel is over or left, or at once with 141 if it's a closed pipe.
- At the question of roles, anything but a role or `quit` just brings the question again, even `help`.
