# Reviews

## 2027-01-08, at 9bb47aa

**No bug found.**

Tried, on the built program:

- 1,500 random matches (7,622 nights) against a separate model, in both roles, with limits from 1 to
  the largest, seeds at both extremes, repeated shuffles, and nests that lose twelve eggs. It checked
  `mind` at every prompt, what's forgotten and held, the sights, the real nest, the lines for stones,
  the score and the next limit. It didn't work out the remembered nest for itself.
- The ticket's cases for `mind`, and 100 matches played both with and without asking.
- Wrong options, moves out of turn, capitals, commas, CR LF, a byte-order mark, NUL, bytes that aren't
  UTF-8, a line of 100 MB, a million asks, and the program's own output as input.
- A terminal with Ctrl-D, input that can't be read, full output and a closed pipe.

For the owner to decide. NOTES.md names each of these, and none is counted as a bug:

1. **She can remember all three stones rightly, and still lose.** Play `thief --seed 7`, with
   `rotate 12 3` and `rotate 6 8` every hour, and `swap 12`, `swap 3` and `swap 8` in hours 2, 4 and 6.
   Dawn says of each stone "just as remembered", but she also imagines a fourth at 1, points there,
   and misses the one at 12. In a match, that would cost her an egg. At the default limit, she passed
   over a rightly remembered stone in 1 duel of 6,000. The other gap in her pointing, that with 24
   memories she may point twice for one clack and not for another, didn't come up in 20,000.
2. **`mind` and dawn describe one memory in two ways.** Play `mother --seed 2`, `look 1`, `mind`. The
   thief is said to hold "hour 2: the clack of a stone", though it remembers the place, and dawn calls
   it "the swap of egg K at 3 for a stone". This is the open question in NOTES.md. Dawn's words would
   give every stone away, since the thief always holds the swap that it has just made.

## 2027-01-08, a second review, at 900a13b

**No bug found.**

Tried, on the built program, where the review above didn't look:

- The remembered nest, worked out by a separate model from the memories marked as held, in 40,000
  nights of both roles with limits from 1 up. The drawing, the counts and the remarks all agreed, and
  she always pointed at stones before suspects, and at suspects before the rest.
- That a later night's luck owes nothing to earlier play. In 1,000 pairs of matches, different earlier
  nights led to the same play on a later one. No two of 12,000 nights, from 3,000 neighboring seeds,
  had the same shuffles.
- Replaying 200 unseeded duels and matches from the printed seed, and the match ticket's dawns and scores.
- A player idle for over five minutes, and output left unread for as long. Input a byte at a time,
  non-blocking, closed, or with no last newline. Stopping and resuming, resizing, Ctrl-C and a hangup.

For the owner to decide. None is counted as a bug. A slash separates typed lines.

1. **One fixed list of moves beats the default mother, whatever the seed.** As `thief`, type
   `12 3 / 3 2 / pass / 3 5 / 4 1 / 3 / 7 6 / 11 8 / 12 9 / 3 2 / 10 / 12 9 / 6 3 / 9 7 / 5 2 / 8 / 6 8 / 8 6`.
   It won on all of 10,000 seeds, so a player who learns it needn't watch her at all. It was found by
   a search. The best such list found against `--memory 24` won 61% of 1,000.
2. **With nothing forgotten, she can pass over a place that has to be a stone.** This is the gap in
   NOTES.md that didn't come up above. Play `thief --seed 3 --memory 24`, with
   `8 5 / 5 2 / pass / 8 11 / 7 10 / 7 / 11 2 / 5 8 / 11 8 / 12 3 / 8 / 11 2 / 6 9 / 5 8 / 1 4 / 4 / 10 7 / 7 4`.
   Only 7 is left for hour 4's clack, but she points at 10, 5 and 6, and loses. In 55 of 20,000 duels
   with long rotations, what she had seen ruled out winning by the places that she chose.
3. **With nothing forgotten, the computer thief can swap its own stone.** NOTES.md gives that only for
   a thief that has lost track. Play `mother --seed 18880 --memory 24`, with
   `2 / 11 / 9 / 7 / 9 / 1 / 8 / 8 1 11`. In hour 6 it trades its two stones twice, so it has no egg to
   take, and dawn lists "the swap of a stone at 11 for a stone". That was 5 duels of 60,000.
4. **One line of a match's instructions is 82 columns wide,** and wraps on a terminal of 80. It begins
   "The computer's memory grows".
