# Reviews

## 2027-01-08, at 9bb47aa

**No bug found.**

Tried, on the built program:

- 1,500 random matches (7,622 nights) against a separate model, in both roles, with limits from 1 to
  the largest, seeds at both extremes, repeated shuffles, and nests that lose twelve eggs. It checked
  `mind` at every prompt, what's forgotten and held, the sights, the real nest, the lines for stones,
  the score and the next limit. It didn't work out the remembered nest for itself.
- The ticket's cases for `mind`, and 100 matches played both with and without asking.
- Wrong options, moves out of turn, capitals, commas, CR LF, a byte-order mark, NUL, bytes that aren't
  UTF-8, a line of 100 MB, a million asks, and the program's own output as input.
- A terminal with Ctrl-D, input that can't be read, full output and a closed pipe.

For the owner to decide. NOTES.md names each of these, and none is counted as a bug:

1. **She can remember all three stones rightly, and still lose.** Play `thief --seed 7`, with
   `rotate 12 3` and `rotate 6 8` every hour, and `swap 12`, `swap 3` and `swap 8` in hours 2, 4 and 6.
   Dawn says of each stone "just as remembered", but she also imagines a fourth at 1, points there,
   and misses the one at 12. In a match, that would cost her an egg. At the default limit, she passed
   over a rightly remembered stone in 1 duel of 6,000. The other gap in her pointing, that with 24
   memories she may point twice for one clack and not for another, didn't come up in 20,000.
2. **`mind` and dawn describe one memory in two ways.** Play `mother --seed 2`, `look 1`, `mind`. The
   thief is said to hold "hour 2: the clack of a stone", though it remembers the place, and dawn calls
   it "the swap of egg K at 3 for a stone". This is the open question in NOTES.md. Dawn's words would
   give every stone away, since the thief always holds the swap that it has just made.
