import ./commands
import ./memory { Limit }
import ./ring { Shuffle }
import ./sample_events { clacked, looked, shuffled }

// She finds a stone at 2 in hour 5. It's carried to 5 in hour 6, and she forgets that shuffle.
fn outwitted_mother(limit: Limit = 4) -> Duel {
  var duel = Duel(:thief, limit, 42)
  for hour in 1..=7 {
    first = if hour is 5 | 6 { Shuffle { from: 2, to: 5 } } else { Shuffle { from: 8, to: 9 } }
    _ = duel.play(:shuffle(first))
    _ = duel.play(:shuffle(Shuffle { from: 8, to: 9 }))
    if duel.game.phase is :swapping {
      _ = duel.play(if hour == 5 { :swap(2) } else { :pass })
    }

    _ = duel.play(:look(if hour == 5 { 1 } else { 9 }))
  }

  duel
}

test "the real nest is drawn beside the remembered one" {
  expect tell(outwitted_mother(), [2, 3, 4]).contains("""
                THE REAL NEST                   AS THE MOTHER REMEMBERED IT
                     12                                    12
            11       (L)       1                  11       (L)       1
              (K)           (A)                     ~~~           (A)
       10 (J)                   (D) 2        10 (J)                   [#] 2
       9 (I)                     (E) 3       9 (I)                     ~~~ 3
        8 (H)                   (B) 4         8 (H)                   ~~~ 4
              (G)           [#]                     ~~~           ~~~
             7       (F)       5                   7       ~~~       5
                      6                                     6

              (A) egg    [#] stone    (?) suspected    ~~~ no memory

    Places remembered: 5 right, 1 wrong, 6 unsure.
      Place 2 holds egg D, but was remembered as a stone.
      Place 5 holds a stone, which wasn't known to be there.
    """)
}

test "a stone that she remembers in the wrong place isn't said to be forgotten" {
  told = tell(outwitted_mother(), [2, 3, 4])
  expect told.contains("HELD    hour 5: the sight of egg L at 12, egg A at 1, a stone at 2\n")
  expect told.lines().first_where(line => line.contains("Place 5"))
    == "  Place 5 holds a stone, which wasn't known to be there."
}

test "just the held memories are marked" {
  lines = recollection(outwitted_mother()).lines().map(line => copy line)
  expect lines[0] == "The mother held 4 memories of 22 at dawn:"
  expect lines.count(line => line.contains("HELD")) == 4
  expect lines[15..].join("\n") == """
      forgot  hour 5: the swap of egg C at 2 for a stone (only heard)
      HELD    hour 5: the sight of egg L at 12, egg A at 1, a stone at 2
      forgot  hour 6: the rotation from 2 to 5
      forgot  hour 6: the trade of 8 and 9
      forgot  hour 6: the sight of egg H at 8, egg I at 9, egg J at 10
      HELD    hour 7: the trade of 8 and 9
      HELD    hour 7: the trade of 8 and 9
      HELD    hour 7: the sight of egg H at 8, egg I at 9, egg J at 10
    """
}

test "of a shuffle that was made twice, only the one that's held is marked" {
  expect recollection(outwitted_mother(limit: 2)).ends_with("""
      forgot  hour 7: the trade of 8 and 9
      HELD    hour 7: the trade of 8 and 9
      HELD    hour 7: the sight of egg H at 8, egg I at 9, egg J at 10
    """)
}

test "a suspicion is neither right nor wrong" {
  var real = Nest()
  _ = real.swap_for_stone(2, hour: 1)
  real.shuffle(Shuffle { from: 3, to: 4 })
  _ = real.swap_for_stone(4, hour: 3)
  sight = looked(1, 2, [:egg(:a), :stone, :egg(:c)])
  imagined = picture.imagine([sight, shuffled(3, 3, 4), clacked(3)])
  expect belief_cell(imagined.at(4)) == "(?)"
  expect comparison(real, imagined) == """
    Places remembered: 2 right, 0 wrong, 10 unsure.
      Place 2 holds a stone, just as remembered.
      Place 4 holds a stone, which was only suspected to be there.
    """
}

test "an egg stays in doubt if the stone that she found may be from an earlier clack" {
  // Egg F is stolen in hour 3, when she sees the stone from hour 1. She never sees its place again.
  hours = [
    "11 8 / 6 8 / swap 11 / look 9",
    "8 7 / 4 1 / look 7",
    "9 6 / 1 11 / swap 8 / look 12",
    "6 9 / 10 12 / look 4",
    "5 8 / 12 3 / pass / look 12",
    "4 1 / 10 9 / swap 3 / look 2",
    "5 4 / 2 12 / look 12",
  ]
  var duel = Duel(:thief, 24, 12)
  for line in hours.join(" / ").split('/') {
    move = commands.parse_move(line, duel.game.phase)
    _ = duel.play(move)
  }

  expect tell(duel, [11, 3, 2])
    .contains("Place 6 holds a stone, which was only suspected to be there.")
}

test "the verdict names the loot, the missed stones and the winner" {
  duel = outwitted_mother()
  expect haul(duel, [2, 3, 4]) == "Eggs stolen: C. Stones missed: at 5."
  expect verdict(duel, [2, 3, 4]) == "The thief wins. Well played! (seed 42)"
  expect haul(duel, [3, 4, 5]) == "Eggs stolen: C. Stones missed: none."
  expect verdict(duel, [3, 4, 5]) == "The mother wins. Better luck tomorrow night. (seed 42)"
}
