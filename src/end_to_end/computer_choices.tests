// Where the computer points and swaps, in duels that make the choice a hard one.
import server/scenarios
import ../main { play_lines, with_tool }
import ./sample_nights { sly_night }
import ./screen

fn places_pointed_at(transcript: Str) -> List<Int> {
  screen.read_dawn(transcript).pointed.map(sight => sight.place)
}

test "a stone from an earlier hour doesn't make her sure of a stolen egg" with scenarios {
  typed = "11 8 / 6 8 / 11 / 8 7 / 4 1 / 9 6 / 1 11 / 8 / 6 9 / 10 12 / 5 8 / 12 3 / pass / "
    + "4 1 / 10 9 / 3 / 5 4 / 2 12"
  with_tool(() => {
    transcript = play_lines("thief --memory 24 --seed 12", typed)
    expect transcript.contains("The mother held 24 memories of 24 at dawn:")
    expect transcript.contains(" 0 wrong, ")
  })
}

test "a mother who has forgotten nothing points at the only place left for a clack" with scenarios {
  typed = "8 5 / 5 2 / pass / 8 11 / 7 10 / 7 / 11 2 / 5 8 / 11 8 / 12 3 / 8 / 11 2 / 6 9 / "
    + "5 8 / 1 4 / 4 / 10 7 / 7 4"
  with_tool(() => {
    pointed = places_pointed_at(play_lines("thief --seed 3 --memory 24", typed))
    expect pointed[0] == 10
    expect pointed.sorted() is [5 | 6, 7, 10]
  })
}

test "a mother who has forgotten nothing points at suspects that can be stones together"
    with scenarios {
  typed = "7 10 / 11 2 / pass / 9 6 / 1 10 / 11 / 7 10 / 11 8 / 3 12 / 7 4 / 7 / 2 5 / 5 8 / "
    + "2 11 / 8 11 / 9 / 9 12 / 4 1"
  with_tool(() => {
    pointed = places_pointed_at(play_lines("thief --seed 447 --memory 24", typed))
    expect pointed.sorted() is [3, 6, 7] | [6, 7, 12]
  })
}

test "a mother who has forgotten nothing allows for a stone swapped for a stone" with scenarios {
  typed = "6 9 / 1 10 / pass / 2 11 / 5 2 / 11 / 8 11 / 7 10 / 1 10 / 2 5 / 4 / 7 4 / 1 4 / "
    + "8 11 / 1 4 / 8 / 1 4 / 9 6"
  with_tool(() => {
    transcript = play_lines("thief --seed 3859 --memory 24", typed)
    expect places_pointed_at(transcript).sorted() is [5, 9, 10 | 11]
    expect transcript.contains("Eggs stolen: B D. Stones missed: none.\nThe mother wins.")
  })
}

test "a mother who has forgotten a shuffle may imagine four stones, and lose" with scenarios {
  with_tool(() => {
    transcript = play_lines("thief --seed 7", sly_night)
    expect places_pointed_at(transcript) == [3, 7, 1]
    expect transcript.contains("Stones missed: at 12.\nThe thief wins.")
  })
}

test "the thief passes when it has shuffled only its own stones" with scenarios {
  with_tool(() => {
    transcript =
      play_lines("mother --seed 18880 --memory 24", "2 / 11 / 9 / 7 / 9 / 1 / 8 / 8 1 11")
    expect transcript.contains("""
      The thief trades 10 and 11.
      The thief trades 10 and 11.
      Where do you lift yourself? (look N)
      """)
    expect transcript.contains("The thief held 23 memories of 23 at dawn:")
    swaps = transcript.lines().filter(line => line.contains("the swap of"))
    expect swaps.map(line => screen.numbers_in(line)[0]) == [2, 4]
    expect transcript.contains("Eggs stolen: C K. ")
  })
}

test "the thief passes over stones that it remembers, though it has forgotten other things"
    with scenarios {
  with_tool(() => {
    transcript = play_lines("mother --seed 11037", "8 / 12 / 3 / 12 / 7 / look 5")
    expect transcript.contains("""
      The thief trades 6 and 5.
      The thief trades 5 and 6.
      Where do you lift yourself? (look N)
      """)
    expect transcript.contains("You lift yourself, and see egg D at 4, a stone at 5, a stone at 6.")
  })
}
