// Matches of several nights: the nests, the score and the limit that each night hands on.
import server/scenarios
import ../drawing
import ../game { Role }
import ../main { play_lines, with_tool }
import ../memory { Limit }
import ../series { Rounds }
import ./careful_scorer
import ./sample_nights {
  Round, greedy_night, idle_night, repeated, sly_night, typed_match, watchful_night,
}
import ./screen

fn expect_dusk(transcript: Str, night: Str, role: Role, limit: Str, eggs: Str) {
  letters = eggs.words().list()
  face = drawing.clock_face(place => "({letters[place - 1]})").join("\n")
  (_, some(rest)) = transcript.cut_text("\n== Night {night} ==\n") else panic("no such night")
  expect rest.lines()[0] == "You are the {role}. The {role.opponent()} holds at most {limit}."
  expect rest.lines()[3..12].join("\n") == face
}

test "missed eggs are lost, and the nest is kept for the next round" with scenarios {
  with_tool(() => {
    round = "{watchful_night} / point 1 2 3 / next / {idle_night}"
    transcript =
      play_lines("mother --seed 2 --rounds 2", "{round} / / {watchful_night} / point 1 2 3")
    expect transcript.contains("""
      Eggs stolen: K E D. Stones missed: at 6 8.
      Egg D, taken from 3 in hour 6, comes back at 3.
      Egg E, taken from 2 in hour 4, is lost. Egg M is laid at 6.
      Egg K, taken from 3 in hour 2, is lost. Egg N is laid at 8.
      Score: you 0, computer 2.
      Ready for night 2? (next)
      """)
    expect_dusk(transcript, "1 of 4", :mother, "7 memories", "A B C D E F G H I J K L")
    expect_dusk(transcript, "2 of 4", :thief, "7 memories", "A B C D E F G H I J K L")
    expect transcript.contains(
      "Stones missed: none.\nScore: you 0, computer 2.\nReady for night 3?"
    )
    expect_dusk(transcript, "3 of 4", :mother, "5 memories", "A B D I F M C N L G H J")
    expect transcript.lines()
      .filter(line => line.contains(" is laid at "))[2]
      .contains("Egg O is laid")

    expect play_lines("mother --seed 2 --rounds 1", round).ends_with(
      "none.\nScore: you 0, computer 2.\nThe computer wins the match, 2 to 0. (seed 2)\n"
    )
  })
}

test "found eggs come back where their stones lay" with scenarios {
  with_tool(() => {
    round = "{watchful_night} / point 3 6 8 / next / {idle_night}"
    transcript = play_lines("mother --seed 2 --rounds 2", "{round} / next")
    expect transcript.contains("""
      Egg D, taken from 3 in hour 6, comes back at 3.
      Egg E, taken from 2 in hour 4, comes back at 6.
      Egg K, taken from 3 in hour 2, comes back at 8.
      """)
    expect_dusk(transcript, "3 of 4", :mother, "7 memories", "A B D I F E C K L G H J")
    expect play_lines("mother --seed 2 --rounds 1", round)
      .ends_with("\nThe match is drawn, 0 to 0. (seed 2)\n")
  })
}

test "a player who keeps one egg and loses none wins the match" with scenarios {
  typed = "{sly_night} / next / {repeated("look 1", 7)} / point 5 11 12"
  with_tool(() => {
    transcript = play_lines("thief --seed 7 --rounds 1", typed)
    (first, some(second)) = transcript.cut_text("== Night 2 of 2 ==") else panic("no second night")
    expect first.contains("\nEgg C, taken from 3 in hour 4, is lost. Egg M is laid at 12.\n")
    for (egg, place) in [("B", 5), ("H", 11), ("K", 12)] {
      expect second.lines().any(line => {
        line.starts_with("Egg {egg}, ") and line.ends_with(", comes back at {place}.")
      })
    }

    expect transcript.ends_with("\nYou win the match, 1 to 0. (seed 7)\n")
  })
}

test "a stone that's swapped for a stone is settled as the first swap" with scenarios {
  with_tool(() => {
    transcript = play_lines("thief --seed 7 --rounds 1", greedy_night)
    expect transcript.count("stolen back") == 1
    expect transcript.contains("""
      Stones missed: none.
      Egg A, taken from 2 in hour 3, comes back at 2.
      Egg C, taken from 2 in hour 1, comes back at 4.
      Score: you 0, computer 0.
      """)
  })
}

test "the computer's limit follows how the round went" with scenarios {
  with_tool(() => {
    arguments = "thief --seed 7 --memory 1 --rounds 2"
    until_dawn = "{greedy_night} / next / {watchful_night}"
    rehearsal = play_lines(arguments, "{until_dawn} / point 1 2 3")
    expect rehearsal.contains("""
      Egg A, taken from 2 in hour 3, is lost. Egg M is laid at 2.
      Egg C, taken from 2 in hour 1, is lost. Egg N is laid at 4.
      Score: you 2, computer 0.
      """)

    settled = rehearsal.lines().filter(line => line.starts_with("Egg "))
    stones = settled[2..].map(line => screen.numbers_in(line)[2])
    expect stones.size == 3
    places = stones + screen.places.filter(place => not stones.has(place))
    for missed in 0..=3 {
      pointed = places[missed..missed + 3].map(place => "{place}").join(" ")
      transcript = play_lines(arguments, "{until_dawn} / point {pointed} / next")
      expect transcript.contains("Score: you 2, computer {missed}.\nReady for night 3?")
      expect transcript.count("Egg M is laid") == if missed == 0 { 1 } else { 2 }
      limit = if missed < 2 { "3 memories" } else { "1 memory" }
      expect_dusk(transcript, "3 of 4", :thief, limit, "D M B N E F J G H I K L")
    }
  })
}

test "the score costs nothing, and is told on leaving" with scenarios {
  with_tool(() => {
    arguments = "mother --seed 2 --rounds 2"
    plain = play_lines(arguments, "{watchful_night} / point 1 2 3")
    curious = play_lines(
      arguments,
      "1 / 2 / 2 / 6 / score / 3 / 12 / 11 / point 1 2 3 / dance / quit / next",
    )
    asked = "Score: you 0, computer 0.\nWhere do you lift yourself? (look N)\n"
    ready = "Ready for night 2? (next)\n"
    expect curious.count(asked) == 1
    expect curious.ends_with(
      "{ready}{ready}Score: you 0, computer 2.\nYou slip away into the night.\n"
    )
    expect curious.replace(asked, "").replace(ready + ready, ready) == plain
  })
}

test "an egg that was stolen tonight isn't in the score" with scenarios {
  with_tool(() => {
    typed = "{watchful_night} / point 1 2 3 / score / next / 1 2 / 1 2 / swap 1 / score"
    for leaving in ["", " / quit"] {
      transcript = play_lines("mother --seed 2 --rounds 1", typed + leaving)
      expect transcript.lines().filter(line => line.starts_with("Score"))
        == ["Score: you 0, computer 2."; 4]
      expect transcript.ends_with("computer 2.\nYou slip away into the night.\n")
    }
  })
}

test "a match has no score until a role is chosen" with scenarios {
  with_tool(() => {
    expect play_lines("--rounds 1", "score / quit")
      == "Will you be the mother or the thief?\n".repeat(2) + "You slip away into the night.\n"
  })
}

test "a player who keeps track of a whole match is always right" (
  role: Role,
  limit: Limit,
  seed: Int,
  rounds: Rounds,
  moves: [Round; 4],
) with scenarios {
  typed = typed_match(moves[..rounds], role)
  with_tool(() => {
    transcript = play_lines("{role} --memory {limit} --seed={seed} --rounds {rounds}", typed)
    careful_scorer.expect_true_match(transcript, role is :mother, limit, seed, rounds)
  })
}
