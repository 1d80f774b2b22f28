// Single duels, in either role, from dusk to the verdict.
import server/scenarios
import ../main { play_lines, with_tool }
import ../memory { Limit }
import ./careful_player
import ./careful_reader
import ./sample_nights { MothersNight, ThiefsNight, idle_night, repeated }

const golden_duel: [u8] = embed "golden/duel.txt"

test "a whole duel is printed word for word, and score isn't one of its commands" with scenarios {
  with_tool(() => {
    transcript = play_lines("mother --seed 2", "1 / 2 / 2 / 6 / score / 3 / 12 / 11 / point 1 2 3")
    expect transcript == golden_duel.utf8_lossy()
  })
}

test "the thief's moves are told, with what they push out of her memory" with scenarios {
  with_tool(() => {
    expect play_lines("thief --memory 2", "rotate 11 2 / trade 5 6 / swap 2").contains("""
      You rotate an arc: 11 goes to 2, and 12 1 2 slide to 11 12 1.
      Your second shuffle? (rotate A B, or trade A B)
      You trade 5 and 6.
      Leave a stone at one of 1 2 5 6 11 12? (swap N, or pass)
      Clack! You leave a stone at 2, and steal egg K.
        (She forgets the rotation from 11 to 2, hour 1.)
      """)
  })
}

test "a thief may steal nothing, or steal back its own stone" with scenarios {
  with_tool(() => {
    idle = play_lines("thief --seed 1", idle_night)
    careful_player.expect_true_duel(idle, is_mother: false)
    expect idle.contains("Eggs stolen: none. Stones missed: none.\nThe mother wins.")

    muddled = play_lines("thief --seed 1", repeated("1 2 / 2 1 / swap 1", 7))
    careful_player.expect_true_duel(muddled, is_mother: false)
    expect muddled.count("stolen back") == 2 and muddled.contains("Eggs stolen: A. ")
  })
}

test "until dawn, the mother is told of swaps only by their clacks" (drawn: u16) with scenarios {
  // With just these two seeds, the thief shuffles only its own stones in hour 6, and passes.
  seed = each(drawn, 32956, 43615)
  swap_count = if seed is 32956 | 43615 { 2 } else { 3 }
  with_tool(() => {
    transcript = play_lines("mother --seed {seed}", repeated("1", 7))
    expect transcript.contains("Where are the stones?")
    expect transcript.lines().filter(line => line.starts_with("Clack!")) == List.filled(
      swap_count,
      "Clack! A stone has been slipped into one of the places just shuffled.",
    )
    expect not transcript.contains("forgets") and not transcript.contains("seed")
  })
}

test "a mother who keeps track is always right, and is told nothing else" (
  moves: MothersNight,
  limit: Limit,
  seed: Int,
) with scenarios {
  with_tool(() => {
    transcript = play_lines("mother --memory {limit} --seed={seed}", moves.typed())
    careful_player.expect_true_duel(transcript, is_mother: true)
    careful_reader.expect_true_comparison(transcript, is_mother: true)
  })
}

test "a thief who keeps track is always right" (moves: ThiefsNight, limit: Limit, seed: Int)
    with scenarios {
  with_tool(() => {
    transcript = play_lines("thief --memory {limit} --seed={seed}", moves.typed())
    careful_player.expect_true_duel(transcript, is_mother: false)
    careful_reader.expect_true_comparison(transcript, is_mother: false)
    careful_reader.expect_true_forgetting(transcript)
  })
}
