// These tests run the real main on a simulated machine.
import server/scenarios { CommandResult, becomes_true, run_command, start_command }
import ./end_to_end/careful_player
import ./end_to_end/careful_reader
import ./end_to_end/sample_nights {
  MothersNight, ThiefsNight, idle_night, repeated, watchful_night,
}
import ./ring { Place }

pub fn with_tool(scene: fn()) { scenarios.run(main, autostart: false, scene) }

fn play_bytes(arguments: Str, input: [u8]) -> Text {
  ran = run_command(arguments, input)
  expect ran.exit_code == 0 and ran.stderr == ""
  ran.stdout
}

// Returns the transcript, which is all that's printed. A slash separates the typed lines, as in
// "look 1 / mind / quit", so two in a row type an empty one.
pub fn play_lines(arguments: Str, typed: Str) -> Text { play_bytes(arguments, as_input(typed)) }

fn as_input(typed: Str) -> Text {
  if typed.is_empty() { "" } else { typed.split('/').map(line => "{line.trim()}\n").join("") }
}

test "it asks for a role, and answers each line as it arrives" with scenarios {
  with_tool(() => {
    process = start_command("")
    expect becomes_true(1s, () => process.stdout() == "Will you be the mother or the thief?\n")
    process.type_text("egg\nthief\n")
    expect becomes_true(1s, () => process.stdout().contains("Your first shuffle?"))
    expect process.stdout().contains("The mother holds at most 7 memories.")
    process.type_text("quit\n")
    expect process.wait_for_exit(1s) == 0
    expect process.stdout().ends_with("You slip away into the night.\n")
  })
}

test "the thief's moves are told, with what they push out of her memory" with scenarios {
  with_tool(() => {
    expect play_lines("thief --memory 2", "rotate 11 2 / trade 5 6 / swap 2").contains("""
      You rotate an arc: 11 goes to 2, and 12 1 2 slide to 11 12 1.
      Your second shuffle? (rotate A B, or trade A B)
      You trade 5 and 6.
      Leave a stone at one of 1 2 5 6 11 12? (swap N, or pass)
      Clack! You leave a stone at 2, and steal egg K.
        (She forgets the rotation from 11 to 2, hour 1.)
      """)
  })
}

test "mistakes, refusals and help cost nothing" with scenarios {
  with_tool(() => {
    clean = play_lines("thief --seed 1", "3 6 / 8 9 / 4")
    clumsy = play_bytes("thief --seed 1", concat([
      "\nlook 1\n3 9\nhelp\n3 6\r\n",
      [u8(255), 0],
      "\n8 9\nswap 1\n4",
    ]))
    expect clumsy.contains("It isn't the time for that move.")
    expect clumsy.contains("You didn't shuffle 1 this hour")
    expect clean.contains("Clack!") and clumsy.cut_text("Clack!").1 == clean.cut_text("Clack!").1
  })
}

test "a wrong option is refused" with scenarios {
  with_tool(() => {
    for arguments in ["father", "thief --memory 0", "thief --seed x"] {
      ran = run_command(arguments)
      expect ran.exit_code == 2 and ran.stdout == ""
    }
  })
}

// Whatever the phase, one of these lines is a legal move, so enough of them finish any night.
const some_legal_move = "1 2 / 1 / 1 2 3 / pass"

test "whatever is typed, the night can be played to its ending" (
  role: Role,
  limit: Limit,
  seed: Int,
  moves: List<List<Place>>,
  noise: List<u8>,
) with scenarios {
  typed = moves.map(places => narration.numbers(places.first_items(3))).join(" / ")

  // The x keeps each line of noise from being the command to quit.
  noisy = concat([noise.replace("\n", "x\n"), "x\n"])
  input = concat([as_input(typed), noisy, as_input(repeated(some_legal_move, 17))])
  with_tool(() => {
    lines =
      play_bytes("{role} --memory {limit} --seed={seed}", input).lines().map(line => copy line)
    expect lines.any(line => line.contains(" holds at most {limit.with_commas()} memor"))
    expect lines.last() is some(last) and last.ends_with("(seed {seed})")
    held = lines.count(line => line.starts_with("  HELD"))
    forgotten = lines.count(line => line.starts_with("  forgot"))
    expect 21 <= held + forgotten <= 24
    expect held == min(limit, held + forgotten)
  })
}

test "until dawn, the mother is told of swaps only by their clacks" (drawn: u16) with scenarios {
  // With just these two seeds, the thief shuffles only its own stones in hour 6, and passes.
  seed = each(drawn, 32956, 43615)
  swap_count = if seed is 32956 | 43615 { 2 } else { 3 }
  with_tool(() => {
    transcript = play_lines("mother --seed {seed}", repeated("1", 7))
    expect transcript.contains("Where are the stones?")
    expect transcript.lines().filter(line => line.starts_with("Clack!")) == List.filled(
      swap_count,
      "Clack! A stone has been slipped into one of the places just shuffled.",
    )
    expect not transcript.contains("forgets") and not transcript.contains("seed")
  })
}

test "a stone from an earlier hour doesn't make her sure of a stolen egg" with scenarios {
  typed = "11 8 / 6 8 / 11 / 8 7 / 4 1 / 9 6 / 1 11 / 8 / 6 9 / 10 12 / 5 8 / 12 3 / pass / "
    + "4 1 / 10 9 / 3 / 5 4 / 2 12"
  with_tool(() => {
    transcript = play_lines("thief --memory 24 --seed 12", typed)
    expect transcript.contains("The mother held 24 memories of 24 at dawn:")
    expect transcript.contains(" 0 wrong, ")
  })
}

test "a mother who keeps track is always right, and is told nothing else" (
  moves: MothersNight,
  limit: Limit,
  seed: Int,
) with scenarios {
  with_tool(() => {
    transcript = play_lines("mother --memory {limit} --seed={seed}", moves.typed())
    careful_player.expect_true_story(transcript, is_mother: true)
    careful_reader.expect_true_comparison(transcript, is_mother: true)
  })
}

test "a thief who keeps track is always right" (moves: ThiefsNight, limit: Limit, seed: Int)
    with scenarios {
  with_tool(() => {
    transcript = play_lines("thief --memory {limit} --seed={seed}", moves.typed())
    careful_player.expect_true_story(transcript, is_mother: false)
    careful_reader.expect_true_comparison(transcript, is_mother: false)
    careful_reader.expect_true_forgetting(transcript)
  })
}

test "a thief may steal nothing, or steal back its own stone" with scenarios {
  with_tool(() => {
    idle = play_lines("thief --seed 1", idle_night)
    careful_player.expect_true_story(idle, is_mother: false)
    expect idle.contains("Eggs stolen: none. Stones missed: none.\nThe mother wins.")

    muddled = play_lines("thief --seed 1", repeated("1 2 / 2 1 / swap 1", 7))
    careful_player.expect_true_story(muddled, is_mother: false)
    expect muddled.count("stolen back") == 2 and muddled.contains("Eggs stolen: A. ")
  })
}

test "leaving before dawn shows no ending" with scenarios {
  with_tool(() => {
    for typed in ["", "quit / mother", "mother / 1 / quit / 2", "mother / 1"] {
      transcript = play_lines("--seed 1", typed)
      expect transcript.ends_with("\nYou slip away into the night.\n")
        and not transcript.contains("Dawn")
      expect transcript.count("You lift yourself") == typed.count("1")
    }
  })
}

const golden_duel: [u8] = embed "golden/duel.txt"

test "a whole duel is printed word for word, and score isn't one of its commands" with scenarios {
  with_tool(() => {
    transcript = play_lines("mother --seed 2", "1 / 2 / 2 / 6 / score / 3 / 12 / 11 / point 1 2 3")
    expect transcript == golden_duel.utf8_lossy()
  })
}

test "a match has from one to four rounds" with scenarios {
  with_tool(() => {
    for rounds in ["0", "5", "two"] {
      ran = run_command("--rounds {rounds}")
      expect ran.exit_code == 2 and ran.stdout == ""
    }
  })
}

test "a match's instructions are printed at the start and by help" with scenarios {
  with_tool(() => {
    transcript =
      play_lines("mother --seed 2 --rounds 1", "{watchful_night} / point 1 2 3 / help / / help")
    for part in transcript.split_text("== Night ") {
      expect part.count("An oviraptor broods") == 1 and part.count("This is a match.") == 1
    }

    expect transcript.count("Ready for night 2?") == 2
    expect transcript.count("You are the mother.") == 1
      and transcript.count("You are the thief.") == 2
  })
}

test "the instructions mention mind wherever they're printed" with scenarios {
  mention = "help or quit.\nType mind to see what the computer remembers just now.\n\n"
  with_tool(() => {
    expect play_lines("thief", "help").count(mention) == 2

    typed = "help / {watchful_night} / point 1 2 3 / help"
    expect play_lines("mother --rounds 1", typed).count(mention) == 3
  })
}

fn places_pointed_at(transcript: Str) -> List<Int> {
  transcript.lines()
    .filter(line => line.starts_with("She points at "))
    .map(line => careful_player.numbers_in(line)[0])
}

test "a mother who has forgotten nothing points at the only place left for a clack" with scenarios {
  typed = "8 5 / 5 2 / pass / 8 11 / 7 10 / 7 / 11 2 / 5 8 / 11 8 / 12 3 / 8 / 11 2 / 6 9 / "
    + "5 8 / 1 4 / 4 / 10 7 / 7 4"
  with_tool(() => {
    pointed = places_pointed_at(play_lines("thief --seed 3 --memory 24", typed))
    expect pointed[0] == 10
    expect pointed.sorted() is [5 | 6, 7, 10]
  })
}

test "a mother who has forgotten nothing points at suspects that can be stones together"
    with scenarios {
  typed = "7 10 / 11 2 / pass / 9 6 / 1 10 / 11 / 7 10 / 11 8 / 3 12 / 7 4 / 7 / 2 5 / 5 8 / "
    + "2 11 / 8 11 / 9 / 9 12 / 4 1"
  with_tool(() => {
    pointed = places_pointed_at(play_lines("thief --seed 447 --memory 24", typed))
    expect pointed.sorted() is [3, 6, 7] | [6, 7, 12]
  })
}

test "a mother who has forgotten nothing allows for a stone swapped for a stone" with scenarios {
  typed = "6 9 / 1 10 / pass / 2 11 / 5 2 / 11 / 8 11 / 7 10 / 1 10 / 2 5 / 4 / 7 4 / 1 4 / "
    + "8 11 / 1 4 / 8 / 1 4 / 9 6"
  with_tool(() => {
    transcript = play_lines("thief --seed 3859 --memory 24", typed)
    expect places_pointed_at(transcript).sorted() is [5, 9, 10 | 11]
    expect transcript.contains("Eggs stolen: B D. Stones missed: none.\nThe mother wins.")
  })
}

test "a mother who has forgotten a shuffle may imagine four stones, and lose" with scenarios {
  hours = ["pass / ", "12 / ", "", "3 / ", "", "8 / "].map(swap => "12 3 / 6 8 / {swap}")
  with_tool(() => {
    transcript = play_lines("thief --seed 7", "{hours.join("")}12 3 / 6 8")
    expect places_pointed_at(transcript) == [3, 7, 1]
    expect transcript.contains("Stones missed: at 12.\nThe thief wins.")
  })
}

test "the thief passes when it has shuffled only its own stones" with scenarios {
  with_tool(() => {
    transcript =
      play_lines("mother --seed 18880 --memory 24", "2 / 11 / 9 / 7 / 9 / 1 / 8 / 8 1 11")
    expect transcript.contains("""
      The thief trades 10 and 11.
      The thief trades 10 and 11.
      Where do you lift yourself? (look N)
      """)
    expect transcript.contains("The thief held 23 memories of 23 at dawn:")
    swaps = transcript.lines().filter(line => line.contains("the swap of"))
    expect swaps.map(line => careful_player.numbers_in(line)[0]) == [2, 4]
    expect transcript.contains("Eggs stolen: C K. ")
  })
}

test "the thief passes over stones that it remembers, though it has forgotten other things"
    with scenarios {
  with_tool(() => {
    transcript = play_lines("mother --seed 11037", "8 / 12 / 3 / 12 / 7 / look 5")
    expect transcript.contains("""
      The thief trades 6 and 5.
      The thief trades 5 and 6.
      Where do you lift yourself? (look N)
      """)
    expect transcript.contains("You lift yourself, and see egg D at 4, a stone at 5, a stone at 6.")
  })
}

test "a match's instructions say in one short line how the computer's memory changes"
    with scenarios {
  line = "The computer's memory grows if you win a round, and shrinks if you lose one."
  with_tool(() => {
    expect play_lines("mother --seed 1 --rounds 1", "help / quit").count("\n{line}\n") == 2
  })
}

test "--help gives the least memory and the default in one short line" with scenarios {
  with_tool(() => {
    expect play_lines("--help", "").contains(
      "\n  --memory N  the most memories the computer holds (at least 1) (7 by default)\n"
    )
  })
}

fn too_wide(text: Str) -> List<Text> {
  text.lines().filter(line => line.char_count() > 80).map(line => copy line)
}

test "every line of --help fits in 80 columns" with scenarios {
  with_tool(() => { expect too_wide(play_lines("--help", "")) == [] })
}

test "every line of the instructions fits in 80 columns" with scenarios {
  role = each(Role.all)
  limit = each(1, 7, Int.max_value())
  rounds = each("", " --rounds 1")
  with_tool(() => {
    transcript = play_lines("{role} --seed 1 --memory {limit}{rounds}", "help / quit")
    expect transcript.count("An oviraptor broods") == 2
    expect too_wide(transcript) == []
  })
}
