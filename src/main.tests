// The options, and how lines are read. The tests of play are in end_to_end/, by subject. All of
// them run the real main on a simulated machine, through the helpers here.
import server/scenarios { becomes_true, run_command, start_command }
import ./end_to_end/sample_nights { repeated, watchful_night }
import ./ring { Place }

pub fn with_tool(scene: fn()) { scenarios.run(main, autostart: false, scene) }

fn play_bytes(arguments: Str, input: [u8]) -> Text {
  ran = run_command(arguments, input)
  expect ran.exit_code == 0 and ran.stderr == ""
  ran.stdout
}

// Returns the transcript, which is all that's printed. A slash separates the typed lines, as in
// "look 1 / mind / quit", so two in a row type an empty one.
pub fn play_lines(arguments: Str, typed: Str) -> Text { play_bytes(arguments, as_input(typed)) }

fn as_input(typed: Str) -> Text {
  if typed.is_empty() { "" } else { typed.split('/').map(line => "{line.trim()}\n").join("") }
}

// Whatever the phase, one of these lines is a legal move, so enough of them finish any night.
const some_legal_move = "1 2 / 1 / 1 2 3 / pass"

test "a wrong option is refused" with scenarios {
  with_tool(() => {
    for arguments in ["father", "thief --memory 0", "thief --seed x"] {
      ran = run_command(arguments)
      expect ran.exit_code == 2 and ran.stdout == ""
    }
  })
}

test "a match has from one to four rounds" with scenarios {
  with_tool(() => {
    for rounds in ["0", "5", "two"] {
      ran = run_command("--rounds {rounds}")
      expect ran.exit_code == 2 and ran.stdout == ""
    }
  })
}

test "a duel without a seed ends by giving the one that repeats it" with scenarios {
  typed = "{watchful_night} / 1 2 3"
  with_tool(() => {
    transcript = play_lines("mother", typed)
    (_, some(rest)) = transcript.cut_text(" (seed ") else panic("no seed")
    seed = rest.trim_suffix(")\n").to_int() else panic("the seed doesn't come last")
    expect play_lines("mother --seed {seed}", typed) == transcript
  })
}

test "it asks for a role, and answers each line as it arrives" with scenarios {
  with_tool(() => {
    process = start_command("")
    expect becomes_true(1s, () => process.stdout() == "Will you be the mother or the thief?\n")
    process.type_text("egg\nthief\n")
    expect becomes_true(1s, () => process.stdout().contains("Your first shuffle?"))
    expect process.stdout().contains("The mother holds at most 7 memories.")
    process.type_text("quit\n")
    expect process.wait_for_exit(1s) == 0
    expect process.stdout().ends_with("You slip away into the night.\n")
  })
}

test "a role, a look, help and quit can each be typed as one letter" with scenarios {
  with_tool(() => {
    transcript = play_lines("--seed 2", "help / m / l 1 / h / q / 2")
    expect transcript.count("Will you be the mother or the thief?") == 2
    expect transcript.contains("You are the mother.")
    expect transcript.lines().filter(line => line.starts_with("You lift yourself"))
      == ["You lift yourself, and see egg A at 12, egg B at 1, egg K at 2."]
    expect transcript.split_text("You lift yourself").map(part => part.count("An oviraptor broods"))
      == [1, 1]
    expect transcript.ends_with("\nYou slip away into the night.\n")
  })
}

test "a rotation, a trade and a swap can each be typed as one letter" with scenarios {
  with_tool(() => {
    transcript = play_lines("thief --seed 7", "r 1 4 / t 7 8 / s 4")
    expect transcript == play_lines("thief --seed 7", "rotate 1 4 / trade 7 8 / swap 4")
    expect transcript.contains("\nClack! You leave a stone at 4, and steal egg A.\n")
  })
}

test "each of the thief's mistakes brings advice, and the same question again" with scenarios {
  typed = "rotate 1 5 / trade 1 3 / rotate 0 3 / 1 4 / 7 8 / swap / swap 4"
  with_tool(() => {
    expect play_lines("thief --seed 7", typed).contains("""
      Your first shuffle? (rotate A B, or trade A B)
      Name the two ends of an arc of three or four places, as in: rotate 3 6
      Your first shuffle? (rotate A B, or trade A B)
      Name two neighbors, as in: trade 12 1
      Your first shuffle? (rotate A B, or trade A B)
      The places are numbered from 1 to 12.
      Your first shuffle? (rotate A B, or trade A B)
      You rotate an arc: 1 goes to 4, and 2 3 4 slide to 1 2 3.
      Your second shuffle? (rotate A B, or trade A B)
      You trade 7 and 8.
      Leave a stone at one of 1 2 3 4 7 8? (swap N, or pass)
      Name one place, as in: swap 5
      Leave a stone at one of 1 2 3 4 7 8? (swap N, or pass)
      Clack! You leave a stone at 4, and steal egg A.
      """)
  })
}

test "each of the mother's mistakes brings advice, and she points in the order typed"
    with scenarios {
  typed = "look / {watchful_night} / point 3 6 / point 3 6 3 / point 8, 3, 6"
  with_tool(() => {
    transcript = play_lines("mother --seed 2", typed)
    expect transcript.contains("""
      Name one place, as in: look 5
      Where do you lift yourself? (look N)
      """)
    expect transcript.contains("""
      Name three places, as in: point 2 5 9
      The sun is rising. Where are the stones? (point A B C)
      Point at three different places.
      The sun is rising. Where are the stones? (point A B C)

      == Dawn ==
      You point at 8: a stone.
      You point at 3: a stone.
      You point at 6: a stone.
      """)
    expect transcript.ends_with("\nThe mother wins. Well played! (seed 2)\n")
  })
}

test "mistakes, refusals and help cost nothing" with scenarios {
  with_tool(() => {
    clean = play_lines("thief --seed 1", "3 6 / 8 9 / 4")
    clumsy = play_bytes("thief --seed 1", concat([
      "\nlook 1\n3 9\nhelp\n3 6\r\n",
      [u8(255), 0],
      "\n8 9\nswap 1\n4",
    ]))
    expect clumsy.contains("It isn't the time for that move.")
    expect clumsy.contains("You didn't shuffle 1 this hour")
    expect clean.contains("Clack!") and clumsy.cut_text("Clack!").1 == clean.cut_text("Clack!").1
  })
}

test "whatever is typed, the night can be played to its ending" (
  role: Role,
  limit: Limit,
  seed: Int,
  moves: List<List<Place>>,
  noise: List<u8>,
) with scenarios {
  typed = moves.map(places => narration.numbers(places.first_items(3))).join(" / ")

  // The x keeps each line of noise from being the command to quit.
  noisy = concat([noise.replace("\n", "x\n"), "x\n"])
  input = concat([as_input(typed), noisy, as_input(repeated(some_legal_move, 17))])
  with_tool(() => {
    lines =
      play_bytes("{role} --memory {limit} --seed={seed}", input).lines().map(line => copy line)
    expect lines.any(line => line.contains(" holds at most {limit.with_commas()} memor"))
    expect lines.last() is some(last) and last.ends_with("(seed {seed})")
    held = lines.count(line => line.starts_with("  HELD"))
    forgotten = lines.count(line => line.starts_with("  forgot"))
    expect 21 <= held + forgotten <= 24
    expect held == min(limit, held + forgotten)
  })
}

test "leaving before dawn shows no ending" with scenarios {
  with_tool(() => {
    for typed in ["", "quit / mother", "mother / 1 / quit / 2", "mother / 1"] {
      transcript = play_lines("--seed 1", typed)
      expect transcript.ends_with("\nYou slip away into the night.\n")
        and not transcript.contains("Dawn")
      expect transcript.count("You lift yourself") == typed.count("1")
    }
  })
}
