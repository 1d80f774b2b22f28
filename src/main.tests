// These tests run the real main on a simulated machine.
import server/scenarios { CommandResult, becomes_true, run_command, start_command }
import ./ring { Place }

fn with_tool(scene: fn()) { scenarios.run(main, autostart: false, scene) }

fn transcript(arguments: Str, input: [u8]) -> Text {
  ran = run_command(arguments, input)
  expect ran.exit_code == 0 and ran.stderr == ""
  ran.stdout
}

test "it asks for a role, and answers each line as it arrives" with scenarios {
  with_tool(() => {
    process = start_command("")
    expect becomes_true(1s, () => process.stdout() == "Will you be the mother or the thief?\n")
    process.type_text("egg\nthief\n")
    expect becomes_true(1s, () => process.stdout().contains("Your first shuffle?"))
    expect process.stdout().contains("The mother holds at most 7 memories.")
    process.type_text("quit\n")
    expect process.wait_for_exit(1s) == 0
    expect process.stdout().ends_with("You slip away into the night.\n")
  })
}

test "the thief's moves are told, with what they push out of her memory" with scenarios {
  with_tool(() => {
    expect transcript("thief --memory 2", "rotate 11 2\ntrade 5 6\nswap 2\n").contains("""
      You rotate an arc: 11 goes to 2, and 12 1 2 slide to 11 12 1.
      Your second shuffle? (rotate A B, or trade A B)
      You trade 5 and 6.
      Leave a stone at one of 1 2 5 6 11 12? (swap N, or pass)
      Clack! You leave a stone at 2, and steal egg K.
        (She forgets the rotation from 11 to 2, hour 1.)
      """)
  })
}

test "mistakes, refusals and help cost nothing" with scenarios {
  with_tool(() => {
    clean = transcript("thief --seed 1", "3 6\n8 9\n4\n")
    clumsy = transcript("thief --seed 1", concat([
      "\nlook 1\n3 9\nhelp\n3 6\r\n",
      [u8(255), 0],
      "\n8 9\nswap 1\n4",
    ]))
    expect clumsy.contains("It isn't the time for that move.")
    expect clumsy.contains("You didn't shuffle 1 this hour")
    expect clean.contains("Clack!") and clumsy.cut_text("Clack!").1 == clean.cut_text("Clack!").1
  })
}

test "a wrong option is refused" with scenarios {
  with_tool(() => {
    for arguments in ["father", "thief --memory 0", "thief --seed x"] {
      ran = run_command(arguments)
      expect ran.exit_code == 2 and ran.stdout == ""
    }
  })
}

// Whatever the phase, one of these lines is a legal move, so enough of them finish any night.
const some_legal_move = "1 2\n1\n1 2 3\npass\n"

test "whatever is typed, the night can be played to its ending" (
  role: Role,
  limit: Limit,
  seed: Int,
  moves: List<List<Place>>,
  noise: List<u8>,
) with scenarios {
  typed = moves.map(places => "{narration.numbers(places.first_items(3))}\n").join("")

  // The x keeps each line of noise from being the command to quit.
  input = concat([typed, noise.replace("\n", "x\n"), "x\n", some_legal_move.repeat(17)])
  with_tool(() => {
    lines =
      transcript("{role} --memory {limit} --seed={seed}", input).lines().map(line => copy line)
    expect lines.last() is some(last) and last.ends_with("(seed {seed})")
    held = lines.count(line => line.starts_with("  HELD"))
    forgotten = lines.count(line => line.starts_with("  forgot"))
    expect 21 <= held + forgotten <= 24
    expect held == min(limit, held + forgotten)
  })
}

test "until dawn, the mother is told of swaps only by their clacks" (seed: u16) with scenarios {
  with_tool(() => {
    night = transcript("mother --seed {seed}", "1\n".repeat(7))
    expect night.contains("Where are the stones?")
    expect night.lines().filter(line => line.starts_with("Clack!"))
      == ["Clack! A stone has been slipped into one of the places just shuffled."; 3]
    expect not night.contains("forgets") and not night.contains("seed")
  })
}

test "a stone from an earlier hour doesn't make her sure of a stolen egg" with scenarios {
  moves = "11 8,6 8,11,8 7,4 1,9 6,1 11,8,6 9,10 12,5 8,12 3,pass,4 1,10 9,3,5 4,2 12,"
  with_tool(() => {
    night = transcript("thief --memory 24 --seed 12", moves.replace(",", "\n"))
    expect night.contains("The mother held 24 memories of 24 at dawn:")
    expect night.contains(" 0 wrong, ")
  })
}
