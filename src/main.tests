// These tests run the real main on a simulated machine.
import server/scenarios { CommandResult, becomes_true, run_command, start_command }
import ./careful_player
import ./careful_reader
import ./ring { Place, Shuffle }

fn with_tool(scene: fn()) { scenarios.run(main, autostart: false, scene) }

fn transcript(arguments: Str, input: [u8]) -> Text {
  ran = run_command(arguments, input)
  expect ran.exit_code == 0 and ran.stderr == ""
  ran.stdout
}

test "it asks for a role, and answers each line as it arrives" with scenarios {
  with_tool(() => {
    process = start_command("")
    expect becomes_true(1s, () => process.stdout() == "Will you be the mother or the thief?\n")
    process.type_text("egg\nthief\n")
    expect becomes_true(1s, () => process.stdout().contains("Your first shuffle?"))
    expect process.stdout().contains("The mother holds at most 7 memories.")
    process.type_text("quit\n")
    expect process.wait_for_exit(1s) == 0
    expect process.stdout().ends_with("You slip away into the night.\n")
  })
}

test "the thief's moves are told, with what they push out of her memory" with scenarios {
  with_tool(() => {
    expect transcript("thief --memory 2", "rotate 11 2\ntrade 5 6\nswap 2\n").contains("""
      You rotate an arc: 11 goes to 2, and 12 1 2 slide to 11 12 1.
      Your second shuffle? (rotate A B, or trade A B)
      You trade 5 and 6.
      Leave a stone at one of 1 2 5 6 11 12? (swap N, or pass)
      Clack! You leave a stone at 2, and steal egg K.
        (She forgets the rotation from 11 to 2, hour 1.)
      """)
  })
}

test "mistakes, refusals and help cost nothing" with scenarios {
  with_tool(() => {
    clean = transcript("thief --seed 1", "3 6\n8 9\n4\n")
    clumsy = transcript("thief --seed 1", concat([
      "\nlook 1\n3 9\nhelp\n3 6\r\n",
      [u8(255), 0],
      "\n8 9\nswap 1\n4",
    ]))
    expect clumsy.contains("It isn't the time for that move.")
    expect clumsy.contains("You didn't shuffle 1 this hour")
    expect clean.contains("Clack!") and clumsy.cut_text("Clack!").1 == clean.cut_text("Clack!").1
  })
}

test "a wrong option is refused" with scenarios {
  with_tool(() => {
    for arguments in ["father", "thief --memory 0", "thief --seed x"] {
      ran = run_command(arguments)
      expect ran.exit_code == 2 and ran.stdout == ""
    }
  })
}

// Whatever the phase, one of these lines is a legal move, so enough of them finish any night.
const some_legal_move = "1 2\n1\n1 2 3\npass\n"

test "whatever is typed, the night can be played to its ending" (
  role: Role,
  limit: Limit,
  seed: Int,
  moves: List<List<Place>>,
  noise: List<u8>,
) with scenarios {
  typed = moves.map(places => "{narration.numbers(places.first_items(3))}\n").join("")

  // The x keeps each line of noise from being the command to quit.
  input = concat([typed, noise.replace("\n", "x\n"), "x\n", some_legal_move.repeat(17)])
  with_tool(() => {
    lines =
      transcript("{role} --memory {limit} --seed={seed}", input).lines().map(line => copy line)
    expect lines.any(line => line.contains(" holds at most {limit.with_commas()} memor"))
    expect lines.last() is some(last) and last.ends_with("(seed {seed})")
    held = lines.count(line => line.starts_with("  HELD"))
    forgotten = lines.count(line => line.starts_with("  forgot"))
    expect 21 <= held + forgotten <= 24
    expect held == min(limit, held + forgotten)
  })
}

test "until dawn, the mother is told of swaps only by their clacks" (seed: u16) with scenarios {
  with_tool(() => {
    night = transcript("mother --seed {seed}", "1\n".repeat(7))
    expect night.contains("Where are the stones?")
    expect night.lines().filter(line => line.starts_with("Clack!"))
      == ["Clack! A stone has been slipped into one of the places just shuffled."; 3]
    expect not night.contains("forgets") and not night.contains("seed")
  })
}

test "a stone from an earlier hour doesn't make her sure of a stolen egg" with scenarios {
  moves = "11 8,6 8,11,8 7,4 1,9 6,1 11,8,6 9,10 12,5 8,12 3,pass,4 1,10 9,3,5 4,2 12,"
  with_tool(() => {
    night = transcript("thief --memory 24 --seed 12", moves.replace(",", "\n"))
    expect night.contains("The mother held 24 memories of 24 at dawn:")
    expect night.contains(" 0 wrong, ")
  })
}

test "a mother who keeps track is always right, and is told nothing else" (
  looks: [Place; 7],
  pointed: Place,
  limit: Limit,
  seed: Int,
) with scenarios {
  typed = looks.map(place => "look {place}\n").join("")
    + "point {narration.numbers(game.uncovered(pointed))}\n"
  with_tool(() => {
    night = transcript("mother --memory {limit} --seed={seed}", typed)
    careful_player.expect_true_story(night, is_mother: true)
    careful_reader.expect_true_comparison(night, is_mother: true)
  })
}

data ThiefsHour { first: Shuffle, second: Shuffle, wants_swap: Bool }

// A swap or a pass that comes out of turn is refused, and the night goes on.
fn ThiefsHour.typed(self) -> Text {
  last = if @wants_swap { "swap {@first.to}" } else { "pass" }
  "rotate {@first.from} {@first.to}\nrotate {@second.from} {@second.to}\n{last}\n"
}

test "a thief who keeps track is always right" (hours: [ThiefsHour; 7], limit: Limit, seed: Int)
    with scenarios {
  typed = hours.map(hour => hour.typed()).join("")
  with_tool(() => {
    night = transcript("thief --memory {limit} --seed={seed}", typed)
    careful_player.expect_true_story(night, is_mother: false)
    careful_reader.expect_true_comparison(night, is_mother: false)
    careful_reader.expect_true_forgetting(night)
  })
}

test "a thief may steal nothing, or steal back its own stone" with scenarios {
  with_tool(() => {
    idle = transcript("thief --seed 1", "1 2\n2 1\npass\n".repeat(7))
    careful_player.expect_true_story(idle, is_mother: false)
    expect idle.contains("Eggs stolen: none. Stones missed: none.\nThe mother wins.")

    muddled = transcript("thief --seed 1", "1 2\n2 1\nswap 1\n".repeat(7))
    careful_player.expect_true_story(muddled, is_mother: false)
    expect muddled.count("stolen back") == 2 and muddled.contains("Eggs stolen: A. ")
  })
}

test "leaving before dawn shows no ending" with scenarios {
  with_tool(() => {
    for typed in ["", "quit\nmother\n", "mother\n1\nquit\n2\n", "mother\n1\n"] {
      night = transcript("--seed 1", typed)
      expect night.ends_with("\nYou slip away into the night.\n") and not night.contains("Dawn")
      expect night.count("You lift yourself") == typed.count("1\n")
    }
  })
}

// This was printed before there were matches.
const golden_duel: [u8] = embed "golden/duel.txt"

test "a single duel prints just what it always has, and has no score" with scenarios {
  with_tool(() => {
    night = transcript("mother --seed 2", "1\n2\n2\n6\nscore\n3\n12\n11\npoint 1 2 3\n")
    expect night == golden_duel.utf8_lossy()
  })
}
