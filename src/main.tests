// These tests run the real main on a simulated machine.
import server/scenarios { CommandResult, becomes_true, run_command, start_command }
import ./careful_asker
import ./careful_player
import ./careful_reader
import ./careful_scorer
import ./drawing
import ./ring { Place, Shuffle }

fn with_tool(scene: fn()) { scenarios.run(main, autostart: false, scene) }

fn transcript(arguments: Str, input: [u8]) -> Text {
  ran = run_command(arguments, input)
  expect ran.exit_code == 0 and ran.stderr == ""
  ran.stdout
}

test "it asks for a role, and answers each line as it arrives" with scenarios {
  with_tool(() => {
    process = start_command("")
    expect becomes_true(1s, () => process.stdout() == "Will you be the mother or the thief?\n")
    process.type_text("egg\nthief\n")
    expect becomes_true(1s, () => process.stdout().contains("Your first shuffle?"))
    expect process.stdout().contains("The mother holds at most 7 memories.")
    process.type_text("quit\n")
    expect process.wait_for_exit(1s) == 0
    expect process.stdout().ends_with("You slip away into the night.\n")
  })
}

test "the thief's moves are told, with what they push out of her memory" with scenarios {
  with_tool(() => {
    expect transcript("thief --memory 2", "rotate 11 2\ntrade 5 6\nswap 2\n").contains("""
      You rotate an arc: 11 goes to 2, and 12 1 2 slide to 11 12 1.
      Your second shuffle? (rotate A B, or trade A B)
      You trade 5 and 6.
      Leave a stone at one of 1 2 5 6 11 12? (swap N, or pass)
      Clack! You leave a stone at 2, and steal egg K.
        (She forgets the rotation from 11 to 2, hour 1.)
      """)
  })
}

test "mistakes, refusals and help cost nothing" with scenarios {
  with_tool(() => {
    clean = transcript("thief --seed 1", "3 6\n8 9\n4\n")
    clumsy = transcript("thief --seed 1", concat([
      "\nlook 1\n3 9\nhelp\n3 6\r\n",
      [u8(255), 0],
      "\n8 9\nswap 1\n4",
    ]))
    expect clumsy.contains("It isn't the time for that move.")
    expect clumsy.contains("You didn't shuffle 1 this hour")
    expect clean.contains("Clack!") and clumsy.cut_text("Clack!").1 == clean.cut_text("Clack!").1
  })
}

test "a wrong option is refused" with scenarios {
  with_tool(() => {
    for arguments in ["father", "thief --memory 0", "thief --seed x"] {
      ran = run_command(arguments)
      expect ran.exit_code == 2 and ran.stdout == ""
    }
  })
}

// Whatever the phase, one of these lines is a legal move, so enough of them finish any night.
const some_legal_move = "1 2\n1\n1 2 3\npass\n"

test "whatever is typed, the night can be played to its ending" (
  role: Role,
  limit: Limit,
  seed: Int,
  moves: List<List<Place>>,
  noise: List<u8>,
) with scenarios {
  typed = moves.map(places => "{narration.numbers(places.first_items(3))}\n").join("")

  // The x keeps each line of noise from being the command to quit.
  input = concat([typed, noise.replace("\n", "x\n"), "x\n", some_legal_move.repeat(17)])
  with_tool(() => {
    lines =
      transcript("{role} --memory {limit} --seed={seed}", input).lines().map(line => copy line)
    expect lines.any(line => line.contains(" holds at most {limit.with_commas()} memor"))
    expect lines.last() is some(last) and last.ends_with("(seed {seed})")
    held = lines.count(line => line.starts_with("  HELD"))
    forgotten = lines.count(line => line.starts_with("  forgot"))
    expect 21 <= held + forgotten <= 24
    expect held == min(limit, held + forgotten)
  })
}

test "until dawn, the mother is told of swaps only by their clacks" (drawn: u16) with scenarios {
  // With just these two seeds, the thief shuffles only its own stones in hour 6, and passes.
  seed = each(drawn, 32956, 43615)
  swap_count = if seed is 32956 | 43615 { 2 } else { 3 }
  with_tool(() => {
    night = transcript("mother --seed {seed}", "1\n".repeat(7))
    expect night.contains("Where are the stones?")
    expect night.lines().filter(line => line.starts_with("Clack!")) == List.filled(
      swap_count,
      "Clack! A stone has been slipped into one of the places just shuffled.",
    )
    expect not night.contains("forgets") and not night.contains("seed")
  })
}

test "a stone from an earlier hour doesn't make her sure of a stolen egg" with scenarios {
  moves = "11 8,6 8,11,8 7,4 1,9 6,1 11,8,6 9,10 12,5 8,12 3,pass,4 1,10 9,3,5 4,2 12,"
  with_tool(() => {
    night = transcript("thief --memory 24 --seed 12", moves.replace(",", "\n"))
    expect night.contains("The mother held 24 memories of 24 at dawn:")
    expect night.contains(" 0 wrong, ")
  })
}

test "a mother who keeps track is always right, and is told nothing else" (
  looks: [Place; 7],
  pointed: Place,
  limit: Limit,
  seed: Int,
) with scenarios {
  typed = looks.map(place => "look {place}\n").join("")
    + "point {narration.numbers(game.uncovered(pointed))}\n"
  with_tool(() => {
    night = transcript("mother --memory {limit} --seed={seed}", typed)
    careful_player.expect_true_story(night, is_mother: true)
    careful_reader.expect_true_comparison(night, is_mother: true)
  })
}

data ThiefsHour { first: Shuffle, second: Shuffle, wants_swap: Bool }

// A swap or a pass that comes out of turn is refused, and the night goes on.
fn ThiefsHour.typed(self) -> Text {
  last = if @wants_swap { "swap {@first.to}" } else { "pass" }
  "rotate {@first.from} {@first.to}\nrotate {@second.from} {@second.to}\n{last}\n"
}

test "a thief who keeps track is always right" (hours: [ThiefsHour; 7], limit: Limit, seed: Int)
    with scenarios {
  typed = hours.map(hour => hour.typed()).join("")
  with_tool(() => {
    night = transcript("thief --memory {limit} --seed={seed}", typed)
    careful_player.expect_true_story(night, is_mother: false)
    careful_reader.expect_true_comparison(night, is_mother: false)
    careful_reader.expect_true_forgetting(night)
  })
}

test "a thief may steal nothing, or steal back its own stone" with scenarios {
  with_tool(() => {
    idle = transcript("thief --seed 1", "1 2\n2 1\npass\n".repeat(7))
    careful_player.expect_true_story(idle, is_mother: false)
    expect idle.contains("Eggs stolen: none. Stones missed: none.\nThe mother wins.")

    muddled = transcript("thief --seed 1", "1 2\n2 1\nswap 1\n".repeat(7))
    careful_player.expect_true_story(muddled, is_mother: false)
    expect muddled.count("stolen back") == 2 and muddled.contains("Eggs stolen: A. ")
  })
}

test "leaving before dawn shows no ending" with scenarios {
  with_tool(() => {
    for typed in ["", "quit\nmother\n", "mother\n1\nquit\n2\n", "mother\n1\n"] {
      night = transcript("--seed 1", typed)
      expect night.ends_with("\nYou slip away into the night.\n") and not night.contains("Dawn")
      expect night.count("You lift yourself") == typed.count("1\n")
    }
  })
}

// This was printed before there were matches, apart from the instructions' line about mind.
const golden_duel: [u8] = embed "golden/duel.txt"

test "a single duel prints just what it always has, and has no score" with scenarios {
  with_tool(() => {
    night = transcript("mother --seed 2", "1\n2\n2\n6\nscore\n3\n12\n11\npoint 1 2 3\n")
    expect night == golden_duel.utf8_lossy()
  })
}

test "a match has from one to four rounds" with scenarios {
  with_tool(() => {
    for rounds in ["0", "5", "two"] {
      ran = run_command("--rounds {rounds}")
      expect ran.exit_code == 2 and ran.stdout == ""
    }
  })
}

// With seed 2, these looks end with stones at 3, 6 and 8.
const watchful_night = "1\n2\n2\n6\n3\n12\n11\n"
const idle_night = "1 2\n2 1\npass\n".repeat(6) + "1 2\n2 1\n"

// Its third swap is of a stone for a stone.
const greedy_night = "1 4\n7 10\nswap 2\n1 4\n7 10\n".repeat(3) + "1 4\n7 10\n"

fn expect_dusk(story: Str, night: Str, role: Role, limit: Str, eggs: Str) {
  letters = eggs.words().list()
  face = drawing.clock_face(place => "({letters[place - 1]})").join("\n")
  (_, some(rest)) = story.cut_text("\n== Night {night} ==\n") else panic("no such night")
  expect rest.lines()[0] == "You are the {role}. The {role.opponent()} holds at most {limit}."
  expect rest.lines()[3..12].join("\n") == face
}

test "missed eggs are lost, and the nest is kept for the next round" with scenarios {
  with_tool(() => {
    round = "{watchful_night}point 1 2 3\nnext\n{idle_night}"
    story = transcript("mother --seed 2 --rounds 2", "{round}\n{watchful_night}point 1 2 3\n")
    expect story.contains("""
      Eggs stolen: K E D. Stones missed: at 6 8.
      Egg D, taken from 3 in hour 6, comes back at 3.
      Egg E, taken from 2 in hour 4, is lost. Egg M is laid at 6.
      Egg K, taken from 3 in hour 2, is lost. Egg N is laid at 8.
      Score: you 0, computer 2.
      Ready for night 2? (next)
      """)
    expect_dusk(story, "1 of 4", :mother, "7 memories", "A B C D E F G H I J K L")
    expect_dusk(story, "2 of 4", :thief, "7 memories", "A B C D E F G H I J K L")
    expect story.contains("Stones missed: none.\nScore: you 0, computer 2.\nReady for night 3?")
    expect_dusk(story, "3 of 4", :mother, "5 memories", "A B D I F M C N L G H J")
    expect story.lines().filter(line => line.contains(" is laid at "))[2].contains("Egg O is laid")

    expect transcript("mother --seed 2 --rounds 1", round).ends_with(
      "none.\nScore: you 0, computer 2.\nThe computer wins the match, 2 to 0. (seed 2)\n"
    )
  })
}

test "found eggs come back where their stones lay" with scenarios {
  with_tool(() => {
    round = "{watchful_night}point 3 6 8\nnext\n{idle_night}"
    story = transcript("mother --seed 2 --rounds 2", "{round}next\n")
    expect story.contains("""
      Egg D, taken from 3 in hour 6, comes back at 3.
      Egg E, taken from 2 in hour 4, comes back at 6.
      Egg K, taken from 3 in hour 2, comes back at 8.
      """)
    expect_dusk(story, "3 of 4", :mother, "7 memories", "A B D I F E C K L G H J")
    expect transcript("mother --seed 2 --rounds 1", round)
      .ends_with("\nThe match is drawn, 0 to 0. (seed 2)\n")
  })
}

test "a stone that's swapped for a stone is settled as the first swap" with scenarios {
  with_tool(() => {
    story = transcript("thief --seed 7 --rounds 1", greedy_night)
    expect story.count("stolen back") == 1
    expect story.contains("""
      Stones missed: none.
      Egg A, taken from 2 in hour 3, comes back at 2.
      Egg C, taken from 2 in hour 1, comes back at 4.
      Score: you 0, computer 0.
      """)
  })
}

test "the computer's limit follows how the round went" with scenarios {
  with_tool(() => {
    arguments = "thief --seed 7 --memory 1 --rounds 2"
    until_dawn = "{greedy_night}next\n{watchful_night}"
    rehearsal = transcript(arguments, "{until_dawn}point 1 2 3\n")
    expect rehearsal.contains("""
      Egg A, taken from 2 in hour 3, is lost. Egg M is laid at 2.
      Egg C, taken from 2 in hour 1, is lost. Egg N is laid at 4.
      Score: you 2, computer 0.
      """)

    settled = rehearsal.lines().filter(line => line.starts_with("Egg "))
    stones = settled[2..].map(line => careful_player.numbers_in(line)[2])
    expect stones.size == 3
    places = stones + careful_player.reading_order.filter(place => not stones.has(place))
    for missed in 0..=3 {
      pointed = places[missed..missed + 3].map(place => "{place}").join(" ")
      story = transcript(arguments, "{until_dawn}point {pointed}\nnext\n")
      expect story.contains("Score: you 2, computer {missed}.\nReady for night 3?")
      expect story.count("Egg M is laid") == if missed == 0 { 1 } else { 2 }
      limit = if missed < 2 { "3 memories" } else { "1 memory" }
      expect_dusk(story, "3 of 4", :thief, limit, "D M B N E F J G H I K L")
    }
  })
}

test "the score costs nothing, and is told on leaving" with scenarios {
  with_tool(() => {
    arguments = "mother --seed 2 --rounds 2"
    plain = transcript(arguments, "{watchful_night}point 1 2 3\n")
    curious =
      transcript(arguments, "1\n2\n2\n6\nscore\n3\n12\n11\npoint 1 2 3\ndance\nquit\nnext\n")
    asked = "Score: you 0, computer 0.\nWhere do you lift yourself? (look N)\n"
    ready = "Ready for night 2? (next)\n"
    expect curious.count(asked) == 1
    expect curious.ends_with(
      "{ready}{ready}Score: you 0, computer 2.\nYou slip away into the night.\n"
    )
    expect curious.replace(asked, "").replace(ready + ready, ready) == plain
  })
}

test "an egg that was stolen tonight isn't in the score" with scenarios {
  with_tool(() => {
    typed = "{watchful_night}point 1 2 3\nscore\nnext\n1 2\n1 2\nswap 1\nscore\n"
    for leaving in ["", "quit\n"] {
      story = transcript("mother --seed 2 --rounds 1", typed + leaving)
      expect story.lines().filter(line => line.starts_with("Score"))
        == ["Score: you 0, computer 2."; 4]
      expect story.ends_with("computer 2.\nYou slip away into the night.\n")
    }
  })
}

test "a match has no score until a role is chosen" with scenarios {
  with_tool(() => {
    expect transcript("--rounds 1", "score\nquit\n")
      == "Will you be the mother or the thief?\n".repeat(2) + "You slip away into the night.\n"
  })
}

test "a match's instructions are printed at the start and by help" with scenarios {
  with_tool(() => {
    story = transcript("mother --seed 2 --rounds 1", "{watchful_night}point 1 2 3\nhelp\n\nhelp\n")
    for part in story.split_text("== Night ") {
      expect part.count("An oviraptor broods") == 1 and part.count("This is a match.") == 1
    }

    expect story.count("Ready for night 2?") == 2
    expect story.count("You are the mother.") == 1 and story.count("You are the thief.") == 2
  })
}

data Round { looks: [Place; 7], pointed: Place, hours: [ThiefsHour; 7] }

fn Round.typed(self, first_role: Role) -> Text {
  as_mother = @looks.map(place => "look {place}\n").join("")
    + "point {narration.numbers(game.uncovered(@pointed))}\nnext\n"

  // The night is over before the last hour's swap or pass would be read.
  thefts = @hours.map(hour => hour.typed()).join("")
  as_thief = "{thefts.trim_end().cut_last('\n').0}\nnext\n"
  if first_role is :mother { as_mother + as_thief } else { as_thief + as_mother }
}

test "a player who keeps track of a whole match is always right" (
  role: Role,
  limit: Limit,
  seed: Int,
  rounds: Rounds,
  moves: [Round; 4],
) with scenarios {
  typed = moves[..rounds].map(round => round.typed(role)).join("")
  with_tool(() => {
    story = transcript("{role} --memory {limit} --seed={seed} --rounds {rounds}", typed)
    careful_scorer.expect_true_match(story, role is :mother, limit, seed, rounds)
  })
}

const first_question = "Your first shuffle? (rotate A B, or trade A B)"

// Leaves off the farewell, and the score that comes with it in a match.
fn until_leaving(story: Str) -> Text {
  played = story.strip_suffix("\nYou slip away into the night.\n") else panic("no farewell")
  (earlier, some(last)) = played.cut_last('\n') else return played
  if last.starts_with("Score: ") { earlier } else { played }
}

// Returns what's printed in answer to the line, once all the rest has been typed.
fn answer_to(line: Str, arguments: Str, typed: Str) -> Text {
  earlier = until_leaving(transcript(arguments, typed))
  later = until_leaving(transcript(arguments, "{typed}{line}\n"))
  later.strip_prefix("{earlier}\n") else panic("the runs began differently")
}

test "mind lists the mother's memories as she gains them" with scenarios {
  with_tool(() => {
    expect answer_to("mind", "thief --seed 7", "")
      == "The mother holds no memories.\n{first_question}"
    expect answer_to("MIND", "thief --seed 7", "mind\nrotate 1 4\n") == """
      The mother holds 1 memory, of at most 7:
        hour 1: the rotation from 1 to 4
      Your second shuffle? (rotate A B, or trade A B)
      """
    typed = "mind\nrotate 1 4\nMIND\nrotate 7 10\nswap 2\n"
    expect answer_to("mind", "thief --seed 7", typed) == """
      The mother holds 4 memories, of at most 7:
        hour 1: the rotation from 1 to 4
        hour 1: the rotation from 7 to 10
        hour 1: the clack of a stone
        hour 1: the sight of egg H at 7, egg I at 8, egg J at 9
      {first_question}
      """
  })
}

test "mind shows the sight of a stone outlasting later shuffles" with scenarios {
  shuffles = "rotate 1 4\nrotate 7 10\n"
  typed = "{shuffles}swap 2\n{shuffles}{shuffles}swap 2\n"
  with_tool(() => {
    expect answer_to("mind", "thief --seed 7 --memory 3", typed) == """
      The mother holds 3 memories, of at most 3:
        hour 2: the sight of egg L at 12, a stone at 1, egg D at 2
        hour 3: the clack of a stone
        hour 3: the sight of egg G at 8, egg H at 9, egg I at 10
      {first_question}
      """
  })
}

test "mind lists the thief's memories, from the first question to the last" with scenarios {
  with_tool(() => {
    expect answer_to("mind 3", "mother --seed 2", "") == """
      That isn't a move. Type help for the rules, or quit to leave.
      Where do you lift yourself? (look N)
      """
    expect answer_to("mind", "mother --seed 2", "mind 3\n") == """
      The thief holds 2 memories, of at most 7:
        hour 1: the rotation from 9 to 6
        hour 1: the rotation from 11 to 2
      Where do you lift yourself? (look N)
      """
    expect answer_to("mind", "mother --seed 2 --memory 1", watchful_night) == """
      The thief holds 1 memory, of at most 1:
        hour 7: the sight of a stone at 10, a stone at 11, egg J at 12
      The sun is rising. Where are the stones? (point A B C)
      """
  })
}

test "mind shows the mother only a clack for each swap that the thief remembers" with scenarios {
  with_tool(() => {
    answer = answer_to("mind", "mother --seed 2 --memory 1000", watchful_night)
    expect answer.starts_with("The thief holds 24 memories, of at most 1,000:\n")
    expect answer.count("\n  hour ") == 24 and not answer.contains("swap")
    expect answer.lines().filter(line => line.contains("clack")).join("\n")
      == [2, 4, 6].map(hour => "  hour {hour}: the clack of a stone").join("\n")
  })
}

test "mind has nothing to say outside a night, or of an earlier one" with scenarios {
  with_tool(() => {
    expect answer_to("mind", "--rounds 1", "") == "Will you be the mother or the thief?"

    arguments = "mother --seed 2 --rounds 1"
    night = "{watchful_night}point 1 2 3\n"
    expect answer_to("mind", arguments, night) == "Ready for night 2? (next)"
    expect answer_to("mind", arguments, "{night}mind\nnext\n")
      == "The mother holds no memories.\n{first_question}"
    expect answer_to("mind", arguments, "{night}mind\nnext\nmind\ntrade 12 1\n") == """
      The mother holds 1 memory, of at most 7:
        hour 1: the trade of 12 and 1
      Your second shuffle? (rotate A B, or trade A B)
      """
  })
}

test "mind gives tonight's limit" with scenarios {
  round = "{watchful_night}point 1 2 3\nnext\n{idle_night}next\n"
  with_tool(() => {
    expect answer_to("mind", "mother --seed 2 --rounds 2", round)
      .starts_with("The thief holds 3 memories, of at most 5:\n")
  })
}

test "the instructions mention mind wherever they're printed" with scenarios {
  mention = "help or quit.\nType mind to see what the computer remembers just now.\n\n"
  with_tool(() => {
    expect transcript("thief", "help\n").count(mention) == 2

    typed = "help\n{watchful_night}point 1 2 3\nhelp\n"
    expect transcript("mother --rounds 1", typed).count(mention) == 3
  })
}

// Plays twice, the second time with mind typed twice before every line.
fn expect_true_and_free_answers(arguments: Str, typed: Str) {
  curious = typed.lines().map(line => "mind\nmind\n{line}\n").join("")
  plain = transcript(arguments, typed)
  expect not plain.contains("You slip away")
  expect transcript(arguments, curious) == careful_asker.with_answers(plain, 2)
}

test "asking before every move of a duel changes nothing else" with scenarios {
  limit = each(1..=25)
  with_tool(() => {
    expect_true_and_free_answers("thief --seed 7 --memory {limit}", greedy_night)
    expect_true_and_free_answers(
      "mother --seed 2 --memory {limit}",
      "{watchful_night}point 1 2 3\n",
    )
  })
}

test "throughout a match, mind says just what a careful player could work out, and costs nothing" (
  role: Role,
  limit: Limit,
  seed: Int,
  rounds: Rounds,
  moves: [Round; 4],
) with scenarios {
  typed = moves[..rounds].map(round => round.typed(role)).join("")
  with_tool(() => {
    expect_true_and_free_answers("{role} --memory {limit} --seed={seed} --rounds {rounds}", typed)
  })
}

// A slash separates the typed lines.
fn transcript_of_moves(arguments: Str, moves: Str) -> Text {
  transcript(arguments, "{moves.replace(" / ", "\n")}\n")
}

fn places_pointed_at(story: Str) -> List<Int> {
  story.lines()
    .filter(line => line.starts_with("She points at "))
    .map(line => careful_player.numbers_in(line)[0])
}

test "a mother who has forgotten nothing points at the only place left for a clack" with scenarios {
  moves = "8 5 / 5 2 / pass / 8 11 / 7 10 / 7 / 11 2 / 5 8 / 11 8 / 12 3 / 8 / 11 2 / 6 9 / "
    + "5 8 / 1 4 / 4 / 10 7 / 7 4"
  with_tool(() => {
    pointed = places_pointed_at(transcript_of_moves("thief --seed 3 --memory 24", moves))
    expect pointed[0] == 10
    expect pointed.sorted() is [5 | 6, 7, 10]
  })
}

test "a mother who has forgotten nothing points at suspects that can be stones together"
    with scenarios {
  moves = "7 10 / 11 2 / pass / 9 6 / 1 10 / 11 / 7 10 / 11 8 / 3 12 / 7 4 / 7 / 2 5 / 5 8 / "
    + "2 11 / 8 11 / 9 / 9 12 / 4 1"
  with_tool(() => {
    pointed = places_pointed_at(transcript_of_moves("thief --seed 447 --memory 24", moves))
    expect pointed.sorted() is [3, 6, 7] | [6, 7, 12]
  })
}

test "a mother who has forgotten nothing allows for a stone swapped for a stone" with scenarios {
  moves = "6 9 / 1 10 / pass / 2 11 / 5 2 / 11 / 8 11 / 7 10 / 1 10 / 2 5 / 4 / 7 4 / 1 4 / "
    + "8 11 / 1 4 / 8 / 1 4 / 9 6"
  with_tool(() => {
    night = transcript_of_moves("thief --seed 3859 --memory 24", moves)
    expect places_pointed_at(night).sorted() is [5, 9, 10 | 11]
    expect night.contains("Eggs stolen: B D. Stones missed: none.\nThe mother wins.")
  })
}

test "a mother who has forgotten a shuffle may imagine four stones, and lose" with scenarios {
  hours = ["pass / ", "12 / ", "", "3 / ", "", "8 / "].map(swap => "12 3 / 6 8 / {swap}")
  with_tool(() => {
    night = transcript_of_moves("thief --seed 7", "{hours.join("")}12 3 / 6 8")
    expect places_pointed_at(night) == [3, 7, 1]
    expect night.contains("Stones missed: at 12.\nThe thief wins.")
  })
}

test "the thief passes when it has shuffled only its own stones" with scenarios {
  with_tool(() => {
    night =
      transcript_of_moves("mother --seed 18880 --memory 24", "2 / 11 / 9 / 7 / 9 / 1 / 8 / 8 1 11")
    expect night.contains("""
      The thief trades 10 and 11.
      The thief trades 10 and 11.
      Where do you lift yourself? (look N)
      """)
    expect night.contains("The thief held 23 memories of 23 at dawn:")
    swaps = night.lines().filter(line => line.contains("the swap of"))
    expect swaps.map(line => careful_player.numbers_in(line)[0]) == [2, 4]
    expect night.contains("Eggs stolen: C K. ")
  })
}

test "the thief passes over stones that it remembers, though it has forgotten other things"
    with scenarios {
  with_tool(() => {
    night = transcript_of_moves("mother --seed 11037", "8 / 12 / 3 / 12 / 7 / look 5")
    expect night.contains("""
      The thief trades 6 and 5.
      The thief trades 5 and 6.
      Where do you lift yourself? (look N)
      """)
    expect night.contains("You lift yourself, and see egg D at 4, a stone at 5, a stone at 6.")
  })
}

test "a match's instructions say in one short line how the computer's memory changes"
    with scenarios {
  line = "The computer's memory grows if you win a round, and shrinks if you lose one."
  with_tool(() => {
    expect transcript_of_moves("mother --seed 1 --rounds 1", "help / quit").count("\n{line}\n") == 2
  })
}

test "--help gives the least memory and the default in one short line" with scenarios {
  with_tool(() => {
    expect transcript("--help", "").contains(
      "\n  --memory N  the most memories the computer holds (at least 1) (7 by default)\n"
    )
  })
}

fn too_wide(text: Str) -> List<Text> {
  text.lines().filter(line => line.char_count() > 80).map(line => copy line)
}

test "every line of --help fits in 80 columns" with scenarios {
  with_tool(() => { expect too_wide(transcript("--help", "")) == [] })
}

test "every line of the instructions fits in 80 columns" with scenarios {
  role = each(Role.all)
  limit = each(1, 7, Int.max_value())
  rounds = each("", " --rounds 1")
  with_tool(() => {
    story = transcript("{role} --seed 1 --memory {limit}{rounds}", "help\nquit\n")
    expect story.count("An oviraptor broods") == 2
    expect too_wide(story) == []
  })
}
