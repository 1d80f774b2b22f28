// What `mind` prints, and that asking it costs nothing.
import server/scenarios
import ../game { Role }
import ../main { play_lines, with_tool }
import ../memory { Limit }
import ../series { Rounds }
import ./careful_asker
import ./sample_nights { Round, greedy_night, idle_night, typed_match, watchful_night }

const first_question = "Your first shuffle? (rotate A B, or trade A B)"

// Leaves off the farewell, and the score that comes with it in a match.
fn until_leaving(transcript: Str) -> Text {
  played = transcript.strip_suffix("\nYou slip away into the night.\n") else panic("no farewell")
  (earlier, some(last)) = played.cut_last('\n') else return played
  if last.starts_with("Score: ") { earlier } else { played }
}

// Returns what's printed in answer to the last of the typed lines.
fn last_answer(arguments: Str, typed: Str) -> Text {
  lines = typed.split('/').list()
  earlier = until_leaving(play_lines(arguments, lines[..lines.size - 1].join("/")))
  later = until_leaving(play_lines(arguments, typed))
  later.strip_prefix("{earlier}\n") else panic("the runs began differently")
}

// Plays twice, the second time with mind typed twice before every line.
fn expect_true_and_free_answers(arguments: Str, typed: Str) {
  curious = typed.split('/').map(line => "mind / mind / {line}").join(" / ")
  plain = play_lines(arguments, typed)
  expect not plain.contains("You slip away")
  expect play_lines(arguments, curious) == careful_asker.with_answers(plain, 2)
}

test "mind lists the mother's memories as she gains them" with scenarios {
  with_tool(() => {
    expect last_answer("thief --seed 7", "mind")
      == "The mother holds no memories.\n{first_question}"
    expect last_answer("thief --seed 7", "mind / rotate 1 4 / MIND") == """
      The mother holds 1 memory, of at most 7:
        hour 1: the rotation from 1 to 4
      Your second shuffle? (rotate A B, or trade A B)
      """
    typed = "mind / rotate 1 4 / MIND / rotate 7 10 / swap 2"
    expect last_answer("thief --seed 7", "{typed} / mind") == """
      The mother holds 4 memories, of at most 7:
        hour 1: the rotation from 1 to 4
        hour 1: the rotation from 7 to 10
        hour 1: the clack of a stone
        hour 1: the sight of egg H at 7, egg I at 8, egg J at 9
      {first_question}
      """
  })
}

test "mind shows the sight of a stone outlasting later shuffles" with scenarios {
  shuffles = "rotate 1 4 / rotate 7 10"
  typed = "{shuffles} / swap 2 / {shuffles} / {shuffles} / swap 2"
  with_tool(() => {
    expect last_answer("thief --seed 7 --memory 3", "{typed} / mind") == """
      The mother holds 3 memories, of at most 3:
        hour 2: the sight of egg L at 12, a stone at 1, egg D at 2
        hour 3: the clack of a stone
        hour 3: the sight of egg G at 8, egg H at 9, egg I at 10
      {first_question}
      """
  })
}

test "mind lists the thief's memories, from the first question to the last" with scenarios {
  with_tool(() => {
    expect last_answer("mother --seed 2", "mind 3") == """
      That isn't a move. Type help for the rules, or quit to leave.
      Where do you lift yourself? (look N)
      """
    expect last_answer("mother --seed 2", "mind 3 / mind") == """
      The thief holds 2 memories, of at most 7:
        hour 1: the rotation from 9 to 6
        hour 1: the rotation from 11 to 2
      Where do you lift yourself? (look N)
      """
    expect last_answer("mother --seed 2 --memory 1", "{watchful_night} / mind") == """
      The thief holds 1 memory, of at most 1:
        hour 7: the sight of a stone at 10, a stone at 11, egg J at 12
      The sun is rising. Where are the stones? (point A B C)
      """
  })
}

test "mind shows the mother only a clack for each swap that the thief remembers" with scenarios {
  with_tool(() => {
    answer = last_answer("mother --seed 2 --memory 1000", "{watchful_night} / mind")
    expect answer.starts_with("The thief holds 24 memories, of at most 1,000:\n")
    expect answer.count("\n  hour ") == 24 and not answer.contains("swap")
    expect answer.lines().filter(line => line.contains("clack")).join("\n")
      == [2, 4, 6].map(hour => "  hour {hour}: the clack of a stone").join("\n")
  })
}

test "mind has nothing to say outside a night, or of an earlier one" with scenarios {
  with_tool(() => {
    expect last_answer("--rounds 1", "mind") == "Will you be the mother or the thief?"

    arguments = "mother --seed 2 --rounds 1"
    first_night = "{watchful_night} / point 1 2 3"
    expect last_answer(arguments, "{first_night} / mind") == "Ready for night 2? (next)"
    expect last_answer(arguments, "{first_night} / mind / next / mind")
      == "The mother holds no memories.\n{first_question}"
    expect last_answer(arguments, "{first_night} / mind / next / mind / trade 12 1 / mind") == """
      The mother holds 1 memory, of at most 7:
        hour 1: the trade of 12 and 1
      Your second shuffle? (rotate A B, or trade A B)
      """
  })
}

test "mind gives tonight's limit" with scenarios {
  round = "{watchful_night} / point 1 2 3 / next / {idle_night} / next"
  with_tool(() => {
    expect last_answer("mother --seed 2 --rounds 2", "{round} / mind")
      .starts_with("The thief holds 3 memories, of at most 5:\n")
  })
}

test "asking before every move of a duel changes nothing else" with scenarios {
  limit = each(1..=25)
  with_tool(() => {
    expect_true_and_free_answers("thief --seed 7 --memory {limit}", greedy_night)
    expect_true_and_free_answers(
      "mother --seed 2 --memory {limit}",
      "{watchful_night} / point 1 2 3",
    )
  })
}

test "throughout a match, mind says just what a careful player could work out, and costs nothing" (
  role: Role,
  limit: Limit,
  seed: Int,
  rounds: Rounds,
  moves: [Round; 4],
) with scenarios {
  typed = typed_match(moves[..rounds], role)
  with_tool(() => {
    expect_true_and_free_answers("{role} --memory {limit} --seed={seed} --rounds {rounds}", typed)
  })
}
