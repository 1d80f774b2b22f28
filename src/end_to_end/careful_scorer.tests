// A player who keeps both nests, the score and the computer's limit through a whole match, from its
// printed lines. It uses none of the game's code.
import ./careful_player { Nest, Outcome }
import ./careful_reader
import ./screen

type Side { nest: Nest = careful_player.first_nest(), next_letter: u8 = 'M', score: Int = 0 }

// Puts an egg in place of each stone, and returns the lines that should tell of it.
fn settle(outcome: Outcome, edit mother: Side, edit thief: Side) -> List<Text> {
  var lines = List<Text>()
  mother.nest = outcome.nest
  for place in screen.places {
    :stone(theft) = outcome.nest[place] else continue
    egg = "Egg {theft.letter}, taken from {theft.place} in hour {theft.hour}"
    if outcome.missed.has(place) {
      fresh = "{Char(mother.next_letter)}"
      lines.push("{egg}, is lost. Egg {fresh} is laid at {place}.")
      mother.nest[place] = :egg(fresh)
      mother.next_letter += 1
      thief.score += 1
    } else {
      lines.push("{egg}, comes back at {place}.")
      mother.nest[place] = :egg(theft.letter)
    }
  }

  lines
}

fn expect_limit(transcript: Str, is_mother: Bool, limit: Int) {
  roles = if is_mother { "mother. The thief" } else { "thief. The mother" }
  expect transcript.lines()[1]
    .starts_with("You are the {roles} holds at most {limit.with_commas()} memor")
  entries = screen.read_dawn(transcript).entries
  expect entries.count(entry => entry.is_held) == min(limit, entries.size)
}

fn last_line(yours: Int, theirs: Int, seed: Int) -> Text {
  totals = "{max(yours, theirs)} to {min(yours, theirs)}. (seed {seed})"
  if yours == theirs { return "The match is drawn, {totals}" }
  "{if yours > theirs { "You win" } else { "The computer wins" }} the match, {totals}"
}

pub fn expect_true_match(
  whole_transcript: Str,
  starts_as_mother: Bool,
  first_limit: Int,
  seed: Int,
  rounds: Int,
) {
  transcripts = whole_transcript.split_text("\n== Night ").list()
  expect transcripts.size == 1 + 2 * rounds
  var you = Side {}, computer = Side {}, limit = first_limit, night = 0
  for _ in 0..rounds {
    earlier_lead = you.score - computer.score
    for is_mother in [starts_as_mother, not starts_as_mother] {
      night += 1
      transcript = transcripts[night]
      expect transcript.starts_with("{night} of {2 * rounds} ==\n")
      expect_limit(transcript, is_mother, limit)
      careful_reader.expect_true_comparison(transcript, is_mother)
      if not is_mother { careful_reader.expect_true_forgetting(transcript) }

      nest = if is_mother { you.nest } else { computer.nest }
      outcome = careful_player.expect_true_night(transcript, is_mother, nest)
      var expected = if is_mother {
        settle(outcome, edit you, edit computer)
      } else {
        settle(outcome, edit computer, edit you)
      }

      expected.push("Score: you {you.score}, computer {computer.score}.")
      expected.push(
        if night < 2 * rounds {
          "Ready for night {night + 1}? (next)"
        } else {
          last_line(you.score, computer.score, seed)
        }
      )

      expect screen.read_dawn(transcript).closing == expected
    }

    lead = you.score - computer.score
    if lead > earlier_lead and limit < 24 { limit += 2 }
    if lead < earlier_lead {
      limit = if limit < 3 { 1 } else { limit - 2 }
    }
  }
}
