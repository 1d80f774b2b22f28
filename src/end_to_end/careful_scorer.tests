// A player who keeps both nests, the score and the computer's limit through a whole match, from its
// printed lines. It uses none of the game's code.
import ./careful_player { Dawn }
import ./careful_reader

type Side { eggs: List<Text> = careful_player.first_eggs(), next_letter: u8 = 'M', score: Int = 0 }

// Returns the lines that should tell of it.
fn settle(dawn: Dawn, edit mother: Side, edit thief: Side) -> List<Text> {
  var lines = List<Text>()
  mother.eggs = dawn.things
  for at, thing in dawn.things {
    theft = thing.strip_prefix("a stone for ") else continue
    if dawn.missed.has(at + 1) {
      fresh = Char(mother.next_letter)
      lines.push("Egg {theft}, is lost. Egg {fresh} is laid at {at + 1}.")
      mother.eggs[at] = "egg {fresh}"
      mother.next_letter += 1
      thief.score += 1
    } else {
      lines.push("Egg {theft}, comes back at {at + 1}.")
      mother.eggs[at] = "egg {theft.first_bytes(1)}"
    }
  }

  lines
}

fn expect_limit(story: Str, is_mother: Bool, limit: Int) {
  roles = if is_mother { "mother. The thief" } else { "thief. The mother" }
  expect story.lines()[1]
    .starts_with("You are the {roles} holds at most {limit.with_commas()} memor")
  held = story.count("\n  HELD ")
  expect held == min(limit, held + story.count("\n  forgot "))
}

fn last_line(yours: Int, theirs: Int, seed: Int) -> Text {
  totals = "{max(yours, theirs)} to {min(yours, theirs)}. (seed {seed})"
  if yours == theirs { return "The match is drawn, {totals}" }
  "{if yours > theirs { "You win" } else { "The computer wins" }} the match, {totals}"
}

pub fn expect_true_match(
  transcript: Str,
  starts_as_mother: Bool,
  first_limit: Int,
  seed: Int,
  rounds: Int,
) {
  stories = transcript.split_text("\n== Night ").list()
  expect stories.size == 1 + 2 * rounds
  var you = Side {}, computer = Side {}, limit = first_limit, night = 0
  for _ in 0..rounds {
    earlier_lead = you.score - computer.score
    for is_mother in [starts_as_mother, not starts_as_mother] {
      night += 1
      story = stories[night]
      expect story.starts_with("{night} of {2 * rounds} ==\n")
      expect_limit(story, is_mother, limit)
      careful_reader.expect_true_comparison(story, is_mother)
      if not is_mother { careful_reader.expect_true_forgetting(story) }

      eggs = if is_mother { you.eggs } else { computer.eggs }
      dawn = careful_player.expect_true_night(story, is_mother, eggs)
      var expected = if is_mother {
        settle(dawn, edit you, edit computer)
      } else {
        settle(dawn, edit computer, edit you)
      }

      expected.push("Score: you {you.score}, computer {computer.score}.")
      expected.push(
        if night < 2 * rounds {
          "Ready for night {night + 1}? (next)"
        } else {
          last_line(you.score, computer.score, seed)
        }
      )

      (_, some(closing)) = story.cut_text("\nEggs stolen: ") else panic("no ending")
      expect closing.lines()[1..].join("\n") == expected.join("\n")
    }

    lead = you.score - computer.score
    if lead > earlier_lead and limit < 24 { limit += 2 }
    if lead < earlier_lead {
      limit = if limit < 3 { 1 } else { limit - 2 }
    }
  }
}
