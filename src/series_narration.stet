// What the player is told of a match, around its nights.
import ./drawing { letter }
import ./duel { Duel }
import ./narration
import ./nest { Settlement }
import ./series { Score, Series }

const match_rules = """
  This is a match. A round is two nights, and you change roles every night.
  Each side guards its own nest, which stays as its last dawn left it.
  If she points at a stone, its egg comes back there. If she misses it, the thief
  keeps the egg and scores one, and she lays a fresh egg. The higher total wins.
  The computer's memory grows if you win a round, and shrinks if you lose one.
  Type score at any time to see how the finished nights stand.
  """

pub const instructions = "{narration.rules}\n\n{match_rules}"

pub fn dusk(series: Series, duel: Duel) -> Text {
  "\n== Night {series.night()} of {series.night_count()} ==\n{narration.dusk(duel)}"
}

pub fn settlement(settled: Settlement) -> Text {
  outcome = if settled.fresh is some(egg) {
    "is lost. Egg {letter(egg)} is laid at {settled.place}"
  } else {
    "comes back at {settled.place}"
  }

  theft = settled.theft
  "Egg {letter(theft.egg)}, taken from {theft.place} in hour {theft.hour}, {outcome}."
}

pub fn score_line(score: Score) -> Text { "Score: you {score.player}, computer {score.computer}." }

pub fn ready_question(series: Series) -> Text { "Ready for night {series.night()}? (next)" }

pub fn verdict(score: Score, seed: Int) -> Text {
  outcome = if score.player > score.computer {
    "You win the match, {score.player} to {score.computer}"
  } else if score.player < score.computer {
    "The computer wins the match, {score.computer} to {score.player}"
  } else {
    "The match is drawn, {score.player} to {score.computer}"
  }

  "{outcome}. (seed {seed})"
}
