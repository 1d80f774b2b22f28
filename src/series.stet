// A match, which is called a series here because `match` is a keyword. It holds all that one night
// hands on to the next, and the computer's memories are no part of that.
import random
import ./duel { Duel }
import ./game { Role }
import ./memory { Limit }
import ./nest { Nest, Settlement }

const max_rounds = 4
const limit_step = 2
const limit_that_never_forgets = 24

pub type Rounds = Int where 1 <= it <= max_rounds
pub type NightCount = Int where 0 <= it <= 2 * max_rounds

pub data Score { player: Size = 0, computer: Size = 0 }

pub type Series {
  pub readonly first_role: Role,
  pub readonly rounds: Rounds,
  pub readonly seed: Int,
  pub readonly limit: Limit,
  pub readonly nights_played: NightCount = 0,
  pub readonly players_nest: Nest = Nest(),
  pub readonly computers_nest: Nest = Nest(),
  pub readonly score_before_round: Score = Score {},
}
  claim @nights_played <= 2 * @rounds

  // Every night starts with twelve eggs and no stone.
  claim @players_nest.stolen.is_empty() and @computers_nest.stolen.is_empty()

pub fn Series.new(first_role: Role, limit: Limit, seed: Int, rounds: Rounds) -> Series {
  Series { first_role, rounds, seed, limit }
}

pub fn Series.night_count(self) -> NightCount { 2 * @rounds }

pub fn Series.is_over(self) -> Bool { @nights_played == @night_count() }

// The number of the night that's being played, or that comes next.
pub fn Series.night(self) -> Int { @nights_played + 1 }

// The player's role tonight.
pub fn Series.role(self) -> Role {
  if @night() % 2 == 1 { @first_role } else { @first_role.opponent() }
}

pub fn Series.guarded_nest(self) -> Nest {
  if @role() is :mother { @players_nest } else { @computers_nest }
}

// A side scores the eggs that the other's nest has lost.
pub fn Series.score(self) -> Score {
  Score { player: @computers_nest.lost.size, computer: @players_nest.lost.size }
}

// The turns of a night use its seed's positive streams, so later nights draw on the negative ones.
fn Series.nights_seed(self) -> Int {
  if @night() == 1 { return @seed }
  var dice = random.stream(@seed, -@night())
  Int.wrap(dice.next())
}

pub fn Series.begin_night(self) -> Duel { Duel(@role(), @limit, @nights_seed(), @guarded_nest()) }

// Settles the nest that tonight's duel has left, and says what became of its stones.
pub fn Series.end_night(edit self, duel: Duel) -> List<Settlement> {
  proved require not @is_over() and duel.game.phase is :over(_)

  :over(accusation) = duel.game.phase else never
  var settled = duel.game.nest
  settlements = settled.settle(accusation)
  if @role() is :mother { @players_nest = settled } else { @computers_nest = settled }
  @nights_played += 1
  if @nights_played % 2 == 0 {
    score = @score()
    @limit = next_limit(@limit, Score {
      player: score.player - @score_before_round.player,
      computer: score.computer - @score_before_round.computer,
    })

    @score_before_round = score
  }

  settlements
}

// The computer's limit after a round in which this much was scored.
fn next_limit(limit: Limit, round: Score) -> Limit {
  if round.player > round.computer and limit < limit_that_never_forgets {
    limit + limit_step
  } else if round.player < round.computer {
    max(limit - limit_step, 1)
  } else {
    limit
  }
}
