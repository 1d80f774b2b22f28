// A match, which is called a series here because `match` is a keyword. It holds all that one night
// hands on to the next, and the computer's memories are no part of that.
import random
import ./duel { Duel }
import ./game { Game, Role }
import ./memory { Limit }
import ./nest { Nest, Settlement }
import ./ring { Place }

const max_rounds = 4
const limit_step = 2

pub type Rounds = Int where 1 <= it <= max_rounds
pub type NightCount = Int where 0 <= it <= 2 * max_rounds

pub data Score { player: Size = 0, computer: Size = 0 }

spec fn Score.lead(self) -> Int { @player - @computer }

pub type Series {
  pub readonly first_role: Role,
  pub readonly rounds: Rounds,
  pub readonly seed: Int,
  pub readonly limit: Limit,
  pub readonly nights_played: NightCount = 0,
  pub readonly players_nest: Nest = Nest(),
  pub readonly computers_nest: Nest = Nest(),
  pub readonly score_before_round: Score = Score {},
}
  claim @nights_played <= 2 * @rounds
  claim @score_before_round.player <= @computers_nest.lost.size
  claim @score_before_round.computer <= @players_nest.lost.size

  // Every night starts with twelve eggs and no stone.
  claim @players_nest.stolen.is_empty() and @computers_nest.stolen.is_empty()

  // A nest loses at most three eggs each time that it's guarded, so fresh eggs never run out.
  claim @players_nest.lost.size
    <= 3 * ((@nights_played + if @first_role is :mother { 1 } else { 0 }) / 2)
  claim @computers_nest.lost.size
    <= 3 * ((@nights_played + if @first_role is :thief { 1 } else { 0 }) / 2)

pub fn Series.new(first_role: Role, limit: Limit, seed: Int, rounds: Rounds) -> Series {
  claim result.first_role == first_role and result.limit == limit and result.seed == seed
  claim result.rounds == rounds and result.nights_played == 0
  claim result.players_nest == Nest() and result.computers_nest == Nest()
  claim result.score_before_round == result.score()

  Series { first_role, rounds, seed, limit }
}

pub fn Series.night_count(self) -> NightCount { 2 * @rounds }

pub fn Series.is_over(self) -> Bool { @nights_played == @night_count() }

// The number of the night that's being played, or that comes next.
pub fn Series.night(self) -> Int { @nights_played + 1 }

// The player's role tonight.
pub fn Series.role(self) -> Role {
  claim (result == @first_role) == (@nights_played % 2 == 0)

  if @night() % 2 == 1 { @first_role } else { @first_role.opponent() }
}

pub fn Series.guarded_nest(self) -> Nest {
  if @role() is :mother { @players_nest } else { @computers_nest }
}

// A side scores the eggs that the other's nest has lost.
pub fn Series.score(self) -> Score {
  claim result.player == @computers_nest.lost.size and result.computer == @players_nest.lost.size

  Score { player: @computers_nest.lost.size, computer: @players_nest.lost.size }
}

// The turns of a night use its seed's positive streams, so later nights draw on the negative ones.
fn Series.nights_seed(self) -> Int {
  if @night() == 1 { return @seed }
  var dice = random.stream(@seed, -@night())
  Int.wrap(dice.next())
}

pub fn Series.begin_night(self) -> Duel {
  claim @is_tonights(result)
  claim result.game.nest == if result.player is :mother { @players_nest } else { @computers_nest }
  claim every place: Place { result.game.nest.at(place) is :egg(_) }

  // The computer brings no memory from an earlier night.
  claim result.memory.held.is_empty() and result.game.history.is_empty()
  claim if @nights_played == 0 { result.seed == @seed }

  Duel(@role(), @limit, @nights_seed(), @guarded_nest())
}

// Whether the duel has tonight's role and limit, and began with tonight's nest.
pub spec fn Series.is_tonights(self, duel: Duel) -> Bool {
  duel.player == @role()
    and duel.memory.limit == @limit
    and duel.game.nest.lost == @guarded_nest().lost
    and every place: Place { @guarded_nest().at(place) == :egg(duel.game.dusk.at(place)) }
}

spec fn is_settled_from(settled: Nest, night: Game) -> Bool {
  night.phase is :over(pointed)
    and settled.lost == night.nest.lost + night.nest.missed_eggs(pointed, ring.place_count)
    and every place: Place { night.nest.settles_to(pointed, place, settled.at(place)) }
}

// Settles the nest that tonight's duel has left, and says what became of its stones.
pub fn Series.end_night(edit self, duel: Duel) -> List<Settlement> {
  proved require not @is_over() and duel.game.phase is :over(_) and @is_tonights(duel)

  claim @nights_played == old @nights_played + 1
  claim @first_role == old @first_role and @rounds == old @rounds and @seed == old @seed

  // The mother's nest is settled by where she pointed, and the other is left alone.
  claim if duel.player is :mother {
    is_settled_from(@players_nest, duel.game) and @computers_nest == old @computers_nest
  } else {
    is_settled_from(@computers_nest, duel.game) and @players_nest == old @players_nest
  }

  // The thief scores one for each stone that she missed, and the mother's score stays.
  claim if duel.game.phase is :over(pointed) {
    spec missed = duel.game.unfound_stones(pointed).size
    spec earlier = (old self).score()
    @score().player == earlier.player + (if duel.player is :thief { missed } else { 0 })
      and @score().computer == earlier.computer + (if duel.player is :mother { missed } else { 0 })
  }

  // The limit changes only after a round, by who scored more in it.
  claim if @nights_played % 2 == 1 {
    @limit == old @limit and @score_before_round == old @score_before_round
  } else {
    spec gain = @score().lead() - (old @score_before_round).lead()
    @score_before_round == @score()
      and @limit
        == if gain > 0 and old @limit < game.max_events {
          old @limit + 2
        } else if gain < 0 {
          if old @limit <= 2 { 1 } else { old @limit - 2 }
        } else {
          old @limit
        }
  }

  :over(accusation) = duel.game.phase else never
  var settled = duel.game.nest
  settlements = settled.settle(accusation)
  prove settled.lost.size <= duel.game.nest.lost.size + 3
  if @role() is :mother { @players_nest = settled } else { @computers_nest = settled }
  @nights_played += 1
  if @nights_played % 2 == 0 {
    score = @score()
    @limit = next_limit(@limit, Score {
      player: score.player - @score_before_round.player,
      computer: score.computer - @score_before_round.computer,
    })

    @score_before_round = score
  }

  settlements
}

// The computer's limit after a round in which this much was scored. One that never forgets has no
// need to rise.
fn next_limit(limit: Limit, round: Score) -> Limit {
  if round.player > round.computer and limit < game.max_events {
    limit + limit_step
  } else if round.player < round.computer {
    max(limit - limit_step, 1)
  } else {
    limit
  }
}
