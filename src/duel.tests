import random { Rng }
import ./picture
import ./ring { Shuffle }
import ./sample_events { clacked, shuffled, swapped }

// Plays the thief's first turn as far as the swap, against a memory of two.
fn ready_to_swap(player: Role) -> Duel {
  var duel = Duel(player, 2, 0)
  _ = duel.play(:shuffle(Shuffle { from: 1, to: 2 }))
  _ = duel.play(:shuffle(Shuffle { from: 5, to: 8 }))
  duel
}

test "the thief is told what it stole, and what she forgets" {
  var duel = ready_to_swap(:thief)
  expect duel.play(:swap(8))
    == Report { event: swapped(1, 8, :egg(:e)), forgotten: shuffled(1, 1, 2) }
  expect duel.memory.held == [shuffled(1, 5, 8), clacked(1)]
}

test "the mother is told only of a clack" {
  var duel = ready_to_swap(:mother)
  expect duel.play(:swap(8)) == Report { event: clacked(1), forgotten: none }
  expect duel.memory.held == [shuffled(1, 5, 8), swapped(1, 8, :egg(:e))]
}

test "a thief that forgets nothing is never wrong about the nest" (seed: Int) {
  var duel = Duel(:mother, 24, seed)
  while duel.game.phase is not :pointing {
    _ = duel.play(
      if duel.is_computers_turn() { duel.computer_move() } else { :look(duel.game.hour) }
    )
    imagined = picture.imagine(duel.memory.held)
    expect picture.stone_places(imagined) == duel.game.nest.stone_places()
    for place in ring.places {
      if imagined.at(place).thing() is some(thing) { expect thing == duel.game.nest.at(place) }
    }
  }

  expect duel.memory.held == duel.game.history
  expect duel.game.nest.stolen.size <= 3
}

// A legal move that's made with no plan, as a player's may be.
fn drawn_move(night: Game, edit dice: Rng) -> Move {
  place = dice.between(1, ring.place_count)
  match night.phase {
    :first_shuffle | :second_shuffle => {
      steps = [-3, -2, -1, 1, 2, 3][dice.below(6)]
      :shuffle(Shuffle { from: place, to: ring.clockwise(place, steps) })
    }
    :swapping => {
      covered = night.swappable_places()
      if dice.below(4) == 0 { :pass } else { :swap(covered[dice.below(covered.size)]) }
    }
    :looking => :look(place)
    :pointing | :over(_) => :point(game.uncovered(place))
  }
}

// Her looks are drawn too, which leaves her far more suspects than her own would.
fn drawn_night(limit: Limit, seed: Int) -> Duel {
  var duel = Duel(:thief, limit, seed), dice = random.new(seed)
  while duel.game.phase is not :pointing { _ = duel.play(drawn_move(duel.game, edit dice)) }
  duel
}

test "a mother that forgets nothing is never wrong, and suspects each stone that she hasn't seen" {
  for seed in 0..500 {
    duel = drawn_night(24, seed)
    imagined = picture.imagine(duel.memory.held)
    for place in ring.places {
      belief = imagined.at(place)
      real = duel.game.nest.at(place)
      if belief.is_in_doubt() { continue }
      if belief.thing() is some(thing) { expect thing == real } else { expect real is :egg(_) }
    }
  }
}

// Plays on from this game through the rest of what she has felt, heard and seen, trying every swap
// for each clack. Returns whether any of those nights matches it all, and lets her win.
fn wins_some_night(night: Game, rest: [Event], accusation: Accusation) -> Bool {
  next = rest.first() else return night.winner(accusation) is :mother
  moves: List<Move> = match next.action {
    :shuffled(shuffle) => [:shuffle(shuffle)]
    :clacked | :swapped(_) => night.swappable_places().map(place => Move.swap(place))
    :looked(sights) => [:look(sights[1].place)]
  }

  for move in moves {
    var later = copy night
    if later.phase is :swapping and move is :look(_) { _ = later.play(:pass) }
    event = later.play(move) else panic("each of these moves has an event")
    if Role.mother.perceive(event) == next and wins_some_night(later, rest[1..], accusation) {
      return true
    }
  }

  false
}

test "a mother that forgets nothing points at three places that can win" {
  for seed in 0..300 {
    duel = drawn_night(24, seed)
    :point(accusation) = duel.computer_move() else panic("it's dawn")
    expect wins_some_night(Game(), duel.memory.held, accusation)
  }
}
