// How the computer plays either role. It's given its memories and the turn, and never the Game, so
// it has no way to see the real nest or anything that it has dropped.
part proofs/computer

import random { Rng }
import ./deduction { Stones }
import ./game { Accusation, Event, Hour, Move, Phase }
import ./nest { Layout }
import ./picture { Belief, Picture }
import ./replay
import ./ring { Place, Shuffle }

const ideas_per_shuffle = 4

// Whether she'd be wrong to pass over the first place for the second. A stone that she remembers
// comes before anything but a stone seen as lately, and a doubt before a place that she trusts.
spec fn comes_before(first: Belief, second: Belief) -> Bool {
  if first.stone() is some(glimpse) {
    not (second.stone() is some(other) and other.hour >= glimpse.hour)
  } else {
    first.is_in_doubt() and not second.is_in_doubt() and not second.is_stone()
  }
}

pub spec fn follows_picture(accusation: Accusation, imagined: Picture) -> Bool {
  every place: Place {
    accusation.has(place)
      or every pointed in accusation { not comes_before(imagined.at(place), imagined.at(pointed)) }
  }
}

// Whether the night leaves no stone anywhere else.
pub spec fn wins(accusation: Accusation, dusk: Layout, history: [Event]) -> Bool {
  every place: Place {
    accusation.has(place) or replay.lying_at(dusk, history, place) is :egg(_)
  }
}

// Whether the night could have gone in some way that fits all of these memories, and lets her win.
pub spec fn could_win(accusation: Accusation, memories: [Event], dusk: Layout) -> Bool {
  any history: List<Event> {
    replay.is_her_account(memories, dusk, history) and wins(accusation, dusk, history)
  }
}

// Whether it could win, provided that nothing is missing from her memories and three places are
// enough for the stones.
pub spec fn is_hopeful(accusation: Accusation, memories: [Event]) -> Bool {
  every dusk: Layout, history: List<Event>, winning: Accusation {
    if replay.is_her_account(memories, dusk, history) and wins(winning, dusk, history) {
      could_win(accusation, memories, dusk)
    }
  }
}

pub fn choose(memories: [Event], hour: Hour, phase: Phase, seed: Int) -> Move {
  require phase is not :over(_)
  proved require if phase is :swapping {
    any place: Place { game.was_shuffled(memories, hour, place) }
  }

  // The move is legal, as far as its memories go.
  claim match result {
    :shuffle(_) => phase is :first_shuffle | :second_shuffle
    :swap(place) => phase is :swapping and game.was_shuffled(memories, hour, place)
    :pass => phase is :swapping
    :look(_) => phase is :looking
    :point([a, b, c]) => phase is :pointing and a != b and b != c and a != c
  }

  // The thief leaves alone the stones that it remembers. It may wait out an odd hour, but otherwise
  // passes only if it remembers shuffling nothing else.
  claim if result is :swap(place) and picture.imagine(memories) returns imagined {
    not imagined.at(place).is_stone()
  }

  claim if result is :pass and hour % 2 == 0 and picture.imagine(memories) returns imagined {
    every place: Place {
      imagined.at(place).is_stone() or not game.was_shuffled(memories, hour, place)
    }
  }

  // At dawn she makes use of what she remembers.
  claim if result is :point(accusation) and picture.imagine(memories) returns imagined {
    follows_picture(accusation, imagined)
  }

  // If she has forgotten nothing, her places can win.
  claim if result is :point(accusation) { is_hopeful(accusation, memories) }

  var dice = dice_for_turn(seed, hour, phase)
  match phase {
    :first_shuffle | :second_shuffle => :shuffle(choose_shuffle(memories, hour, edit dice))
    :swapping => choose_swap(memories, hour, edit dice)
    :looking => :look(choose_look(memories, hour, edit dice))
    :pointing => :point(choose_accusation(memories, edit dice))
    :over(_) => never
  }
}

// Each turn has dice of its own, so that even their state owes nothing to earlier decisions.
fn dice_for_turn(seed: Int, hour: Hour, phase: Phase) -> Rng {
  step = match phase {
    :first_shuffle => 0
    :second_shuffle => 1
    :swapping => 2
    :looking => 3
    :pointing | :over(_) => 4
  }

  random.stream(seed, hour * 5 + step)
}

// Sorts by falling score, and leaves ties to chance.
fn best_first<T: Copy>(choices: [T], edit dice: Rng, score: fn(T) -> Int) -> List<T> {
  claim is_permutation(result, choices)
  claim every at, choice in result {
    every earlier in result[..at] { score(earlier) >= score(choice) }
  }

  var ranked = copy choices
  dice.shuffle(edit ranked)
  ranked.sort_by(choice => -score(choice))
  ranked
}

fn choose_look(memories: [Event], hour: Hour, edit dice: Rng) -> Place {
  imagined = picture.imagine(memories)
  best_first(ring.places, edit dice, center => {
    game.uncovered(center).sum(place => curiosity(imagined.at(place), hour))
  })[0]
}

// How much the mother wants to see a place. She goes back to a stone as the sight of it grows old.
fn curiosity(belief: Belief, now: Hour) -> Int {
  if belief.stone() is some(glimpse) { 3 * (now - glimpse.hour) } else { doubt(belief) }
}

fn doubt(belief: Belief) -> Int {
  if belief.is_in_doubt() { 6 } else if belief.glimpse is none { 2 } else { 0 }
}

// She takes the first choice of suspects that can win. If she has forgotten so much that none can,
// she goes by her ranking alone.
fn choose_accusation(memories: [Event], edit dice: Rng) -> Accusation {
  claim result[0] != result[1] and result[1] != result[2] and result[0] != result[2]
  claim if picture.imagine(memories) returns recalled { follows_picture(result, recalled) }
  claim is_hopeful(result, memories)

  imagined = picture.imagine(memories)
  ranked = best_first(ring.places, edit dice, place => suspicion(imagined.at(place)))
  prove every place: Place { ranked.has(place) } by { prove ring.places[place - 1] == place }
  prove is_ranking(ranked, imagined)
  best = [ranked[0], ranked[1], ranked[2]]
  choices = triples(ranked).filter(choice => may_replace(choice, best, imagined))
  possible = deduction.possible_stones(memories)

  // If she has forgotten nothing, the real stones are among the possible, and a choice finds them.
  prove every dusk: Layout, history: List<Event>, winning: Accusation {
    if replay.is_her_account(memories, dusk, history) and wins(winning, dusk, history) {
      any choice in choices {
        any stones in possible { finds_all(choice, stones) }
      }
    }
  } by {
    prove every stones in possible {
      if deduction.are_left_by(stones, dusk, history) {
        any choice in choices { finds_all(choice, stones) }
      }
    } by {
      prove choices.has(choice_for(stones, ranked, imagined, winning))
    }
  }

  chosen =
    choices.first_where(choice => possible.any(stones => finds_all(choice, stones))) else best
  proof keeps_to_picture(chosen, ranked, imagined)
  prove every dusk: Layout, stones: Stones {
    if deduction.could_be_left(stones, memories, dusk) and finds_all(chosen, stones) {
      could_win(chosen, memories, dusk)
    }
  }

  chosen
}

// Lists every way to take three of the places, with those that come earlier tried first.
fn triples(places: [Place]) -> List<Accusation> {
  claim every triple: Accusation {
    if places.has(triple[0]) and places.has(triple[1]) and places.has(triple[2]) {
      result.has(triple)
    }
  }

  places.flat_map(a => places.flat_map(b => places.map(c => [a, b, c])))
}

// One suspect is as good as another, but the rest of her ranking stands.
fn may_replace(choice: Accusation, best: Accusation, imagined: Picture) -> Bool {
  [a, b, c] = choice
  a != b and b != c and a != c and [0, 1, 2].all(at => {
    choice[at] == best[at]
      or (imagined.at(choice[at]).is_in_doubt() and imagined.at(best[at]).is_in_doubt())
  })
}

fn finds_all(accusation: Accusation, stones: Stones) -> Bool {
  claim result == every place: Place { accusation.has(place) or not stones.at(place) }

  ring.places.all(place => accusation.has(place) or not stones.at(place))
}

// How much the mother wants to point at a place: stones first, the freshest sight leading, and then
// whatever she doubts most.
fn suspicion(belief: Belief) -> Int {
  if belief.stone() is some(glimpse) { 100 + glimpse.hour } else { doubt(belief) }
}

fn random_shuffle(edit dice: Rng) -> Shuffle {
  from = dice.between(1, ring.place_count)
  steps = dice.between(1, ring.longest_arc - 1)
  Shuffle { from, to: ring.clockwise(from, if dice.below(2) == 0 { steps } else { -steps }) }
}

// The thief weighs only a few ideas, which keeps it hard to read.
fn choose_shuffle(memories: [Event], hour: Hour, edit dice: Rng) -> Shuffle {
  imagined = picture.imagine(memories)
  covered = game.shuffled_places(memories, hour)
  ideas = List.filled_by(ideas_per_shuffle, _ => random_shuffle(edit dice))
  best_first(ideas, edit dice, idea => {
    idea.arc().sum(place => urge_to_move(imagined.at(place), covered.has(place)))
  })[0]
}

// A secret stone is best left in peace, and one that she has seen is best kept moving. Any other
// place is worth shuffling once an hour, to give her more to check.
fn urge_to_move(belief: Belief, is_covered: Bool) -> Int {
  if belief.stone() is some(glimpse) {
    return if glimpse.is_secret { -3 } else { 2 }
  }

  if is_covered { 0 } else { 1 }
}

fn choose_swap(memories: [Event], hour: Hour, edit dice: Rng) -> Move {
  // Waiting out an odd hour still leaves time for every stone, and keeps the mother guessing.
  if hour % 2 == 1 and dice.below(3) == 0 { return :pass }

  // The shuffle that it has just made is always remembered, so there's a place to choose.
  imagined = picture.imagine(memories)
  covered = game.shuffled_places(memories, hour)
  prize = best_first(covered, edit dice, place => temptation(imagined.at(place)))[0]
  if imagined.at(prize).is_stone() { :pass } else { :swap(prize) }
}

// An egg that she has uncovered is the best prize: it's sure to be an egg, and she trusts it.
fn temptation(belief: Belief) -> Int {
  match belief.thing() {
    some(:egg(_)) => 2
    none => 1
    some(:stone) => 0
  }
}
