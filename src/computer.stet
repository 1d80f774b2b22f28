// How the computer plays either role. It's given its memories and the turn, and never the Game, so
// it has no way to see the real nest or anything that it has dropped.
part computer/mother, computer/thief, proofs/computer

import random { Rng }
import ./deduction { Stones }
import ./game { Accusation, Event, Hour, Move, Phase }
import ./nest { Layout }
import ./picture { Belief, Picture }
import ./replay
import ./ring { Place, Shuffle }

// Whether she'd be wrong to pass over the first place for the second. A stone that she remembers
// comes before anything but a stone seen as lately, and a doubt before a place that she trusts.
spec fn comes_before(first: Belief, second: Belief) -> Bool {
  if first.stone() is some(glimpse) {
    not (second.stone() is some(other) and other.hour >= glimpse.hour)
  } else {
    first.is_in_doubt() and not second.is_in_doubt() and not second.is_stone()
  }
}

pub spec fn follows_picture(accusation: Accusation, imagined: Picture) -> Bool {
  every place: Place {
    accusation.has(place)
      or every pointed in accusation { not comes_before(imagined.at(place), imagined.at(pointed)) }
  }
}

// Whether the night leaves no stone anywhere else.
pub spec fn wins(accusation: Accusation, dusk: Layout, history: [Event]) -> Bool {
  every place: Place {
    accusation.has(place) or replay.lying_at(dusk, history, place) is :egg(_)
  }
}

// Whether the night could have gone in some way that fits all of these memories, and lets her win.
pub spec fn could_win(accusation: Accusation, memories: [Event], dusk: Layout) -> Bool {
  any history: List<Event> {
    replay.is_her_account(memories, dusk, history) and wins(accusation, dusk, history)
  }
}

// Whether it could win, provided that nothing is missing from her memories and three places are
// enough for the stones.
pub spec fn is_hopeful(accusation: Accusation, memories: [Event]) -> Bool {
  every dusk: Layout, history: List<Event>, winning: Accusation {
    if replay.is_her_account(memories, dusk, history) and wins(winning, dusk, history) {
      could_win(accusation, memories, dusk)
    }
  }
}

pub fn choose(memories: [Event], hour: Hour, phase: Phase, seed: Int) -> Move {
  require phase is not :over(_)
  proved require if phase is :swapping {
    any place: Place { game.was_shuffled(memories, hour, place) }
  }

  // The move is legal, as far as its memories go.
  claim match result {
    :shuffle(_) => phase is :first_shuffle | :second_shuffle
    :swap(place) => phase is :swapping and game.was_shuffled(memories, hour, place)
    :pass => phase is :swapping
    :look(_) => phase is :looking
    :point([a, b, c]) => phase is :pointing and a != b and b != c and a != c
  }

  // The thief leaves alone the stones that it remembers. It may wait out an odd hour, but otherwise
  // passes only if it remembers shuffling nothing else.
  claim if result is :swap(place) and picture.imagine(memories) returns imagined {
    not imagined.at(place).is_stone()
  }

  claim if result is :pass and hour % 2 == 0 and picture.imagine(memories) returns imagined {
    every place: Place {
      imagined.at(place).is_stone() or not game.was_shuffled(memories, hour, place)
    }
  }

  // At dawn she makes use of what she remembers.
  claim if result is :point(accusation) and picture.imagine(memories) returns imagined {
    follows_picture(accusation, imagined)
  }

  // If she has forgotten nothing, her places can win.
  claim if result is :point(accusation) { is_hopeful(accusation, memories) }

  var dice = dice_for_turn(seed, hour, phase)
  match phase {
    :first_shuffle | :second_shuffle => :shuffle(choose_shuffle(memories, hour, edit dice))
    :swapping => choose_swap(memories, hour, edit dice)
    :looking => :look(choose_look(memories, hour, edit dice))
    :pointing => :point(choose_accusation(memories, edit dice))
    :over(_) => never
  }
}

// Each turn has dice of its own, so that even their state owes nothing to earlier decisions.
fn dice_for_turn(seed: Int, hour: Hour, phase: Phase) -> Rng {
  step = match phase {
    :first_shuffle => 0
    :second_shuffle => 1
    :swapping => 2
    :looking => 3
    :pointing | :over(_) => 4
  }

  random.stream(seed, hour * 5 + step)
}

// Sorts by falling score, and leaves ties to chance.
fn best_first<T: Copy>(choices: [T], edit dice: Rng, score: fn(T) -> Int) -> List<T> {
  claim is_permutation(result, choices)
  claim every at, choice in result {
    every earlier in result[..at] { score(earlier) >= score(choice) }
  }

  var ranked = copy choices
  dice.shuffle(edit ranked)
  ranked.sort_by(choice => -score(choice))
  ranked
}
