// What the computer shuffles and swaps, as the thief.
part of computer

const ideas_per_shuffle = 4

fn random_shuffle(edit dice: Rng) -> Shuffle {
  from = dice.between(1, ring.place_count)
  steps = dice.between(1, ring.longest_arc - 1)
  Shuffle { from, to: ring.clockwise(from, if dice.below(2) == 0 { steps } else { -steps }) }
}

// The thief weighs only a few ideas, which keeps it hard to read.
fn choose_shuffle(memories: [Event], hour: Hour, edit dice: Rng) -> Shuffle {
  imagined = picture.imagine(memories)
  covered = game.shuffled_places(memories, hour)
  ideas = List.filled_by(ideas_per_shuffle, _ => random_shuffle(edit dice))
  best_first(ideas, edit dice, idea => {
    idea.arc().sum(place => urge_to_move(imagined.at(place), covered.has(place)))
  })[0]
}

// A secret stone is best left in peace, and one that she has seen is best kept moving. Any other
// place is worth shuffling once an hour, to give her more to check.
fn urge_to_move(belief: Belief, is_covered: Bool) -> Int {
  if belief.stone() is some(glimpse) {
    return if glimpse.is_secret { -3 } else { 2 }
  }

  if is_covered { 0 } else { 1 }
}

fn choose_swap(memories: [Event], hour: Hour, edit dice: Rng) -> Move {
  // Waiting out an odd hour still leaves time for every stone, and keeps the mother guessing.
  if hour % 2 == 1 and dice.below(3) == 0 { return :pass }

  // The shuffle that it has just made is always remembered, so there's a place to choose.
  imagined = picture.imagine(memories)
  covered = game.shuffled_places(memories, hour)
  prize = best_first(covered, edit dice, place => temptation(imagined.at(place)))[0]
  if imagined.at(prize).is_stone() { :pass } else { :swap(prize) }
}

// An egg that she has uncovered is the best prize: it's sure to be an egg, and she trusts it.
fn temptation(belief: Belief) -> Int {
  match belief.thing() {
    some(:egg(_)) => 2
    none => 1
    some(:stone) => 0
  }
}
