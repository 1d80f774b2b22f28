// Where the computer looks and points, as the mother.
part of computer

// A look is worth the sum of its three places, and an egg that she trusts adds nothing. One suspect
// is worth a whole look at unseen places. So is a stone that she last saw two hours ago, since she
// may soon forget it. These ratios decide where she looks, so changing one changes a seed's duel.
const unseen_weight = 2
const suspect_weight = 3 * unseen_weight
const stone_weight_per_hour = suspect_weight / 2

// For pointing, only the order counts: any stone has to outweigh a suspect, and a suspect any other
// place, or `follows_picture` can't be proved.
const stone_weight_at_dawn = 100

fn choose_look(memories: [Event], hour: Hour, edit dice: Rng) -> Place {
  imagined = picture.imagine(memories)
  best_first(ring.places, edit dice, center => {
    game.uncovered(center).sum(place => curiosity(imagined.at(place), hour))
  })[0]
}

// How much the mother wants to see a place. She goes back to a stone as the sight of it grows old.
fn curiosity(belief: Belief, now: Hour) -> Int {
  if belief.stone() is some(glimpse) {
    stone_weight_per_hour * (now - glimpse.hour)
  } else {
    doubt(belief)
  }
}

fn doubt(belief: Belief) -> Int {
  if belief.is_in_doubt() {
    suspect_weight
  } else if belief.glimpse is none {
    unseen_weight
  } else {
    0
  }
}

// She takes the first choice of suspects that can win. If she has forgotten so much that none can,
// she goes by her ranking alone.
fn choose_accusation(memories: [Event], edit dice: Rng) -> Accusation {
  claim result[0] != result[1] and result[1] != result[2] and result[0] != result[2]
  claim if picture.imagine(memories) returns recalled { follows_picture(result, recalled) }
  claim is_hopeful(result, memories)

  imagined = picture.imagine(memories)
  ranked = rank_places(imagined, edit dice)
  best = [ranked[0], ranked[1], ranked[2]]
  choices =
    triples(ranked).filter(choice => has_no_repeats(choice) and may_replace(choice, best, imagined))
  possible = deduction.possible_stones(memories)
  chosen =
    choices.first_where(choice => possible.any(stones => finds_all(choice, stones))) else best

  proof keeps_to_picture(chosen, ranked, imagined)
  proof keeps_hope(chosen, choices, possible, ranked, imagined, memories)
  chosen
}

// Lists every place, starting with those that she most wants to point at.
fn rank_places(imagined: Picture, edit dice: Rng) -> List<Place> {
  claim is_ranking(result, imagined) by {
    prove every place: Place { result.has(place) } by { prove ring.places[place - 1] == place }
  }

  best_first(ring.places, edit dice, place => suspicion(imagined.at(place)))
}

// How much the mother wants to point at a place: stones first, the freshest sight leading, and then
// whatever she doubts most.
fn suspicion(belief: Belief) -> Int {
  if belief.stone() is some(glimpse) { stone_weight_at_dawn + glimpse.hour } else { doubt(belief) }
}

// Lists every sequence of three of the places, even those that repeat one. Earlier places are tried
// first.
fn triples(places: [Place]) -> List<Accusation> {
  claim every triple: Accusation {
    if places.has(triple[0]) and places.has(triple[1]) and places.has(triple[2]) {
      result.has(triple)
    }
  }

  places.flat_map(a => places.flat_map(b => places.map(c => [a, b, c])))
}

fn has_no_repeats(choice: Accusation) -> Bool {
  [a, b, c] = choice
  a != b and b != c and a != c
}

// One suspect is as good as another, but the rest of her ranking stands.
fn may_replace(choice: Accusation, best: Accusation, imagined: Picture) -> Bool {
  [0, 1, 2].all(at => {
    choice[at] == best[at]
      or (imagined.at(choice[at]).is_in_doubt() and imagined.at(best[at]).is_in_doubt())
  })
}

fn finds_all(accusation: Accusation, stones: Stones) -> Bool {
  claim result == every place: Place { accusation.has(place) or not stones.at(place) }

  ring.places.all(place => accusation.has(place) or not stones.at(place))
}
