import ./picture
import ./ring { Shuffle }
import ./sample_events { clacked, shuffled, swapped }

// Plays the thief's first turn as far as the swap, against a memory of two.
fn ready_to_swap(player: Role) -> Duel {
  var duel = Duel(player, 2, 0)
  _ = duel.play(:shuffle(Shuffle { from: 1, to: 2 }))
  _ = duel.play(:shuffle(Shuffle { from: 5, to: 8 }))
  duel
}

test "the thief is told what it stole, and what she forgets" {
  var duel = ready_to_swap(:thief)
  expect duel.play(:swap(8))
    == Report { event: swapped(1, 8, :egg(:e)), forgotten: shuffled(1, 1, 2) }
  expect duel.memory.held == [shuffled(1, 5, 8), clacked(1)]
}

test "the mother is told only of a clack" {
  var duel = ready_to_swap(:mother)
  expect duel.play(:swap(8)) == Report { event: clacked(1), forgotten: none }
  expect duel.memory.held == [shuffled(1, 5, 8), swapped(1, 8, :egg(:e))]
}

test "a thief that forgets nothing is never wrong about the nest" (seed: Int) {
  var duel = Duel(:mother, 24, seed)
  while duel.game.phase is not :pointing {
    _ = duel.play(
      if duel.is_computers_turn() { duel.computer_move() } else { :look(duel.game.hour) }
    )
    imagined = picture.imagine(duel.memory.held)
    expect picture.stone_places(imagined) == duel.game.nest.stone_places()
    for place in ring.places {
      if imagined.at(place).thing() is some(thing) { expect thing == duel.game.nest.at(place) }
    }
  }

  expect duel.memory.held == duel.game.history
  expect duel.game.nest.stolen.size <= 3
}
