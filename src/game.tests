// Uses the hour's shuffles to cover `from` and the next three places, and leaves them as they were.
fn Game.stir(edit self, from: Place) {
  to = ring.clockwise(from, 3)
  _ = @play(:shuffle(Shuffle { from, to }))
  _ = @play(:shuffle(Shuffle { from: to, to: from }))
}

// Plays until dawn, with a swap at each of these places in hours 1, 3 and 5.
fn night_with_swaps(places: [Place; 3]) -> Game {
  var game = Game()
  for place in places {
    game.stir(place)
    _ = game.play(:swap(place))
    _ = game.play(:look(1))
    game.stir(place)
    _ = game.play(:look(1))
  }

  game.stir(1)
  _ = game.play(:look(1))
  game
}

test "a look shows a place and both its neighbors" {
  var game = Game()
  game.stir(1)
  _ = game.play(:swap(1))
  sights = [
    Sight { place: 11, thing: :egg(:k) },
    Sight { place: 12, thing: :egg(:l) },
    Sight { place: 1, thing: :stone },
  ]
  expect game.play(:look(12)) == Event { hour: 1, action: :looked(sights) }
  expect game.hour == 2 and game.phase == :first_shuffle
}

test "a swap needs the cover of one of this hour's shuffles" {
  var game = Game()
  expect game.play(:swap(1)) fails :out_of_turn
  game.stir(1)
  _ = game.play(:pass)
  _ = game.play(:look(1))
  game.stir(7)
  expect game.swappable_places() == [7, 8, 9, 10]
  expect game.play(:swap(1)) fails :not_shuffled(1)
}

test "the thief can't swap in two hours running" {
  var game = Game()
  game.stir(1)
  _ = game.play(:swap(1))
  _ = game.play(:look(1))
  game.stir(1)
  expect game.play(:swap(2)) fails :out_of_turn
}

test "the thief can't swap in the last hour" {
  var game = Game()
  for _ in 1..hour_count {
    game.stir(1)
    _ = game.play(:pass)
    _ = game.play(:look(1))
  }

  game.stir(1)
  expect game.play(:swap(1)) fails :out_of_turn
}

test "the thief wins if a stone goes unfound" {
  game = night_with_swaps([2, 5, 9])
  expect game.winner([9, 5, 2]) == :mother
  expect game.winner([2, 5, 10]) == :thief
  expect game.winner([2, 6, 10]) == :thief
  expect game.winner([3, 6, 10]) == :thief
}

test "a stone that's swapped for a stone counts once" {
  game = night_with_swaps([2, 2, 9])
  expect game.winner([2, 9, 10]) == :mother
  expect game.winner([9, 10, 11]) == :thief
  expect game.winner([10, 11, 12]) == :thief
}

test "at dawn she points at three different places, which ends the game" {
  var game = night_with_swaps([2, 5, 9])
  expect game.play(:look(1)) fails :out_of_turn
  expect game.play(:point([2, 5, 2])) fails :repeated_place
  _ = game.play(:point([2, 5, 9]))
  expect game.phase == :over([2, 5, 9])
  expect game.play(:point([1, 2, 3])) fails :out_of_turn
}

test "a night can start from the nest that an earlier one left" {
  var settled = night_with_swaps([2, 5, 9]).nest
  _ = settled.settle([5, 9, 10])
  settled.shuffle(Shuffle { from: 1, to: 2 })
  var game = Game(settled)
  game.stir(1)
  expect game.play(:swap(1))?.action == :swapped(Sight { place: 1, thing: :egg(:m) })
  expect game.nest.stolen == [:m] and game.nest.lost == [:b]
  expect game.dusk.at(1) == :m and game.dusk.at(2) == :a
}
