test "a stone takes the stolen egg's place, and moves as an egg would" {
  var nest = Nest()
  expect nest.swap_for_stone(3, hour: 2) == :egg(:c)
  nest.shuffle(Shuffle { from: 3, to: 6 })
  expect nest.stone_places() == [6]
  expect nest.at(3) == :egg(:d)
  expect nest.stolen == [:c]
}

test "swapping a stone for a stone steals nothing" {
  var nest = Nest()
  _ = nest.swap_for_stone(12, hour: 1)
  expect nest.swap_for_stone(12, hour: 3) == :stone
  expect nest.stone_places() == [12]
  expect nest.stolen == [:l]
}

test "a stone stands for its first theft, though it's shuffled and swapped again" {
  var nest = Nest()
  _ = nest.swap_for_stone(3, hour: 1)
  nest.shuffle(Shuffle { from: 3, to: 6 })
  _ = nest.swap_for_stone(6, hour: 3)
  expect nest.theft_at(6) == Theft { egg: :c, place: 3, hour: 1 }
  expect nest.theft_at(3) is none
}

test "a found egg comes back where its stone lies, and a missed one gives way to a fresh one" {
  var nest = Nest()
  _ = nest.swap_for_stone(9, hour: 1)
  _ = nest.swap_for_stone(3, hour: 3)
  _ = nest.swap_for_stone(1, hour: 5)
  nest.shuffle(Shuffle { from: 3, to: 6 })
  expect nest.settle([6, 3, 12]) == [
    Settlement { place: 1, theft: Theft { egg: :a, place: 1, hour: 5 }, fresh: :m },
    Settlement { place: 6, theft: Theft { egg: :c, place: 3, hour: 3 }, fresh: none },
    Settlement { place: 9, theft: Theft { egg: :i, place: 9, hour: 1 }, fresh: :n },
  ]
  expect nest.at(1) == :egg(:m) and nest.at(6) == :egg(:c) and nest.at(9) == :egg(:n)
  expect nest.lost == [:a, :i] and nest.stolen.is_empty() and nest.stone_places().is_empty()
}

test "a fresh egg can be lost in its turn, and no letter is used again" {
  var nest = Nest()
  for _ in 0..12 {
    _ = nest.swap_for_stone(5, hour: 1)
    _ = nest.settle([1, 2, 3])
  }

  expect nest.lost.map(egg => egg.name).join("") == "emnopqrstuvw"
  expect nest.at(5) == :egg(:x)
}
