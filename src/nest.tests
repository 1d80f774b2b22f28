test "a stone takes the stolen egg's place, and moves as an egg would" {
  var nest = Nest()
  expect nest.swap_for_stone(3, hour: 2) == :egg(:c)
  nest.shuffle(Shuffle { from: 3, to: 6 })
  expect nest.stone_places() == [6]
  expect nest.at(3) == :egg(:d)
  expect nest.stolen == [:c]
}

test "swapping a stone for a stone steals nothing" {
  var nest = Nest()
  _ = nest.swap_for_stone(12, hour: 1)
  expect nest.swap_for_stone(12, hour: 3) == :stone
  expect nest.stone_places() == [12]
  expect nest.stolen == [:l]
}

test "a stone stands for its first theft, though it's shuffled and swapped again" {
  var nest = Nest()
  _ = nest.swap_for_stone(3, hour: 1)
  nest.shuffle(Shuffle { from: 3, to: 6 })
  _ = nest.swap_for_stone(6, hour: 3)
  expect nest.theft_at(6) == Theft { egg: :c, place: 3, hour: 1 }
  expect nest.theft_at(3) is none
}
