test "a stone takes the stolen egg's place, and moves as an egg would" {
  var nest = Nest()
  expect nest.swap_for_stone(3) == :egg(:c)
  nest.shuffle(Shuffle { from: 3, to: 6 })
  expect nest.stone_places() == [6]
  expect nest.at(3) == :egg(:d)
  expect nest.stolen == [:c]
}

test "swapping a stone for a stone steals nothing" {
  var nest = Nest()
  _ = nest.swap_for_stone(12)
  expect nest.swap_for_stone(12) == :stone
  expect nest.stone_places() == [12]
  expect nest.stolen == [:l]
}
