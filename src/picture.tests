import ./sample_events { looked, shuffled, swapped }

fn stone_at_2() -> Event { looked(1, 2, [:egg(:a), :stone, :egg(:c)]) }

test "nothing is imagined without a memory" {
  expect imagine([]).items.all(belief => belief == Belief {})
}

test "a sight follows the shuffles that are remembered, and no others" {
  expect stone_places(imagine([stone_at_2(), shuffled(2, 2, 5), shuffled(2, 5, 6)])) == [6]
  expect stone_places(imagine([stone_at_2(), shuffled(2, 5, 6)])) == [2]
}

test "shuffles raise doubts, and a look settles them" {
  picture = imagine([shuffled(1, 2, 5), shuffled(1, 4, 3), stone_at_2()])
  expect picture.items.map(belief => belief.shuffles) == [0, 0, 0, 2, 1, 0, 0, 0, 0, 0, 0, 0]
}

test "an egg is imagined in one place at most, but a stone may be counted twice" {
  picture = imagine([stone_at_2(), looked(3, 6, [:egg(:c), :stone, :egg(:g)])])
  expect picture.at(3).thing() is none
  expect picture.at(5).thing() == :egg(:c)
  expect stone_places(picture) == [2, 6]
}

test "the thief imagines a stone where it left one, and the stolen egg nowhere" {
  picture = imagine([stone_at_2(), swapped(3, 7, :egg(:c))])
  expect stone_places(picture) == [2, 7]
  expect picture.at(3).thing() is none
}
