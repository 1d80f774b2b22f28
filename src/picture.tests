import ./sample_events { clacked, looked, shuffled, swapped }

fn stone_at_2() -> Event { looked(1, 2, [:egg(:a), :stone, :egg(:c)]) }

pub fn stone_places(picture: Picture) -> List<Place> {
  ring.places.filter(place => picture.at(place).is_stone())
}

fn suspects(events: [Event]) -> List<Place> {
  picture = imagine(events)
  ring.places.filter(place => not picture.at(place).suspected.is_empty())
}

test "nothing is imagined without a memory" {
  expect imagine([]).items.all(belief => belief == Belief {})
}

test "a sight follows the shuffles that are remembered, and no others" {
  expect stone_places(imagine([stone_at_2(), shuffled(2, 2, 5), shuffled(2, 5, 6)])) == [6]
  expect stone_places(imagine([stone_at_2(), shuffled(2, 5, 6)])) == [2]
}

test "a clack casts suspicion on what was shuffled that hour, wherever it goes next" {
  events = [shuffled(1, 7, 8), shuffled(2, 2, 5), clacked(2), shuffled(3, 5, 6)]
  expect suspects(events) == [2, 3, 4, 6]
  expect suspects(events[2..]) == []
}

test "a look clears the eggs that it shows, and finding the stone clears the rest" {
  eggs = looked(1, 2, [:egg(:a), :egg(:c), :egg(:d)])
  expect suspects([shuffled(1, 2, 5), clacked(1), eggs]) == [4, 5]
  expect suspects([shuffled(1, 2, 5), clacked(1), stone_at_2()]) == []
}

test "a stone that she already knew of doesn't explain a new clack" {
  again = looked(3, 6, [:stone, :egg(:f), :egg(:g)])
  expect suspects([stone_at_2(), shuffled(3, 2, 5), clacked(3), again]) == [2, 3, 4]
}

// This leaves 2 and 3 suspected for hour 1, 4 and 5 for hour 3, and 6 for both.
fn two_clacks() -> List<Event> {
  [shuffled(1, 2, 4), clacked(1), shuffled(3, 4, 6), clacked(3)]
}

test "a stone that could have come with either of two clacks explains neither" {
  expect suspects(two_clacks()) == [2, 3, 4, 5, 6]
  expect suspects(two_clacks() + [looked(3, 7, [:stone, :egg(:g), :egg(:h)])]) == [2, 3, 4, 5]
}

test "a place stays suspected until each of its clacks is explained" {
  first = looked(3, 1, [:egg(:l), :egg(:a), :stone])
  second = looked(4, 3, [:stone, :egg(:d), :stone])
  expect suspects(two_clacks() + [first]) == [4, 5, 6]
  expect suspects(two_clacks() + [second]) == []
  expect suspects(two_clacks() + [looked(3, 3, [:egg(:c), :egg(:d), :stone])]) == [6]
}

test "an egg is imagined in one place at most, but a stone may be counted twice" {
  picture = imagine([stone_at_2(), looked(3, 6, [:egg(:c), :stone, :egg(:g)])])
  expect picture.at(3).thing() is none
  expect picture.at(5).thing() == :egg(:c)
  expect stone_places(picture) == [2, 6]
}

test "the thief imagines a stone where it left one, and the stolen egg nowhere" {
  picture = imagine([stone_at_2(), swapped(3, 7, :egg(:c))])
  expect stone_places(picture) == [2, 7]
  expect picture.at(3).thing() is none
}
