import ./ring { Place }
import ./sample_events { clacked, looked, shuffled }

fn places_of(events: [Event]) -> List<List<Place>> {
  possible_stones(events).map(stones => ring.places.filter(place => stones.at(place)))
}

test "there's no stone without a clack" {
  expect places_of([]) == [[]]
  expect places_of([shuffled(1, 2, 4)]) == [[]]
}

test "a clack leaves a stone at any place shuffled that hour, and later shuffles move it" {
  events = [shuffled(1, 7, 8), shuffled(2, 2, 4), clacked(2), shuffled(3, 4, 5)]
  expect places_of(events) == [[2], [3], [5]]
}

test "a stone may be swapped for a stone" {
  events = [shuffled(1, 1, 2), clacked(1), shuffled(3, 1, 2), clacked(3)]
  expect places_of(events).sorted() == [[1], [1, 2], [1, 2], [2]]
}

test "a sight rules out whatever doesn't fit it" {
  events = [shuffled(1, 2, 5), clacked(1)]
  expect places_of(events + [looked(1, 2, [:egg(:a), :egg(:c), :egg(:d)])]) == [[4], [5]]
  expect places_of(events + [looked(1, 2, [:egg(:a), :stone, :egg(:d)])]) == [[2]]
}

test "nothing fits a stone whose clack is forgotten, or a clack whose shuffles are" {
  expect places_of([looked(1, 2, [:egg(:a), :stone, :egg(:c)])]).is_empty()
  expect places_of([clacked(1)]).is_empty()
}
