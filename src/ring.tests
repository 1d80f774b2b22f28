// Shuffles a ring in which each place starts with its own number.
fn shuffled(from: Place, to: Place) -> [Place; place_count] {
  var ring = Ring { items: places }
  ring.shuffle(Shuffle { from, to })
  ring.items
}

test "a trade exchanges two neighbors" {
  expect shuffled(4, 5) == [1, 2, 3, 5, 4, 6, 7, 8, 9, 10, 11, 12]
  expect shuffled(1, 12) == [12, 2, 3, 4, 5, 6, 7, 8, 9, 10, 11, 1]
}

test "a rotation carries one thing along the arc, and the rest slide back" {
  expect shuffled(3, 6) == [1, 2, 4, 5, 6, 3, 7, 8, 9, 10, 11, 12]
  expect shuffled(6, 3) == [1, 2, 6, 3, 4, 5, 7, 8, 9, 10, 11, 12]
}

test "an arc takes the short way, even past twelve" {
  expect Shuffle { from: 11, to: 2 }.arc() == [11, 12, 1, 2]
  expect Shuffle { from: 1, to: 11 }.arc() == [1, 12, 11]
  expect shuffled(11, 2) == [2, 11, 3, 4, 5, 6, 7, 8, 9, 10, 12, 1]
}

test "the opposite shuffle undoes a shuffle" (shuffle: Shuffle) {
  var ring = Ring { items: shuffled(shuffle.from, shuffle.to) }
  ring.shuffle(Shuffle { from: shuffle.to, to: shuffle.from })
  expect ring.items == places
}
