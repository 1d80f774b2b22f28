// The geometry of the ring: its places, numbered as on a clock, and the shuffles that move things
// among them.

pub const place_count = 12
pub const longest_arc = 4

pub type Place = Int where 1 <= it <= place_count

// A value for each place. The real nest is a Ring, and so is the computer's picture of it.
pub data Ring<T> { items: [T; place_count] }

// Carries the thing at `from` the short way round to `to`, while those that it passes slide back
// one place. That rotates an arc, or trades two neighbors if the arc has only two places.
pub data Shuffle { from: Place, to: Place } where 2 <= arc_size(from, to) <= longest_arc

pub const places: [Place; place_count] = [1, 2, 3, 4, 5, 6, 7, 8, 9, 10, 11, 12]

// Negative steps go counterclockwise.
pub fn clockwise(start: Place, steps: Int) -> Place {
  require -place_count <= steps <= place_count

  (start - 1 + steps).floor_mod(place_count) + 1
}

fn steps_clockwise(from: Place, to: Place) -> Int { (to - from).floor_mod(place_count) }

// Counts the places on the short way from one to the other, including both.
pub fn arc_size(from: Place, to: Place) -> Int {
  min(steps_clockwise(from, to), steps_clockwise(to, from)) + 1
}

pub fn Shuffle.size(self) -> Int { arc_size(@from, @to) }

pub fn Shuffle.is_trade(self) -> Bool { @size() == 2 }

// Returns the place that's this many steps along the arc.
fn Shuffle.along(self, steps: Int) -> Place {
  require 0 <= steps < longest_arc

  is_clockwise = steps_clockwise(@from, @to) < steps_clockwise(@to, @from)
  clockwise(@from, if is_clockwise { steps } else { -steps })
}

// Lists the arc's places in order, from `from` to `to`.
pub fn Shuffle.arc(self) -> List<Place> {
  // The arc is announced to the player, so it has to be just what moves, and in the right order.
  claim every place: Place { result.has(place) == (destination(self, place) != place) }
  claim result.first() == @from and result.last() == @to and destination(self, @from) == @to
  claim every at in 1..result.size { destination(self, result[at]) == result[at - 1] }

  List.filled_by(@size(), steps => @along(steps))
}

// Where the thing at `place` ends up, as the rules put it to a player.
pub spec fn destination(shuffle: Shuffle, place: Int) -> Int {
  wraps = (shuffle.to - shuffle.from).abs() > place_count / 2
  low = min(shuffle.from, shuffle.to)
  high = max(shuffle.from, shuffle.to)
  is_in_arc = if wraps { place <= low or place >= high } else { low <= place <= high }
  if not is_in_arc { return place }
  if place == shuffle.from { return shuffle.to }
  if (shuffle.from < shuffle.to) != wraps {
    if place == 1 { place_count } else { place - 1 }
  } else {
    if place == place_count { 1 } else { place + 1 }
  }
}

// Where the thing that ends up at `place` came from.
pub spec fn source(shuffle: Shuffle, place: Place) -> Place {
  opaque

  claim destination(shuffle, result) == place

  destination(Shuffle { from: shuffle.to, to: shuffle.from }, place)
}

pub fn Ring.at<T: Copy>(self, place: Place) -> T { @items[place - 1] }

pub fn Ring.set<T>(edit self, place: Place, take item: T) { @items[place - 1] = item }

pub fn Ring.shuffle<T>(edit self, shuffle: Shuffle) {
  claim every place: Place {
    identical(@items[destination(shuffle, place) - 1], (old @items)[place - 1])
  }

  for steps in 1..shuffle.size() {
    @items.swap(shuffle.along(steps - 1) - 1, shuffle.along(steps) - 1)
  }
}
