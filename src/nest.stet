// The real nest: what lies at each place, and which eggs the thief has carried off.
import ./ring { Place, Ring, Shuffle }

// She knows each of her eggs by its markings.
pub type Egg = a | b | c | d | e | f | g | h | i | j | k | l

pub type Thing = egg(Egg) | stone

pub type Nest { pub readonly things: Ring<Thing>, pub readonly stolen: List<Egg> }
  // Every egg is either in the ring or stolen, and is there just once.
  claim every egg: Egg {
    @things.items.count(thing => thing == :egg(egg)) + @stolen.count(taken => taken == egg) == 1
  }

  // There's a stone for each stolen egg.
  claim @things.items.count(thing => thing is :stone) == @stolen.size

// Returns the nest as she laid it, with her eggs in order from place 1.
pub fn Nest.new() -> Nest {
  claim result.stolen.is_empty()
  claim every place: Place { result.at(place) == :egg(Egg.all[place - 1]) }

  var items = [Thing.stone; ring.place_count]
  for at, egg in Egg.all { items[at] = :egg(egg) }
  Nest { things: Ring { items }, stolen: [] }
}

pub fn Nest.at(self, place: Place) -> Thing {
  claim result == @things.items[place - 1]

  @things.at(place)
}

pub fn Nest.stone_places(self) -> List<Place> {
  claim every place: Place { result.has(place) == (@at(place) is :stone) }
  claim result.size == @stolen.size

  // The places list the ring's items in order, so both have as many stones.
  prove ring.places.map(place => @at(place)) == @things.items[..]
  ring.places.filter(place => @at(place) is :stone)
}

pub fn Nest.shuffle(edit self, shuffle: Shuffle) {
  claim every place: Place {
    @at(ring.destination(shuffle, place)) == (old self).at(place)
  }

  claim @stolen == old @stolen

  @things.shuffle(shuffle)
}

// Leaves a stone at the place, and returns what lay there. That's an earlier stone if the thief
// has lost track.
pub fn Nest.swap_for_stone(edit self, place: Place) -> Thing {
  claim result == (old self).at(place)
  claim every other: Place {
    @at(other) == if other == place { Thing.stone } else { (old self).at(other) }
  }

  claim @stolen == if result is :egg(egg) { old @stolen + [egg] } else { old @stolen }

  taken = @at(place)
  if taken is :egg(egg) { @stolen.push(egg) }
  @things.set(place, :stone)
  taken
}
