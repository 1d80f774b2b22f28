// The real nest: what lies at each place, and which eggs the thief has carried off.
import ./game { Hour }
import ./ring { Place, Ring, Shuffle }

// She knows each of her eggs by its markings.
pub type Egg = a | b | c | d | e | f | g | h | i | j | k | l

// What can be seen at a place. Stones all look alike.
pub type Thing = egg(Egg) | stone

// An egg that was swapped for a stone, and where and when that was.
pub data Theft { egg: Egg, place: Place, hour: Hour }

// What's really at a place. A stone stands for the egg that it replaced, wherever it goes.
type Content = egg(Egg) | stone(Theft)

pub type Nest { contents: Ring<Content>, pub readonly stolen: List<Egg> }
  // Every egg is either in the ring or stolen, and is there just once.
  claim every egg: Egg {
    @contents.items.count(item => item == :egg(egg)) + @stolen.count(taken => taken == egg) == 1
  }

  // There's a stone for each stolen egg.
  claim @contents.items.count(item => item is :stone(_)) == @stolen.size
  claim every egg: Egg {
    @contents.items.count(item => item is :stone(theft) and theft.egg == egg)
      == @stolen.count(taken => taken == egg)
  }

// Returns the nest as she laid it, with her eggs in order from place 1.
pub fn Nest.new() -> Nest {
  claim result.stolen.is_empty()
  claim every place: Place { result.at(place) == :egg(Egg.all[place - 1]) }

  var items = [Content.egg(:a); ring.place_count]
  for at, egg in Egg.all { items[at] = :egg(egg) }
  Nest { contents: Ring { items }, stolen: [] }
}

pub fn Nest.at(self, place: Place) -> Thing {
  claim result == if @contents.items[place - 1] is :egg(egg) { Thing.egg(egg) } else { Thing.stone }

  match @contents.at(place) {
    :egg(egg) => :egg(egg)
    :stone(_) => :stone
  }
}

// Returns the theft that the stone at this place stands for, or none if an egg lies there.
pub fn Nest.theft_at(self, place: Place) -> Theft? {
  claim (result is none) == (@at(place) is :egg(_))

  if @contents.at(place) is :stone(theft) { theft } else { none }
}

pub fn Nest.stone_places(self) -> List<Place> {
  claim every place: Place { result.has(place) == (@at(place) is :stone) }
  claim result.size == @stolen.size

  // The places list the ring's items in order, so both have as many stones.
  prove ring.places.map(place => @contents.at(place)) == @contents.items[..]
  ring.places.filter(place => @at(place) is :stone)
}

pub fn Nest.shuffle(edit self, shuffle: Shuffle) {
  claim every place: Place {
    @at(ring.destination(shuffle, place)) == (old self).at(place)
      and @theft_at(ring.destination(shuffle, place)) == (old self).theft_at(place)
  }

  claim @stolen == old @stolen

  @contents.shuffle(shuffle)
}

// Leaves a stone at the place, and returns what lay there. That's an earlier stone if the thief
// has lost track, and then the new stone stands for the same theft.
pub fn Nest.swap_for_stone(edit self, place: Place, hour: Hour) -> Thing {
  claim result == (old self).at(place)
  claim every other: Place {
    @at(other) == if other == place { Thing.stone } else { (old self).at(other) }
  }

  claim every other: Place {
    if other == place and result is :egg(egg) {
      @theft_at(other) == Theft { egg, place, hour }
    } else {
      @theft_at(other) == (old self).theft_at(other)
    }
  }

  claim @stolen == if result is :egg(egg) { old @stolen + [egg] } else { old @stolen }

  taken = @at(place)
  if taken is :egg(egg) {
    @stolen.push(egg)
    @contents.set(place, :stone(Theft { egg, place, hour }))
  }

  taken
}
