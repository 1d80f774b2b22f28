// The real nest: what lies at each place, and which eggs the thief has carried off.
import arrays
import ./game { Hour }
import ./ring { Place, Ring, Shuffle }

// She knows each of her eggs by its markings. Those after L are the fresh ones, in the order that
// she lays them, and there are enough for the longest match.
pub type Egg =
  | a
  | b
  | c
  | d
  | e
  | f
  | g
  | h
  | i
  | j
  | k
  | l
  | m
  | n
  | o
  | p
  | q
  | r
  | s
  | t
  | u
  | v
  | w
  | x

// Where the eggs lie in a nest that has no stone.
pub type Layout = Ring<Egg>

// What can be seen at a place. Stones all look alike.
pub type Thing = egg(Egg) | stone

// An egg that was swapped for a stone, and where and when that was.
pub data Theft { egg: Egg, place: Place, hour: Hour }

// What's really at a place. A stone stands for the egg that it replaced, wherever it goes.
type Content = egg(Egg) | stone(Theft)

// What became of the stone at a place. If no fresh egg was laid there, the stolen one came back.
pub data Settlement { place: Place, theft: Theft, fresh: Egg? }

pub type Nest {
  contents: Ring<Content>,
  pub readonly stolen: List<Egg> = [],  // taken tonight, so they may yet come back
  pub readonly lost: List<Egg> = [],    // kept by the thief for good
}
  // Every egg that was ever laid is in the ring, stolen or lost, and is there just once. She has
  // laid a fresh one for each that's lost.
  claim every egg: Egg {
    @contents.items.count(item => item == :egg(egg))
        + @stolen.count(taken => taken == egg)
        + @lost.count(kept => kept == egg)
      == if Int(egg) < ring.place_count + @lost.size { 1 } else { 0 }
  }

  // There's a stone for each stolen egg.
  claim @contents.items.count(item => item is :stone(_)) == @stolen.size
  claim every egg: Egg {
    @contents.items.count(item => item is :stone(theft) and theft.egg == egg)
      == @stolen.count(taken => taken == egg)
  }

// Returns the nest as she laid it, with her eggs in order from place 1.
pub fn Nest.new() -> Nest {
  claim result.stolen.is_empty() and result.lost.is_empty()
  claim every place: Place { result.at(place) == :egg(Egg.all[place - 1]) }

  var items = [Content.egg(:a); ring.place_count]
  for at in 0..ring.place_count { items[at] = :egg(Egg.all[at]) }
  Nest { contents: Ring { items } }
}

pub fn Nest.at(self, place: Place) -> Thing {
  claim result == if @contents.items[place - 1] is :egg(egg) { Thing.egg(egg) } else { Thing.stone }

  match @contents.at(place) {
    :egg(egg) => :egg(egg)
    :stone(_) => :stone
  }
}

// Returns the theft that the stone at this place stands for, or none if an egg lies there.
pub fn Nest.theft_at(self, place: Place) -> Theft? {
  claim (result is none) == (@at(place) is :egg(_))

  if @contents.at(place) is :stone(theft) { theft } else { none }
}

pub fn Nest.layout(self) -> Layout {
  proved require @stolen.is_empty()

  claim every place: Place { @at(place) == :egg(result.at(place)) }

  Ring { items: arrays.map(@contents.items, item => if item is :egg(egg) { egg } else { never }) }
}

pub fn Nest.stone_places(self) -> List<Place> {
  claim every place: Place { result.has(place) == (@at(place) is :stone) }
  claim result.size == @stolen.size

  // The places list the ring's items in order, so both have as many stones.
  prove ring.places.map(place => @contents.at(place)) == @contents.items[..]
  ring.places.filter(place => @at(place) is :stone)
}

pub fn Nest.shuffle(edit self, shuffle: Shuffle) {
  claim every place: Place {
    @at(ring.destination(shuffle, place)) == (old self).at(place)
      and @theft_at(ring.destination(shuffle, place)) == (old self).theft_at(place)
  }

  claim @stolen == old @stolen and @lost == old @lost

  @contents.shuffle(shuffle)
}

// Leaves a stone at the place, and returns what lay there. That's an earlier stone if the thief
// has lost track, and then the new stone stands for the same theft.
pub fn Nest.swap_for_stone(edit self, place: Place, hour: Hour) -> Thing {
  claim result == (old self).at(place)
  claim every other: Place {
    @at(other) == if other == place { Thing.stone } else { (old self).at(other) }
  }

  claim every other: Place {
    if other == place and result is :egg(egg) {
      @theft_at(other) == Theft { egg, place, hour }
    } else {
      @theft_at(other) == (old self).theft_at(other)
    }
  }

  claim @stolen == if result is :egg(egg) { old @stolen + [egg] } else { old @stolen }
  claim @lost == old @lost

  taken = @at(place)
  if taken is :egg(egg) {
    @stolen.push(egg)
    @contents.set(place, :stone(Theft { egg, place, hour }))
  }

  taken
}

// Whether there would be a name for each fresh egg, even if every stone were missed.
pub spec fn Nest.has_names_left(self) -> Bool {
  ring.place_count + @lost.size + @stolen.size <= Egg.all.size
}

// Puts an egg in place of each stone, and says what became of them, in order of place.
pub fn Nest.settle(edit self, pointed: [Place]) -> List<Settlement> {
  proved require @has_names_left()

  var settlements = List<Settlement>()
  for place in ring.places {
    theft = @theft_at(place) else continue
    var fresh: Egg? = none
    if not pointed.has(place) {
      fresh = Egg.all[ring.place_count + @lost.size]
      @lost.push(theft.egg)
    }

    @stolen.retain(egg => egg != theft.egg)
    @contents.set(place, :egg(fresh else theft.egg))
    settlements.push(Settlement { place, theft, fresh })
  }

  settlements
}
