// The real nest: what lies at each place, and which eggs the thief has carried off.
import ./game { Hour }
import ./ring { Place, Ring, Shuffle }

// She knows each of her eggs by its markings. Those after L are the fresh ones, in the order that
// she lays them, and there are enough for the longest match.
pub type Egg =
  | a
  | b
  | c
  | d
  | e
  | f
  | g
  | h
  | i
  | j
  | k
  | l
  | m
  | n
  | o
  | p
  | q
  | r
  | s
  | t
  | u
  | v
  | w
  | x

// Where the eggs lie in a nest that has no stone.
pub type Layout = Ring<Egg>

// What can be seen at a place. Stones all look alike.
pub type Thing = egg(Egg) | stone

// An egg that was swapped for a stone, and where and when that was.
pub data Theft { egg: Egg, place: Place, hour: Hour }

// What's really at a place. A stone stands for the egg that it replaced, wherever it goes.
type Content = egg(Egg) | stone(Theft)

// What became of the stone at a place. If no fresh egg was laid there, the stolen one came back.
pub data Settlement { place: Place, theft: Theft, fresh: Egg? }

pub type Nest {
  contents: Ring<Content>,
  pub readonly stolen: List<Egg> = [],  // taken tonight, so they may yet come back
  pub readonly lost: List<Egg> = [],    // kept by the thief for good
}
  // Every egg that was ever laid is in the ring, stolen or lost, and is there just once. She has
  // laid a fresh one for each that's lost.
  claim every egg: Egg {
    @contents.items.count(item => item == :egg(egg))
        + @stolen.count(taken => taken == egg)
        + @lost.count(kept => kept == egg)
      == if Int(egg) < ring.place_count + @lost.size { 1 } else { 0 }
  }

  // There's a stone for each stolen egg.
  claim @contents.items.count(item => item is :stone(_)) == @stolen.size
  claim every egg: Egg {
    @contents.items.count(item => item is :stone(theft) and theft.egg == egg)
      == @stolen.count(taken => taken == egg)
  }

// Returns the nest as she laid it, with her eggs in order from place 1.
pub fn Nest.new() -> Nest {
  claim result.stolen.is_empty() and result.lost.is_empty()
  claim every place: Place { result.at(place) == :egg(Egg.all[place - 1]) }

  var items = [Content.egg(:a); ring.place_count]
  for at in 0..ring.place_count { items[at] = :egg(Egg.all[at]) }
  Nest { contents: Ring { items } }
}

pub fn Nest.at(self, place: Place) -> Thing {
  claim result == if @contents.items[place - 1] is :egg(egg) { Thing.egg(egg) } else { Thing.stone }

  match @contents.at(place) {
    :egg(egg) => :egg(egg)
    :stone(_) => :stone
  }
}

// Returns the theft that the stone at this place stands for, or none if an egg lies there.
pub fn Nest.theft_at(self, place: Place) -> Theft? {
  claim (result is none) == (@at(place) is :egg(_))

  if @contents.at(place) is :stone(theft) { theft } else { none }
}

pub fn Nest.layout(self) -> Layout {
  proved require @stolen.is_empty()

  claim every place: Place { @at(place) == :egg(result.at(place)) }

  var items = [Egg.a; ring.place_count]
  for at, item in @contents.items {
    :egg(egg) = item else never
    items[at] = egg
  }

  Ring { items }
}

pub fn Nest.stone_places(self) -> List<Place> {
  claim every place: Place { result.has(place) == (@at(place) is :stone) }
  claim result.size == @stolen.size

  // The places list the ring's items in order, so both have as many stones.
  prove ring.places.map(place => @contents.at(place)) == @contents.items[..]
  ring.places.filter(place => @at(place) is :stone)
}

pub fn Nest.shuffle(edit self, shuffle: Shuffle) {
  claim every place: Place {
    @at(ring.destination(shuffle, place)) == (old self).at(place)
      and @theft_at(ring.destination(shuffle, place)) == (old self).theft_at(place)
  }

  claim @stolen == old @stolen and @lost == old @lost

  @contents.shuffle(shuffle)
}

// Leaves a stone at the place, and returns what lay there. That's an earlier stone if the thief
// has lost track, and then the new stone stands for the same theft.
pub fn Nest.swap_for_stone(edit self, place: Place, hour: Hour) -> Thing {
  claim result == (old self).at(place)
  claim every other: Place {
    @at(other) == if other == place { Thing.stone } else { (old self).at(other) }
  }

  claim every other: Place {
    if other == place and result is :egg(egg) {
      @theft_at(other) == Theft { egg, place, hour }
    } else {
      @theft_at(other) == (old self).theft_at(other)
    }
  }

  claim @stolen == if result is :egg(egg) { old @stolen + [egg] } else { old @stolen }
  claim @lost == old @lost

  taken = @at(place)
  if taken is :egg(egg) {
    @stolen.push(egg)
    @contents.set(place, :stone(Theft { egg, place, hour }))
  }

  taken
}

// Whether there would be a name for each fresh egg, even if every stone were missed.
pub spec fn Nest.has_names_left(self) -> Bool {
  ring.place_count + @lost.size + @stolen.size <= Egg.all.size
}

// The eggs whose stones weren't pointed at, among the first `count` places.
pub spec fn Nest.missed_eggs(self, pointed: [Place], count: Int) -> [Egg] {
  if not (1 <= count <= ring.place_count) { return [] }
  earlier = @missed_eggs(pointed, count - 1)
  if @theft_at(count) is some(theft) and not pointed.has(count) {
    earlier + [theft.egg]
  } else {
    earlier
  }
}

// Whether this is what should lie at the place once the nest is settled.
pub spec fn Nest.settles_to(self, pointed: [Place], place: Place, thing: Thing) -> Bool {
  theft = @theft_at(place) else return thing == @at(place)
  if pointed.has(place) { return thing == :egg(theft.egg) }
  thing is :egg(fresh) and Int(fresh) == 12 + @lost.size + @missed_eggs(pointed, place - 1).size
}

// Puts an egg in place of each stone, and says what became of them, in order of place.
pub fn Nest.settle(edit self, pointed: [Place]) -> List<Settlement> {
  proved require @has_names_left()

  claim @stolen.is_empty()

  // The thief keeps just the eggs whose stones she missed.
  claim @lost == old @lost + (old self).missed_eggs(pointed, ring.place_count)
  claim @lost.size - old @lost.size
    == (old self).stone_places().count(place => not pointed.has(place))

  // An egg stays where it is, one that's found comes back where its stone lay, and each that's
  // missed gives way to the next fresh one.
  claim every place: Place { (old self).settles_to(pointed, place, @at(place)) }

  // Each stone is told of, truly and in order.
  claim result.map(settled => settled.place) == (old self).stone_places()
  claim every settled in result {
    (old self).theft_at(settled.place) == settled.theft
      and (settled.fresh is none) == pointed.has(settled.place)
      and @at(settled.place) == :egg(settled.fresh else settled.theft.egg)
  }

  var settlements = List<Settlement>()
  for at, place in ring.places {
    invariant @has_names_left()
    invariant @lost == old @lost + (old self).missed_eggs(pointed, at)
    invariant @lost.size - old @lost.size
      == ring.places[..at]
        .filter(other => (old self).at(other) is :stone)
        .count(other => not pointed.has(other))
    invariant every other: Place {
      if other <= at {
        (old self).settles_to(pointed, other, @at(other))
      } else {
        @contents.at(other) == (old @contents).at(other)
      }
    }

    invariant settlements.map(settled => settled.place)
      == ring.places[..at].filter(other => (old self).at(other) is :stone)
    invariant every settled in settlements {
      settled.place <= at
        and (old self).theft_at(settled.place) == settled.theft
        and (settled.fresh is none) == pointed.has(settled.place)
        and @at(settled.place) == :egg(settled.fresh else settled.theft.egg)
    }

    prove place == at + 1
    if @at(place) is :stone { settlements.push(@settle_stone(place, pointed.has(place))) }
  }

  prove every item in @contents.items { item is :egg(_) }
  settlements
}

fn Nest.settle_stone(edit self, place: Place, is_found: Bool) -> Settlement {
  proved require @at(place) is :stone and @has_names_left()

  claim @has_names_left()
  claim result.place == place and (old self).theft_at(place) == result.theft
  claim if is_found {
    result.fresh is none and @lost == old @lost
  } else {
    result.fresh is some(egg)
      and Int(egg) == 12 + old @lost.size
      and @lost == old @lost + [result.theft.egg]
  }

  claim every other: Place {
    @contents.at(other)
      == if other == place {
        Content.egg(result.fresh else result.theft.egg)
      } else {
        (old @contents).at(other)
      }
  }

  theft = @theft_at(place) else never
  prove @contents.items.count(item => item is :stone(other) and other.egg == theft.egg) >= 1
  prove @stolen.count(taken => taken == theft.egg) == 1
  _ = @stolen.remove(@stolen.find(theft.egg) else never)

  var fresh: Egg? = none
  if not is_found {
    fresh = Egg.all[ring.place_count + @lost.size]
    @lost.push(theft.egg)
  }

  @contents.set(place, :egg(fresh else theft.egg))
  Settlement { place, theft, fresh }
}
