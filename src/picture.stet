// The nest as someone imagines it from the events that they remember. A picture is worked out
// afresh for each decision, since one that was kept would carry traces of dropped memories.
import ./game { Event, Hour, Sight }
import ./nest { Thing }
import ./ring { Place, Ring }

// A glimpse is secret if it's of a stone that the thief has left, and the mother hasn't uncovered.
pub data Glimpse { thing: Thing, hour: Hour, is_secret: Bool = false }

pub data Belief {
  glimpse: Glimpse? = none,    // the latest sight of what's thought to lie here
  suspected: List<Hour> = [],  // each hour since then in which it may have been swapped
}

pub type Picture = Ring<Belief>

pub fn Belief.thing(self) -> Thing? { @glimpse?.thing }

pub fn Belief.is_stone(self) -> Bool { @thing() is some(:stone) }

pub fn Belief.stone(self) -> Glimpse? {
  if @is_stone() { @glimpse } else { none }
}

// A stone that's remembered stays a stone, but an egg that may have been swapped is in doubt.
pub fn Belief.is_in_doubt(self) -> Bool { not @suspected.is_empty() and not @is_stone() }

// Replays the events. If a shuffle is missing from them, what it moved stays in its old place.
pub fn imagine(events: [Event]) -> Picture {
  var picture: Picture = Ring { items: [Belief {}; ring.place_count] }
  for event in events {
    match event.action {
      :shuffled(shuffle) => picture.shuffle(shuffle)
      :clacked => for place in game.shuffled_places(events, event.hour) {
        picture.items[place - 1].suspected.push(event.hour)
      }
      :swapped(taken) => {
        see(edit picture, taken, event.hour)
        glimpse = Glimpse { thing: :stone, hour: event.hour, is_secret: true }
        picture.set(taken.place, Belief { glimpse })
      }
      :looked(sights) => for sight in sights { see(edit picture, sight, event.hour) }
    }
  }

  picture
}

fn see(edit picture: Picture, sight: Sight, hour: Hour) {
  // An egg that's seen here can't be anywhere else. Stones all look alike, so one may be imagined
  // in two places.
  if sight.thing is :egg(_) {
    for edit belief in picture.items {
      if belief.thing() == sight.thing { belief.glimpse = none }
    }
  }

  // A new stone explains its clack, which clears that hour's other suspects. If it could have come
  // with either of two clacks, it explains neither.
  expected = picture.at(sight.place)
  if sight.thing is :stone and not expected.is_stone() and expected.suspected is [explained] {
    for edit belief in picture.items { belief.suspected.retain(clack => clack != explained) }
  }

  picture.set(sight.place, Belief { glimpse: Glimpse { thing: sight.thing, hour } })
}

pub fn stone_places(picture: Picture) -> List<Place> {
  ring.places.filter(place => picture.at(place).is_stone())
}
