// The nest as someone imagines it from the events that they remember. A picture is worked out
// afresh for each decision, since one that was kept would carry traces of dropped memories.
import ./game { Event, Hour, Sight }
import ./nest { Thing }
import ./ring { Place, Ring }

pub data Glimpse { thing: Thing, hour: Hour }

pub data Belief {
  glimpse: Glimpse? = none,  // the latest sight of what's thought to lie here
  shuffles: Size = 0,        // how often it has been shuffled since, each time a chance for a swap
}

pub type Picture = Ring<Belief>

pub fn Belief.thing(self) -> Thing? { @glimpse?.thing }

pub fn Belief.is_stone(self) -> Bool { @thing() is some(:stone) }

// Replays the events. If a shuffle is missing from them, what it moved stays in its old place.
pub fn imagine(events: [Event]) -> Picture {
  var picture: Picture = Ring { items: [Belief {}; ring.place_count] }
  for event in events {
    match event.action {
      :shuffled(shuffle) => {
        picture.shuffle(shuffle)
        for place in shuffle.arc() { picture.items[place - 1].shuffles += 1 }
      }
      :swapped(taken) => {
        see(edit picture, taken, event.hour)
        see(edit picture, Sight { ..taken, thing: :stone }, event.hour)
      }
      :looked(sights) => for sight in sights { see(edit picture, sight, event.hour) }
    }
  }

  picture
}

fn see(edit picture: Picture, sight: Sight, hour: Hour) {
  // An egg that's seen here can't be anywhere else. Stones all look alike, so one may be imagined
  // in two places.
  if sight.thing is :egg(_) {
    for edit belief in picture.items {
      if belief.thing() == sight.thing { belief.glimpse = none }
    }
  }

  picture.set(sight.place, Belief { glimpse: Glimpse { thing: sight.thing, hour } })
}

pub fn stone_places(picture: Picture) -> List<Place> {
  ring.places.filter(place => picture.at(place).is_stone())
}
