// The nest as someone imagines it from the events that they remember. A picture is worked out
// afresh for each decision, since one that was kept would carry traces of dropped memories.
import ./game { Event, Hour, Sight }
import ./nest { Layout, Thing }
import ./replay { Tracked }
import ./ring { Place, Ring }

// A glimpse is secret if it's of a stone that the thief has left, and the mother hasn't uncovered.
pub data Glimpse { thing: Thing, hour: Hour, is_secret: Bool = false }

pub data Belief {
  glimpse: Glimpse? = none,    // the latest sight of what's thought to lie here
  suspected: List<Hour> = [],  // each hour since then in which it may have been swapped
}

pub type Picture = Ring<Belief>

pub fn Belief.thing(self) -> Thing? { @glimpse?.thing }

pub fn Belief.is_stone(self) -> Bool { @thing() is some(:stone) }

pub fn Belief.stone(self) -> Glimpse? {
  if @is_stone() { @glimpse } else { none }
}

// A stone that's remembered stays a stone, but an egg that may have been swapped is in doubt.
pub fn Belief.is_in_doubt(self) -> Bool { not @suspected.is_empty() and not @is_stone() }

// A belief may be vague, but it fits if it isn't wrong: what's remembered is what's there, unless
// that has since been swapped, in an hour for which the place is suspected.
pub spec fn Belief.fits(self, real: Tracked) -> Bool {
  match real {
    :egg(egg) => @glimpse is none or @thing() == :egg(egg)
    :stone(hour) => @is_stone() or @suspected.has(hour)
  }
}

pub spec fn fits(picture: Picture, dusk: Layout, history: [Event]) -> Bool {
  every place: Place {
    picture.at(place).fits(replay.lying_at(dusk, history, place))
  }
}

pub spec fn has_no_suspects(picture: Picture) -> Bool {
  every belief in picture.items { belief.suspected.is_empty() }
}

// What the event shows to be lying at the place, once it's over.
spec fn shown_at(event: Event, place: Place) -> Thing? {
  match event.action {
    :swapped(taken) if taken.place == place => Thing.stone
    :looked(sights) => sights.last_where(sight => sight.place == place)?.thing
    else => none
  }
}

// Follows a place back through the first `count` events, to the latest sight of what lies there.
spec fn last_seen(events: [Event], count: Int, place: Place) -> Thing? {
  if count <= 0 { return none }
  latest = try events.get(count - 1)
  if latest.action is :shuffled(shuffle) {
    return last_seen(events, count - 1, ring.source(shuffle, place))
  }

  shown_at(latest, place) else last_seen(events, count - 1, place)
}

// Whether, since that sight, it was among the things shuffled in the hour of a clack.
spec fn was_at_risk(events: [Event], count: Int, place: Place) -> Bool {
  if count <= 0 { return false }
  latest = events.get(count - 1) else return false
  match latest.action {
    :shuffled(shuffle) => was_at_risk(events, count - 1, ring.source(shuffle, place))
    :clacked if game.was_shuffled(events, latest.hour, place) => true
    else => shown_at(latest, place) is none and was_at_risk(events, count - 1, place)
  }
}

// Whether the picture has just the stones that the first `count` events show, and no egg or
// suspicion that they give no ground for.
spec fn is_grounded(picture: Picture, events: [Event], count: Int) -> Bool {
  every place: Place {
    spec belief = picture.at(place)
    spec seen = last_seen(events, count, place)
    (belief.thing() == seen or (belief.glimpse is none and seen is some(:egg(_))))
      and every clack: Hour {
        not belief.suspected.has(clack) or was_at_risk(events, count, place)
      }
  }
}

// Replays the events. If a shuffle is missing from them, what it moved stays in its old place.
pub fn imagine(events: [Event]) -> Picture {
  // If nothing is missing, the picture isn't wrong about any place.
  claim every dusk: Layout, history: List<Event> {
    if replay.is_whole_account(events, dusk, history) { fits(result, dusk, history) }
  }

  // Whatever is missing, nothing is made up, and no stone that's remembered is left out.
  claim is_grounded(result, events, events.size)

  // Only a clack casts suspicion.
  claim if events.all(event => event.action is not :clacked) { has_no_suspects(result) }

  var picture: Picture = Ring { items: [Belief {}; ring.place_count] }
  for at in 0..events.size {
    invariant every dusk: Layout, history: List<Event> {
      if replay.is_whole_account(events, dusk, history) { fits(picture, dusk, history[..at]) }
    }

    take_in(edit picture, events, at)
  }

  picture
}

fn take_in(edit picture: Picture, events: [Event], at: Int) {
  require 0 <= at < events.size

  claim every dusk: Layout, history: List<Event> {
    if replay.is_whole_account(events, dusk, history) and fits(old picture, dusk, history[..at]) {
      fits(picture, dusk, history[..at + 1])
    }
  }

  claim if is_grounded(old picture, events, at) { is_grounded(picture, events, at + 1) }
  claim if has_no_suspects(old picture) and events[at].action is not :clacked {
    has_no_suspects(picture)
  }

  event = events[at]
  match event.action {
    :shuffled(shuffle) => picture.shuffle(shuffle)
    :clacked => suspect(edit picture, game.shuffled_places(events, event.hour), event.hour)
    :swapped(taken) => {
      see(edit picture, taken, event.hour)
      glimpse = Glimpse { thing: :stone, hour: event.hour, is_secret: true }
      picture.set(taken.place, Belief { glimpse })
    }
    :looked(sights) => for sight in sights { see(edit picture, sight, event.hour) }
  }
}

fn suspect(edit picture: Picture, places: [Place], hour: Hour) {
  claim every place: Place {
    picture.at(place).glimpse == (old picture).at(place).glimpse and every clack: Hour {
      picture.at(place).suspected.has(clack)
        == ((old picture).at(place).suspected.has(clack) or (clack == hour and places.has(place)))
    }
  }

  for place in places { picture.items[place - 1].suspected.push(hour) }
}

fn clear(edit picture: Picture, hour: Hour) {
  claim every place: Place {
    picture.at(place).glimpse == (old picture).at(place).glimpse and every clack: Hour {
      picture.at(place).suspected.has(clack)
        == ((old picture).at(place).suspected.has(clack) and clack != hour)
    }
  }

  for edit belief in picture.items { belief.suspected.retain(clack => clack != hour) }
}

fn see(edit picture: Picture, sight: Sight, hour: Hour) {
  // Nothing wrong is ever concluded from a true sight.
  claim every dusk: Layout, history: List<Event> {
    if replay.is_possible(dusk, history)
        and fits(old picture, dusk, history)
        and sight.thing == replay.lying_at(dusk, history, sight.place).thing() {
      fits(picture, dusk, history)
    }
  }

  // The sight is believed, and other places can only lose that egg or a suspicion.
  claim every place: Place {
    spec now = picture.at(place)
    spec earlier = (old picture).at(place)
    if place == sight.place {
      now.thing() == sight.thing and now.suspected.is_empty()
    } else {
      now.glimpse
          == (if sight.thing is :egg(_) and earlier.thing() == sight.thing {
            none
          } else {
            earlier.glimpse
          })
        and every clack: Hour { not now.suspected.has(clack) or earlier.suspected.has(clack) }
    }
  }

  claim if has_no_suspects(old picture) { has_no_suspects(picture) }

  // An egg that's seen here can't be anywhere else. Stones all look alike, so one may be imagined
  // in two places.
  if sight.thing is :egg(_) {
    for edit belief in picture.items {
      if belief.thing() == sight.thing { belief.glimpse = none }
    }
  }

  // A new stone explains its clack, which clears that hour's other suspects. If it could have come
  // with either of two clacks, it explains neither.
  expected = picture.at(sight.place)
  if sight.thing is :stone and not expected.is_stone() and expected.suspected is [explained] {
    // That clack left this stone, so it left no other.
    prove every dusk: Layout, history: List<Event>, place: Place {
      if replay.is_possible(dusk, history)
          and replay.lying_at(dusk, history, sight.place) == :stone(explained) {
        place == sight.place or replay.lying_at(dusk, history, place) != :stone(explained)
      }
    } by {
      replay.stones_differ(dusk, history, sight.place, place)
    }

    clear(edit picture, explained)
  }

  picture.set(sight.place, Belief { glimpse: Glimpse { thing: sight.thing, hour } })
}
