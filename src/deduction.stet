// Where the stones could all be at once. A picture judges each place by itself, so it doesn't show
// which of its suspects go together.
part proofs/deduction

import ./game { Event, Role, Sight }
import ./nest { Layout }
import ./replay
import ./ring { Place, Ring }

// Whether each place has a stone.
pub type Stones = Ring<Bool>

pub spec fn are_left_by(stones: Stones, dusk: Layout, history: [Event]) -> Bool {
  every place: Place {
    stones.at(place) == (replay.lying_at(dusk, history, place) is :stone(_))
  }
}

// Whether some night that fits all the events leaves just these stones.
pub spec fn could_be_left(stones: Stones, events: [Event], dusk: Layout) -> Bool {
  any history: List<Event> {
    replay.is_her_account(events, dusk, history) and are_left_by(stones, dusk, history)
  }
}

// Tries each clack at every place that was shuffled in its hour, and keeps the outcomes that fit
// the sights. If events are missing, there may be none.
pub fn possible_stones(events: [Event]) -> List<Stones> {
  // If nothing is missing, the real stones are listed, and each entry could be the real one.
  claim every dusk: Layout, history: List<Event> {
    if replay.is_her_account(events, dusk, history) {
      (any stones in result { are_left_by(stones, dusk, history) })
        and every stones in result { could_be_left(stones, events, dusk) }
    }
  }

  var possible: List<Stones> = [Ring { items: [false; ring.place_count] }]

  for at in 0..events.size {
    invariant every dusk: Layout, history: List<Event> {
      if replay.is_her_account(events, dusk, history) {
        any stones in possible { are_left_by(stones, dusk, history[..at]) }
      }
    }

    invariant every dusk: Layout, history: List<Event> {
      if replay.is_her_account(events, dusk, history) {
        every stones in possible { could_be_left(stones, events[..at], dusk) }
      }
    }

    possible = possible.flat_map(stones => outcomes(stones, events, at))
  }

  possible
}

// Whether the event at this position could turn these stones into that outcome.
spec fn may_become(stones: Stones, outcome: Stones, events: [Event], at: Int) -> Bool {
  event = events.get(at) else return false
  match event.action {
    :shuffled(shuffle) => every place: Place {
      outcome.at(place) == stones.at(ring.source(shuffle, place))
    }
    :clacked | :swapped(_) => any taken: Place {
      game.was_shuffled(events[..at], event.hour, taken)
        and every place: Place { outcome.at(place) == (place == taken or stones.at(place)) }
    }
    :looked(sights) => outcome == stones
      and every sight in sights { stones.at(sight.place) == (sight.thing is :stone) }
  }
}

// What these stones may have become, once the event at this position is over.
fn outcomes(stones: Stones, events: [Event], at: Int) -> List<Stones> {
  require 0 <= at < events.size

  claim every dusk: Layout, history: List<Event> {
    if replay.is_her_account(events, dusk, history) and are_left_by(stones, dusk, history[..at]) {
      any outcome in result { are_left_by(outcome, dusk, history[..at + 1]) }
    }
  }

  claim every dusk: Layout, history: List<Event> {
    if replay.is_her_account(events, dusk, history) and could_be_left(stones, events[..at], dusk) {
      every outcome in result { could_be_left(outcome, events[..at + 1], dusk) }
    }
  } by {
    prove every outcome in result { could_be_left(outcome, events[..at + 1], dusk) } by {
      prove every other: List<Event> {
        if replay.is_her_account(events[..at], dusk, other) and are_left_by(stones, dusk, other) {
          could_be_left(outcome, events[..at + 1], dusk)
        }
      } by {
        goes_on(stones, outcome, events, at, dusk, history, other)
      }
    }
  }

  claim every outcome in result { may_become(stones, outcome, events, at) }

  event = events[at]
  match event.action {
    :shuffled(shuffle) => {
      var moved = stones
      moved.shuffle(shuffle)
      [moved]
    }

    // A stone may be swapped for a stone, and then nothing changes.
    :clacked | :swapped(_) => game.shuffled_places(events[..at], event.hour).map(place => {
      var swapped = stones
      swapped.set(place, true)
      swapped
    })
    :looked(sights) => {
      fits = sights.all(sight => stones.at(sight.place) == (sight.thing is :stone))
      if fits { [stones] } else { [] }
    }
  }
}
