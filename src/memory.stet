// All that the computer knows. An event that's dropped from here leaves nothing behind.
import ./game { Event }

// A stone is a shock, so the sight of one counts as the first event of a later hour. A look ends
// its own hour, so with 2 here it lingers through just one more.
const extra_hours_for_stones = 2

pub type Limit = Int where it >= 1

// The events are held in the order in which they happened.
pub type Memory { pub readonly limit: Limit, pub readonly held: List<Event> = [] }
  // The computer never holds more memories than its stated limit.
  claim @held.size <= @limit

pub fn Memory.new(limit: Limit) -> Memory { Memory { limit } }

// Whether the event was of leaving a stone or of seeing one. Hearing one doesn't count.
spec fn is_sight_of_stone(event: Event) -> Bool {
  event.action is :swapped(_)
    or (event.action is :looked(sights) and any sight in sights { sight.thing == :stone })
}

// The hour from which an event fades.
spec fn fades_from(event: Event) -> Int {
  if is_sight_of_stone(event) { event.hour + 2 } else { event.hour }
}

pub spec fn is_in_order(events: [Event]) -> Bool {
  every at, event in events {
    every earlier in events[..at] { earlier.hour <= event.hour }
  }
}

fn shows_stone(event: Event) -> Bool {
  match event.action {
    :shuffled(_) | :clacked => false
    :swapped(_) => true
    :looked(sights) => sights.any(sight => sight.thing is :stone)
  }
}

fn vividness(event: Event) -> Int {
  event.hour + if shows_stone(event) { extra_hours_for_stones } else { 0 }
}

// Takes in an event. A full memory first drops its faintest one, the oldest if there's a tie, and
// returns it.
pub fn Memory.witness(edit self, event: Event) -> Event? {
  claim @limit == old @limit

  // It forgets only when it must, and otherwise just adds the new event.
  claim (result is none) == (old @held.size < @limit)
  claim if result is none { @held == old @held + [event] }

  // It favors what's recent: only the sight of a stone outlasts something from a later hour.
  claim if result is some(dropped) {
    every other in old @held { other.hour >= dropped.hour or is_sight_of_stone(other) }
  }

  // As a player sees it, the sight of a stone outlasts whatever else is held from the next hour,
  // and nothing from the hour after that.
  claim if result is some(dropped) and is_in_order(old @held) {
    every other in old @held {
      other.hour >= dropped.hour - 1
        and (is_sight_of_stone(other)
          or not is_sight_of_stone(dropped)
          or other.hour > dropped.hour + 1)
    }
  }

  // Just one memory makes way for the new event: the faintest, and of those, the oldest.
  claim if result is some(dropped) {
    any at, faintest in old @held {
      faintest == dropped
        and @held == (old @held).without(at) + [event]
        and (every other in old @held { fades_from(other) >= fades_from(dropped) })
        and every earlier in (old @held)[..at] { fades_from(earlier) > fades_from(dropped) }
    }
  }

  var forgotten: Event? = none
  if @held.size == @limit {
    faintest = @held.find_min_by(vividness) else panic("a full memory holds something")
    forgotten = @held.remove(faintest)
  }

  @held.push(event)
  forgotten
}
