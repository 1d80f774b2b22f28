// Why each outcome that's kept is that of a night which could really have happened.
part of deduction

// Two nights that she can't tell apart differ only in which eggs have become stones.
proof fn eggs_agree(events: [Event], dusk: Layout, a: [Event], b: [Event], place: Place) {
  require replay.is_her_account(events, dusk, a) and replay.is_her_account(events, dusk, b)

  claim if replay.lying_at(dusk, a, place) is :egg(one)
      and replay.lying_at(dusk, b, place) is :egg(other) {
    one == other
  }

  if events.last() is some(latest) {
    count = events.size - 1
    from = if latest.action is :shuffled(shuffle) { ring.source(shuffle, place) } else { place }
    eggs_agree(events[..count], dusk, a[..count], b[..count], from)
  }
}

proof fn extends(
  outcome: Stones,
  events: [Event],
  at: Int,
  dusk: Layout,
  other: [Event],
  next: Event,
) {
  require 0 <= at < events.size <= 1 << 48
  require replay.is_her_account(events[..at], dusk, other)
  require replay.can_follow(dusk, other, next) and events[at] == Role.mother.perceive(next)
  require are_left_by(outcome, dusk, other + [next])

  claim could_be_left(outcome, events[..at + 1], dusk)
}

// If `other` is a night that fits the events so far, it can go on to fit the next, with this
// outcome. The real `history` vouches for that event's hour, and for the eggs that it shows.
proof fn goes_on(
  stones: Stones,
  outcome: Stones,
  events: [Event],
  at: Int,
  dusk: Layout,
  history: [Event],
  other: [Event],
) {
  require 0 <= at < events.size <= 1 << 48
  require replay.is_her_account(events, dusk, history)
  require replay.is_her_account(events[..at], dusk, other) and are_left_by(stones, dusk, other)
  require may_become(stones, outcome, events, at)

  claim could_be_left(outcome, events[..at + 1], dusk)

  event = events[at]
  prove replay.can_follow(dusk, history[..at], history[at])
  match event.action {
    :shuffled(_) => extends(outcome, events, at, dusk, other, event)
    :clacked | :swapped(_) => {
      prove not game.has_swap(other, event.hour)
      prove every taken: Place {
        if game.was_shuffled(events[..at], event.hour, taken)
            and every place: Place { outcome.at(place) == (place == taken or stones.at(place)) } {
          could_be_left(outcome, events[..at + 1], dusk)
        }
      } by {
        sight = Sight { place: taken, thing: replay.lying_at(dusk, other, taken).thing() }
        extends(outcome, events, at, dusk, other, Event {
          hour: event.hour,
          action: :swapped(sight),
        })
      }
    }
    :looked(sights) => {
      prove every sight in sights {
        sight.thing == replay.lying_at(dusk, other, sight.place).thing()
      } by {
        eggs_agree(events[..at], dusk, history[..at], other, sight.place)
      }

      extends(outcome, events, at, dusk, other, event)
    }
  }
}
