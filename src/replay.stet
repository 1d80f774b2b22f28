// What a night's history says about the nest, to someone who keeps perfect track. It's only for
// claims, and shares no code with the nest or with the computer's picture of it.
import ./game { Event, Hour, Role }
import ./nest { Egg, Layout, Theft, Thing }
import ./ring { Place }

// Stones look alike, but one can be told by the hour in which it was left.
pub type Tracked = egg(Egg) | stone(Hour)

pub spec fn Tracked.thing(self) -> Thing {
  if self is :egg(egg) { :egg(egg) } else { :stone }
}

// What lies at the place after these events, on a night that began with this layout.
pub spec fn lying_at(dusk: Layout, history: [Event], place: Place) -> Tracked {
  latest = history.last() else return :egg(dusk.at(place))
  earlier = history[..history.size - 1]
  match latest.action {
    :shuffled(shuffle) => lying_at(dusk, earlier, ring.source(shuffle, place))
    :swapped(taken) if taken.place == place => :stone(latest.hour)
    else => lying_at(dusk, earlier, place)
  }
}

// Follows a stone back to the swap that took an egg, past any that took only a stone.
pub spec fn theft_at(history: [Event], place: Place) -> Theft? {
  latest = try history.last()
  earlier = history[..history.size - 1]
  match latest.action {
    :shuffled(shuffle) => theft_at(earlier, ring.source(shuffle, place))
    :swapped(taken) if taken.place == place and taken.thing is :egg(egg) => Theft {
      egg,
      place,
      hour: latest.hour,
    }
    else => theft_at(earlier, place)
  }
}

// Whether the event could really come after the earlier ones.
pub spec fn can_follow(dusk: Layout, earlier: [Event], event: Event) -> Bool {
  match event.action {
    :shuffled(_) => true
    :swapped(taken) => taken.thing == lying_at(dusk, earlier, taken.place).thing()
      and game.was_shuffled(earlier, event.hour, taken.place)
      and not game.has_swap(earlier, event.hour)
    :clacked => false
    :looked(sights) => every sight in sights {
      sight.thing == lying_at(dusk, earlier, sight.place).thing()
    }
  }
}

pub spec fn is_possible(dusk: Layout, history: [Event]) -> Bool {
  every at, event in history { can_follow(dusk, history[..at], event) }
}

// Whether the events are all of a possible night's history, though a swap may be only its clack.
// That's all that a picture needs, so its claims serve both roles.
pub spec fn is_whole_account(events: [Event], dusk: Layout, history: [Event]) -> Bool {
  is_possible(dusk, history) and events.size == history.size and every at, event in events {
    event == history[at] or event == Role.mother.perceive(history[at])
  }
}

// The mother's whole account has only clacks. Her deduction needs that too, since it tries a swap
// at every place shuffled, and just one of those would fit an account that said where it was.
pub spec fn is_her_account(events: [Event], dusk: Layout, history: [Event]) -> Bool {
  is_whole_account(events, dusk, history)
    and every event in events { event.action is not :swapped(_) }
}

// Each stone was left by a swap, and no two in the same hour.
pub proof fn stones_differ(dusk: Layout, history: [Event], a: Place, b: Place) {
  require is_possible(dusk, history)

  claim if lying_at(dusk, history, a) is :stone(hour) {
    game.has_swap(history, hour) and (a == b or lying_at(dusk, history, b) != :stone(hour))
  }

  if history.last() is some(latest) {
    earlier = history[..history.size - 1]
    if latest.action is :shuffled(shuffle) {
      stones_differ(dusk, earlier, ring.source(shuffle, a), ring.source(shuffle, b))
    } else {
      stones_differ(dusk, earlier, a, b)
      stones_differ(dusk, earlier, b, a)
    }
  }
}
