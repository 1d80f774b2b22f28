// Short ways for tests to write events.
import ./game { Event, Hour, Sight }
import ./nest { Thing }
import ./ring { Place, Shuffle }

pub fn shuffled(hour: Hour, from: Place, to: Place) -> Event {
  Event { hour, action: :shuffled(Shuffle { from, to }) }
}

pub fn swapped(hour: Hour, place: Place, thing: Thing) -> Event {
  Event { hour, action: :swapped(Sight { place, thing }) }
}

pub fn clacked(hour: Hour) -> Event { Event { hour, action: :clacked } }

pub fn looked(hour: Hour, center: Place, things: [Thing; 3]) -> Event {
  places = game.uncovered(center)
  sights = [
    Sight { place: places[0], thing: things[0] },
    Sight { place: places[1], thing: things[1] },
    Sight { place: places[2], thing: things[2] },
  ]
  Event { hour, action: :looked(sights) }
}
