// Short ways for tests to write events.
import arrays
import ./game { Event, Hour, Sight }
import ./nest { Thing }
import ./ring { Place, Shuffle }

pub fn shuffled(hour: Hour, from: Place, to: Place) -> Event {
  Event { hour, action: :shuffled(Shuffle { from, to }) }
}

pub fn swapped(hour: Hour, place: Place, thing: Thing) -> Event {
  Event { hour, action: :swapped(Sight { place, thing }) }
}

pub fn clacked(hour: Hour) -> Event { Event { hour, action: :clacked } }

pub fn looked(hour: Hour, center: Place, things: [Thing; 3]) -> Event {
  places = game.uncovered(center)
  sights: [Sight; 3] = arrays.filled_by(at => Sight { place: places[at], thing: things[at] })
  Event { hour, action: :looked(sights) }
}
