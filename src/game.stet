// The rules of one night, whoever is playing: whose turn it is, what they may do, and who wins.
import ./nest { Layout, Nest, Thing }
import ./replay
import ./ring { Place, Shuffle }

pub const hour_count = 7

// The thief can't swap in two hours running, nor in the last, so a night has room for no more.
pub const stone_count = hour_count / 2

const shuffles_and_looks_per_hour = 3

// A night's events are its 14 shuffles, its 7 looks and up to 3 swaps.
pub const max_events = shuffles_and_looks_per_hour * hour_count + stone_count

claim max_events == 24  // This is the number that players are given.

pub type Hour = Int where 1 <= it <= hour_count
pub type Role = mother | thief
pub type Accusation = [Place; stone_count]
pub type Move = shuffle(Shuffle) | swap(Place) | pass | look(Place) | point(Accusation)
pub type Phase = first_shuffle | second_shuffle | swapping | looking | pointing | over(Accusation)
pub type Refusal = out_of_turn | not_shuffled(Place) | repeated_place

pub data Sight { place: Place, thing: Thing }

// A swap's Sight is of what the thief took away. A clack is all that the mother gets of a swap.
pub type Action = shuffled(Shuffle) | swapped(Sight) | clacked | looked([Sight; 3])

pub data Event { hour: Hour, action: Action }

pub type Game {
  pub readonly dusk: Layout,
  pub readonly nest: Nest,
  pub readonly hour: Hour = 1,
  pub readonly phase: Phase = :first_shuffle,
  pub readonly history: List<Event> = [],
}
  // Replaying the history gives the nest, so whoever keeps track is always right.
  claim every place: Place {
    @nest.at(place) == replay.lying_at(@dusk, @history, place).thing()
  }
  claim replay.is_possible(@dusk, @history)

  // Each stone stands for the egg that the history says it replaced.
  claim every place: Place { @nest.theft_at(place) == replay.theft_at(@history, place) }

  // A night never has more stones than she may point at.
  claim @nest.stolen.size <= swap_count(@history) <= stone_count

  // There's at most one swap in any two hours running, and none in the last.
  claim every at, event in @history {
    if event.action is :swapped(_) {
      event.hour < hour_count and every earlier in @history[..at] {
        earlier.action is not :swapped(_) or earlier.hour <= event.hour - 2
      }
    }
  }

  // A memory with room for this many events never forgets.
  claim @history.size <= max_events

  // The rest says how far the night has come, which is why those hold.
  claim every event in @history { event.hour <= @hour }
  claim @history.size - swap_count(@history)
    == shuffles_and_looks_per_hour * (@hour - 1) + match @phase {
      :first_shuffle => 0
      :second_shuffle => 1
      :swapping | :looking => 2
      :pointing | :over(_) => 3
    }
  claim if @phase.mover() == :thief { not has_swap(@history, @hour) }
  claim if @phase is :swapping { @hour < hour_count and not has_swap(@history, @hour - 1) }
  claim if @phase is :swapping {
    @history.last() is some(event) and event.hour == @hour and event.action is :shuffled(_)
  }
  claim 2 * swap_count(@history)
    <= if has_swap(@history, @hour) {
      @hour + 1
    } else if has_swap(@history, @hour - 1) {
      @hour
    } else {
      @hour - 1
    }

spec fn swap_count(events: [Event]) -> Int { events.count(event => event.action is :swapped(_)) }

pub fn Role.opponent(self) -> Role {
  claim result != self

  if self is :mother { :thief } else { :mother }
}

// The mother feels every shuffle, and the thief sees whatever she uncovers. But she only hears a
// swap, and can't tell where it was.
pub fn Role.perceive(self, event: Event) -> Event {
  claim if self is :mother { result.action is not :swapped(_) }
  claim if self is :mother and event.action is :swapped(_) {
    result == Event { hour: event.hour, action: :clacked }
  } else {
    result == event
  }

  if self is :mother and event.action is :swapped(_) { return Event { ..event, action: :clacked } }
  event
}

pub fn Phase.mover(self) -> Role? {
  claim (result == :mother) == (self is :looking | :pointing)
  claim (result is none) == (self is :over(_))

  match self {
    :first_shuffle | :second_shuffle | :swapping => :thief
    :looking | :pointing => :mother
    :over(_) => none
  }
}

// Returns the places that the mother uncovers when she lifts herself at `center`.
pub fn uncovered(center: Place) -> [Place; 3] {
  [ring.clockwise(center, -1), center, ring.clockwise(center, 1)]
}

// Whether one of these events is a shuffle in this hour that moved the thing at this place.
pub spec fn was_shuffled(events: [Event], hour: Hour, place: Place) -> Bool {
  any event in events {
    event.hour == hour
      and event.action is :shuffled(shuffle)
      and ring.destination(shuffle, place) != place
  }
}

pub spec fn has_swap(events: [Event], hour: Int) -> Bool {
  any event in events { event.hour == hour and event.action is :swapped(_) }
}

// Lists the places that these events show to have been shuffled in this hour.
pub fn shuffled_places(events: [Event], hour: Hour) -> List<Place> {
  claim every place: Place { result.has(place) == was_shuffled(events, hour, place) }

  prove every place: Place { ring.places[place - 1] == place }
  ring.places.filter(place => events.any(event => {
    event.hour == hour and event.action is :shuffled(shuffle) and shuffle.arc().has(place)
  }))
}

pub fn Game.new(take laid: Nest = Nest()) -> Game {
  proved require laid.stolen.is_empty()

  claim result.hour == 1 and result.phase == :first_shuffle and result.history.is_empty()
  claim result.nest == laid and result.dusk == laid.layout()

  Game { dusk: laid.layout(), nest: laid }
}

// A swap needs a shuffle to cover it.
pub fn Game.swappable_places(self) -> List<Place> { shuffled_places(@history, @hour) }

// For the hour after a swap, the thief is still hiding what it took. The last hour is too light,
// which gives the mother at least two looks for every stone.
fn Game.may_swap(self) -> Bool {
  @hour < hour_count
    and not @history.any(event => event.hour == @hour - 1 and event.action is :swapped(_))
}

pub fn Game.unfound_stones(self, accusation: Accusation) -> List<Place> {
  @nest.stone_places().filter(place => not accusation.has(place))
}

pub fn Game.winner(self, accusation: Accusation) -> Role {
  // The thief wins just if there's a stone that she didn't point at.
  claim (result is :thief)
    == any place: Place { @nest.at(place) is :stone and not accusation.has(place) }

  if @unfound_stones(accusation).is_empty() { :mother } else { :thief }
}

// However the thief plays, there's an accusation that's allowed at dawn, and wins.
pub proof fn mother_can_always_win(game: Game) {
  require game.phase is :pointing

  claim any accusation: Accusation {
    game.allows(:point(accusation)) and game.winner(accusation) == :mother
  }

  // She points at the stones, and at spare places if there are fewer than three.
  stones = game.nest.stone_places()
  first = stones.get(0) else 1
  second = other_than(first, first, stones.get(1) else 1)
  third = other_than(first, second, stones.get(2) else 1)
  prove game.winner([first, second, third]) == :mother
}

// The wanted place, or a spare one if that's taken.
spec fn other_than(a: Place, b: Place, wanted: Place) -> Place {
  if wanted != a and wanted != b { return wanted }
  if a != 1 and b != 1 { 1 } else if a != 2 and b != 2 { 2 } else { 3 }
}

// Whether the rules allow this move now.
pub spec fn Game.allows(self, move: Move) -> Bool {
  match move {
    :shuffle(_) => @phase is :first_shuffle | :second_shuffle
    :swap(place) => @phase is :swapping and was_shuffled(@history, @hour, place)
    :pass => @phase is :swapping
    :look(_) => @phase is :looking
    :point([a, b, c]) => @phase is :pointing and a != b and b != c and a != c
  }
}

// Whether this hour and phase are the turn that comes after the move.
pub spec fn Game.leads_to(self, move: Move, hour: Hour, phase: Phase) -> Bool {
  match move {
    :shuffle(_) if @phase is :first_shuffle => hour == @hour and phase == :second_shuffle
    :shuffle(_) if @hour == 7 or has_swap(@history, @hour - 1) =>
      hour == @hour and phase == :looking
    :shuffle(_) => hour == @hour and phase == :swapping
    :swap(_) | :pass => hour == @hour and phase == :looking
    :look(_) if @hour == 7 => hour == @hour and phase == :pointing
    :look(_) => hour == @hour + 1 and phase == :first_shuffle
    :point(accusation) => hour == @hour and phase == :over(accusation)
  }
}

fn Game.refusal(self, move: Move) -> Refusal? {
  match (@phase, move) {
    (:first_shuffle | :second_shuffle, :shuffle(_)) => none
    (:swapping, :pass) | (:looking, :look(_)) => none
    (:swapping, :swap(place)) => {
      if @swappable_places().has(place) { none } else { :not_shuffled(place) }
    }
    (:pointing, :point(places)) => {
      if Set.of(places).size == places.size { none } else { :repeated_place }
    }
    else => :out_of_turn
  }
}

pub spec fn is_true_to(action: Action, earlier: Nest, later: Nest) -> Bool {
  match action {
    :shuffled(shuffle) => every place: Place {
      later.at(ring.destination(shuffle, place)) == earlier.at(place)
    }
    :swapped(taken) => taken.thing == earlier.at(taken.place) and every place: Place {
      later.at(place) == if place == taken.place { Thing.stone } else { earlier.at(place) }
    }
    :clacked => false
    :looked(sights) => later == earlier
      and every sight in sights { sight.thing == later.at(sight.place) }
  }
}

// Whether the action is the very move that was asked for.
pub spec fn carries_out(action: Action, move: Move) -> Bool {
  match (move, action) {
    (:shuffle(asked), :shuffled(made)) => made == asked
    (:swap(place), :swapped(taken)) => taken.place == place
    (:look(center), :looked([left, middle, right])) => middle.place == center
      and left.place == (if center == 1 { 12 } else { center - 1 })
      and right.place == (if center == 12 { 1 } else { center + 1 })
    else => false
  }
}

// Makes the move, and returns the event that it adds to the history, if there was anything to see.
pub fn Game.play(edit self, move: Move) -> Event? {
  // A refused move costs nothing.
  claim if fails { identical(self, old self) }

  // No egg is lost for good before the nest is settled.
  claim @dusk == old @dusk and @nest.lost == old @nest.lost

  // A move is made just if the rules allow it, and then the right turn comes next.
  claim succeeds == (old self).allows(move)
  claim if succeeds { (old self).leads_to(move, @hour, @phase) }

  // What's announced is just what happened to the nest.
  claim if succeeds {
    if result is some(event) {
      is_true_to(event.action, old @nest, @nest)
    } else {
      @nest == old @nest
    }
  }

  // The move that's made is the one that was asked for, and the history gains just that.
  claim if succeeds {
    if result is some(event) {
      carries_out(event.action, move)
        and event.hour == old @hour
        and @history == old @history + [event]
    } else {
      move is :pass | :point(_) and @history == old @history
    }
  }

  if @refusal(move) is some(reason) { fail reason }

  var event: Event? = none
  match move {
    :shuffle(shuffle) => {
      next: Phase = if @phase is :first_shuffle {
        :second_shuffle
      } else if @may_swap() {
        :swapping
      } else {
        :looking
      }

      @nest.shuffle(shuffle)
      event = record(edit @history, @hour, :shuffled(shuffle))
      @phase = next
    }
    :swap(place) => {
      thing = @nest.swap_for_stone(place, @hour)
      event = record(edit @history, @hour, :swapped(Sight { place, thing }))
      @phase = :looking
    }
    :pass => @phase = :looking
    :look(center) => {
      [left, middle, right] = uncovered(center)
      sights = [@sight(left), @sight(middle), @sight(right)]
      event = record(edit @history, @hour, :looked(sights))
      if @hour == hour_count {
        @phase = :pointing
      } else {
        @hour += 1
        @phase = :first_shuffle
      }
    }
    :point(accusation) => @phase = :over(accusation)
  }

  event
}

fn Game.sight(self, place: Place) -> Sight { Sight { place, thing: @nest.at(place) } }

fn record(edit history: List<Event>, hour: Hour, action: Action) -> Event {
  event = Event { hour, action }
  history.push(event)
  event
}
