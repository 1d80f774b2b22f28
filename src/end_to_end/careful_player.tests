// A player who keeps perfect track of a night from its printed lines, and checks each against the
// rest. It uses none of the game's code.
import ./screen { Action, Dawn, Event, Face, Look, Night, Shuffle, Sight, Thing }

pub data Theft { letter: Text, place: Int, hour: Int }

pub type Content = egg(letter: Text) | stone(Theft)

// What lies at each place.
pub type Nest = Map<Int, Content>

// The nest as it was when the mother pointed, and the places of the stones that she missed.
pub data Outcome { nest: Nest, missed: List<Int> }

pub fn first_nest() -> Nest {
  letters = "A B C D E F G H I J K L".words().list()
  Map.of(screen.places, place => (place, Content.egg(letters[place - 1])))
}

type Tracker { nest: Nest, hour: Int = 1, stolen: List<Text> = [], events: List<Event> = [] }

fn Tracker.at(self, place: Int) -> Thing {
  if @nest[place] is :egg(letter) { :egg(letter) } else { :stone }
}

fn Tracker.note(edit self, action: Action) { @events.push(Event { hour: @hour, action }) }

fn Tracker.shuffle(edit self, shuffle: Shuffle) {
  carried = shuffle.from.map(place => @nest[place])
  for at, place in shuffle.to { @nest[place] = carried[at] }
  @note(shuffle.action)
}

fn Tracker.swap(edit self, place: Int) {
  @note(:swapped(Sight { thing: @at(place), place }))
  if @at(place) is :egg(letter) {
    @stolen.push(letter)
    @nest[place] = :stone(Theft { letter, place, hour: @hour })
  }
}

fn Tracker.look(edit self, look: Look) {
  @note(:looked(look.sights))
  @hour += 1
}

// Expects a single duel to be told truly, and to name the right winner.
pub fn expect_true_duel(transcript: Str, is_mother: Bool) {
  outcome = expect_true_night(transcript, is_mother, first_nest())
  winner = if outcome.missed.is_empty() { "mother" } else { "thief" }
  closing = screen.read_dawn(transcript).closing
  expect closing is [verdict] and verdict.starts_with("The {winner} wins.")
}

// Expects every line from dusk to dawn to be true, and to tell the player no more than their role
// may know. Then expects dawn to list just those events, and to show the nest that was tracked.
pub fn expect_true_night(transcript: Str, is_mother: Bool, nest: Nest) -> Outcome {
  night = screen.read_night(transcript)
  var tracker = Tracker { nest }
  expect_true_face(night.dusk, screen.places, tracker)
  follow_hours(night, is_mother, edit tracker)

  actions = tracker.events.map(event => event.action)
  expect actions.count(action => action is :traded(_, _) | :rotated(_, _)) == 14
  expect actions.count(action => action is :looked(_)) == 7
  expect_true_dawn(night.dawn, tracker)
}

// Checks each line against what has been tracked so far, and then tracks it.
fn follow_hours(night: Night, is_mother: Bool, edit tracker: Tracker) {
  var rows = List<Text>()  // drawn for the look that's about to be told
  for text in night.lines {
    match screen.read_line(text) {
      :shuffle(shuffle) => {
        expect shuffle.is_yours != is_mother and shuffle.from.sorted() == shuffle.to.sorted()
        tracker.shuffle(shuffle)
      }
      :clack => {
        place = place_of_swap(night.dawn, tracker.hour)
        expect text == clack_line(tracker.at(place), place, is_mother)
        tracker.swap(place)
      }
      :row_of_face => rows.push(text)
      :look(look) => {
        expect look.is_yours == is_mother
        expect_three_true_sights(look.sights, tracker)
        expect_true_face(screen.read_face(rows), look.sights.map(sight => sight.place), tracker)
        rows.clear()
        tracker.look(look)
      }
      else => expect not is_mother or gives_nothing_away(text, tracker.hour)
    }
  }

  expect rows.is_empty()
}

// The mother can only fill in the swaps afterward, from dawn's list.
fn place_of_swap(dawn: Dawn, hour: Int) -> Int {
  for entry in dawn.entries {
    if entry.event.hour == hour and entry.event.action is :swapped(taken) { return taken.place }
  }

  panic("dawn lists no swap for a clack")
}

fn clack_line(taken: Thing, place: Int, is_mother: Bool) -> Text {
  if is_mother {
    return "Clack! A stone has been slipped into one of the places just shuffled."
  }

  if taken is :stone { return "Clack! You've stolen back one of your own stones." }
  "Clack! You leave a stone at {place}, and steal {taken.words()}."
}

fn gives_nothing_away(text: Str, hour: Int) -> Bool {
  text.starts_with("== Hour {hour} of 7 == ")
    or text is "" | "Where do you lift yourself? (look N)"
      | "The sun is rising. Where are the stones? (point A B C)"
}

fn expect_three_true_sights(sights: [Sight], tracker: Tracker) {
  expect sights.size == 3
  for sight in sights { expect sight.thing == tracker.at(sight.place) }
}

fn expect_true_face(face: Face, uncovered: [Int], tracker: Tracker) {
  for place, cell in face {
    expect cell == if uncovered.has(place) { :shown(tracker.at(place)) } else { :blank }
  }
}

fn expect_true_dawn(dawn: Dawn, tracker: Tracker) -> Outcome {
  expect dawn.entries.map(entry => entry.event) == tracker.events
  expect_three_true_sights(dawn.pointed, tracker)
  expect_true_face(dawn.real, screen.places, tracker)

  pointed = dawn.pointed.map(sight => sight.place)
  missed = screen.places.filter(place => tracker.at(place) is :stone and not pointed.has(place))
  loot = if tracker.stolen.is_empty() { "none" } else { tracker.stolen.join(" ") }
  unfound = if missed.is_empty() { "none" } else { "at {missed.map(place => "{place}").join(" ")}" }
  expect dawn.haul == "Eggs stolen: {loot}. Stones missed: {unfound}."

  Outcome { nest: tracker.nest, missed }
}
