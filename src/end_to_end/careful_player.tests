// A player who keeps perfect track of a duel from its printed lines, and checks each against the
// rest. It uses none of the game's code.

// The places in the order in which a clock face is read.
pub const reading_order = [12, 11, 1, 10, 2, 9, 3, 8, 4, 7, 5, 6]

// What lies at each place, as "egg A" or "a stone for A, taken from 2 in hour 3".
type Tracker { things: List<Text> }

pub fn numbers_in(line: Str) -> List<Int> {
  line.words().filter_map(word => word.trim_chars(ascii_set(",.:")).to_int())
}

pub fn cells_in(line: Str) -> List<Text> {
  line.words().filter(word => word.size == 3 and "([~".has(word[0])).map(word => copy word)
}

fn Tracker.at(self, place: Int) -> Text { @things[place - 1].cut_text(" for ").0 }

fn Tracker.face(self, shown: [Int]) -> List<Text> {
  reading_order.map(place => {
    if not shown.has(place) { return "~~~" }
    if @at(place).strip_prefix("egg ") is some(letter) { "({letter})" } else { "[#]" }
  })
}

fn Tracker.carry(edit self, from: [Int], to: [Int]) {
  expect from.sorted() == to.sorted()
  carried = from.map(place => @things[place - 1])
  for at, place in to { @things[place - 1] = carried[at] }
}

// What lay at each place when the mother pointed, and the places of the stones that she missed.
pub data Dawn { things: List<Text>, missed: List<Int> }

pub fn first_eggs() -> List<Text> {
  "A B C D E F G H I J K L".words().map(letter => "egg {letter}")
}

// Expects a single duel to be told truly, and to name the right winner.
pub fn expect_true_story(transcript: Str, is_mother: Bool) {
  dawn = expect_true_night(transcript, is_mother, first_eggs())
  winner = if dawn.missed.is_empty() { "mother" } else { "thief" }
  lines = transcript.lines()
  expect lines[lines.size - 2].starts_with("Eggs stolen: ")
  expect lines[lines.size - 1].starts_with("The {winner} wins.")
}

// Expects every line from dusk to dawn to be true, and to tell the player no more than their role
// may know. Then expects the ending to list just those events, and to show the nest that was
// tracked.
pub fn expect_true_night(transcript: Str, is_mother: Bool, eggs: [Text]) -> Dawn {
  (dusk, some(story)) = transcript.cut_text("she settles over her eggs.\n") else panic("no dusk")
  (night, some(ending)) = story.cut_text("== Dawn ==\n") else panic("no dawn")

  // The mother can only fill in the swaps afterward, from the ending's list of memories.
  var swaps =
    ending.lines().filter(line => line.contains("the swap of")).map(line => numbers_in(line)[1])
  var nest = Tracker { things: eggs }
  expect dusk.lines().last_items(11).flat_map(line => cells_in(line)) == nest.face(reading_order)
  var stolen = List<Text>(), drawn = List<Text>(), shuffle_count = 0, look_count = 0
  var diary = List<Text>()
  for line in night.lines() {
    places = numbers_in(line)
    hour = look_count + 1
    if line.starts_with(if is_mother { "The thief trades " } else { "You trade " }) {
      nest.carry(places, places.reversed())
      diary.push("{hour}: the trade of {places[0]} and {places[1]}")
      shuffle_count += 1
    } else if line.starts_with(if is_mother { "The thief rotates " } else { "You rotate " }) {
      half = places.size / 2 + 1
      nest.carry([places[0]] + places[2..half], [places[1]] + places[half..])
      diary.push("{hour}: the rotation from {places[0]} to {places[1]}")
      shuffle_count += 1
    } else if line.starts_with("Clack!") {
      place = swaps.remove(0)
      expect line == clack(nest.at(place), place, is_mother)
      diary.push("{hour}: the swap of {nest.at(place)} at {place} for a stone")
      if nest.at(place).strip_prefix("egg ") is some(letter) {
        stolen.push(letter)
        nest.things[place - 1] = "a stone for {letter}, taken from {place} in hour {hour}"
      }
    } else if line.starts_with(if is_mother { "You lift " } else { "She lifts " }) {
      sights = places.map(place => "{nest.at(place)} at {place}").join(", ")
      expect line.ends_with(" {sights}.")
      diary.push("{hour}: the sight of {sights}")
      expect places.size == 3 and drawn == nest.face(places)
      drawn.clear()
      look_count += 1
    } else if line.starts_with("   ") {
      drawn.append(cells_in(line))
    } else if is_mother {
      expect line.starts_with("== Hour {hour} of 7 == ")
        or line is "" | "Where do you lift yourself? (look N)"
          | "The sun is rising. Where are the stones? (point A B C)"
    }
  }

  expect swaps.is_empty() and drawn.is_empty() and shuffle_count == 14 and look_count == 7
  expect listed_events(ending) == diary
  expect_true_ending(ending, nest, stolen)
}

fn listed_events(ending: Str) -> List<Text> {
  var events = List<Text>()
  for line in ending.cut_text("Eggs stolen: ").0.lines() {
    if line.cut_text(" hour ").1 is some(event) { events.push(event.trim_suffix(" (only heard)")) }
  }

  events
}

fn clack(taken: Str, place: Int, is_mother: Bool) -> Text {
  if is_mother {
    return "Clack! A stone has been slipped into one of the places just shuffled."
  }

  if taken == "a stone" { return "Clack! You've stolen back one of your own stones." }
  "Clack! You leave a stone at {place}, and steal {taken}."
}

fn expect_true_ending(ending: Str, nest: Tracker, stolen: [Text]) -> Dawn {
  lines = ending.lines()
  pointed = lines[..3].map(line => numbers_in(line)[0])
  for at, place in pointed { expect lines[at].ends_with(" at {place}: {nest.at(place)}.") }

  // The real nest is the left one of the two that are drawn.
  expect lines[5..14].flat_map(line => cells_in(line[..38])) == nest.face(reading_order)

  missed =
    reading_order.sorted().filter(place => nest.at(place) == "a stone" and not pointed.has(place))
  loot = if stolen.is_empty() { "none" } else { stolen.join(" ") }
  unfound = if missed.is_empty() { "none" } else { "at {missed.map(place => "{place}").join(" ")}" }

  expect ending.contains("\nEggs stolen: {loot}. Stones missed: {unfound}.\n")
  Dawn { things: nest.things, missed }
}
