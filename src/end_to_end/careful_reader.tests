// A reader who works out the remembered nest from the memories that the ending marks as held, and
// checks all that the ending says of it. It uses none of the game's code.
import ./screen { Cell, Entry, Event, Face, Sight, Thing }

// What was last seen of a thing, and the hours in which it may have been swapped.
type Note { seen: Thing? = none, shuffled_in: Int = 0, clacks: List<Int> = [] }

type Notes { by_place: Map<Int, Note> }

fn Notes.carry(edit self, from: Int, to: Int, hour: Int) {
  step = if (to - from).floor_mod(12) < 6 { 1 } else { -1 }
  carried = @by_place[from]
  var place = from
  while place != to {
    next = (place - 1 + step).floor_mod(12) + 1
    @by_place[place] = Note { ..@by_place[next], shuffled_in: hour }
    place = next
  }

  @by_place[to] = Note { ..carried, shuffled_in: hour }
}

fn Notes.see(edit self, sight: Sight) {
  expected = @by_place[sight.place]
  is_new_stone = sight.thing is :stone and expected.seen != :stone
  for _, edit note in @by_place {
    if sight.thing is :egg(_) and note.seen == sight.thing { note.seen = none }
    if is_new_stone and expected.clacks is [explained] {
      note.clacks.retain(clack => clack != explained)
    }
  }

  @by_place[sight.place] = Note { seen: sight.thing }
}

fn Notes.hear(edit self, hour: Int) {
  for _, edit note in @by_place {
    if note.shuffled_in == hour { note.clacks.push(hour) }
  }
}

fn Notes.follow(edit self, event: Event) {
  match event.action {
    :traded(from, to) | :rotated(from, to) => @carry(from, to, event.hour)
    :swapped(taken) => {
      @see(taken)
      @see(Sight { thing: :stone, place: taken.place })
    }
    :clacked => @hear(event.hour)
    :looked(sights) => for sight in sights { @see(sight) }
  }
}

fn Note.cell(self) -> Cell {
  if @seen != :stone and not @clacks.is_empty() { return :suspected }
  if @seen is some(thing) { :shown(thing) } else { :blank }
}

// What the computer got of the event.
fn memory_of(entry: Entry) -> Event {
  if entry.is_only_heard { Event { hour: entry.event.hour, action: :clacked } } else { entry.event }
}

// The two drawings only tell what was thought of each place. The thing that really lies there may
// be remembered somewhere else, so a remark mustn't say more.
fn remark(real: Thing, remembered: Cell) -> Text? {
  match remembered {
    :shown(thing) if thing != real => "but was remembered as {thing.words()}"
    _ if real is :egg(_) => none
    :shown(_) => "just as remembered"
    :suspected => "which was only suspected to be there"
    :blank => "which wasn't known to be there"
  }
}

// Returns the lines that should compare the two drawings.
fn comparison(real: Face, remembered: Face) -> List<Text> {
  right = remembered.count((place, cell) => cell == real[place])
  unsure = remembered.count((_, cell) => cell is :blank | :suspected)
  var lines: List<Text> = []
  lines.push("Places remembered: {right} right, {12 - right - unsure} wrong, {unsure} unsure.")
  for place in screen.places {
    :shown(thing) = real[place] else panic("the real nest has a gap")
    if remark(thing, remembered[place]) is some(said) {
      lines.push("  Place {place} holds {thing.words()}, {said}.")
    }
  }

  lines
}

pub fn expect_true_comparison(transcript: Str, is_mother: Bool) {
  dawn = screen.read_dawn(transcript)
  var notes = Notes { by_place: Map.of(screen.places, place => (place, Note {})) }
  for entry in dawn.entries {
    expect entry.is_only_heard == (entry.event.action is :swapped(_) and not is_mother)
    if entry.is_held { notes.follow(memory_of(entry)) }
  }

  computer = if is_mother { "THIEF" } else { "MOTHER" }
  expect dawn.caption.ends_with("AS THE {computer} REMEMBERED IT")
  for place, note in notes.by_place { expect dawn.remembered[place] == note.cell() }
  expect dawn.comparison == comparison(dawn.real, dawn.remembered)
}

// The thief is told of each memory as she drops it, so those have to be the ones that she lacks at
// dawn.
pub fn expect_true_forgetting(transcript: Str) {
  var lacked =
    screen.read_dawn(transcript).entries.filter(entry => not entry.is_held).map(memory_of)
  for line in transcript.lines() {
    :forgetting(told) = screen.read_line(line) else continue
    _ = lacked.remove(lacked.find(told) else panic("she didn't forget that"))
  }

  expect lacked == []
}
