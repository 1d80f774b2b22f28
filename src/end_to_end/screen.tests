// Reads what the game prints, so that the careful_ helpers can work with values and not with
// sentences. Like them, it uses none of the game's code.

pub const places = [1, 2, 3, 4, 5, 6, 7, 8, 9, 10, 11, 12]

// The places in the order in which a clock face is read.
const reading_order = [12, 11, 1, 10, 2, 9, 3, 8, 4, 7, 5, 6]
const rows_in_face = 9

// Dawn draws two faces side by side. The real nest is on the left, padded to this many columns.
const left_face_width = 38

pub type Thing = egg(letter: Text) | stone

pub data Sight { thing: Thing, place: Int }

// A swap's Sight is of what the thief took away.
pub type Action =
  | traded(Int, Int)
  | rotated(from: Int, to: Int)
  | swapped(Sight)
  | clacked
  | looked(List<Sight>)

pub data Event { hour: Int, action: Action }

// The thing at each place in `from` is said to go to the matching place in `to`.
pub data Shuffle { is_yours: Bool, action: Action, from: List<Int>, to: List<Int> }

pub data Look { is_yours: Bool, sights: List<Sight> }

// What one line says, between dusk and dawn.
pub type Line =
  | briefing(is_mother: Bool, limit: Int)
  | hour(Int)
  | shuffle(Shuffle)
  | clack
  | row_of_face
  | look(Look)
  | forgetting(Event)
  | other

pub type Cell = shown(Thing) | suspected | blank

// What a drawing of the ring has at each place.
pub type Face = Map<Int, Cell>

// One line of dawn's list of the night's events.
pub data Entry { event: Event, is_held: Bool, is_only_heard: Bool }

pub data Dawn {
  pointed: List<Sight>,
  caption: Text,  // the line above the two faces
  real: Face,
  remembered: Face,
  comparison: List<Text>,  // the counts of places, and the remarks on them
  entries: List<Entry>,
  haul: Text,           // the line of eggs stolen and stones missed
  closing: List<Text>,  // all that's printed after that
}

pub data Night { dusk: Face, lines: List<Text>, dawn: Dawn }

pub fn Thing.words(self) -> Text {
  if self is :egg(letter) { "egg {letter}" } else { "a stone" }
}

fn Sight.words(self) -> Text { "{@thing.words()} at {@place}" }

// How the action is put in a list of memories.
pub fn Action.words(self) -> Text {
  match self {
    :traded(first, second) => "the trade of {first} and {second}"
    :rotated(from, to) => "the rotation from {from} to {to}"
    :swapped(taken) => "the swap of {taken.words()} for a stone"
    :clacked => "the clack of a stone"
    :looked(sights) => "the sight of {sights.map(sight => sight.words()).join(", ")}"
  }
}

pub fn numbers_in(text: Str) -> List<Int> {
  text.words().filter_map(word => word.trim_chars(ascii_set(",.:")).to_int())
}

// Returns what comes after the first `start`, and before the `end` that the text must close with.
fn between(text: Str, start: Str, end: Str) -> Text {
  text.cut_text(start).1?.strip_suffix(end) else panic("a line isn't worded as it should be")
}

fn read_sight(text: Str) -> Sight {
  thing: Thing = if text.words().list() is ["egg", letter, ..] { :egg(letter) } else { :stone }
  sight = Sight { thing, place: numbers_in(text)[0] }
  expect sight.words() == text
  sight
}

fn read_sights(text: Str) -> List<Sight> { text.split_text(", ").map(read_sight) }

fn read_event(hour: Str, words: Str) -> Event {
  numbers = numbers_in(words)
  action: Action = match words.words().list()[1] {
    "trade" => :traded(numbers[0], numbers[1])
    "rotation" => :rotated(numbers[0], numbers[1])
    "swap" => :swapped(read_sight(between(words, " of ", " for a stone")))
    "clack" => :clacked
    "sight" => :looked(read_sights(between(words, " of ", "")))
    else => panic("no such memory")
  }

  expect action.words() == words
  Event { hour: hour.to_int() else panic("no hour"), action }
}

// This is given one line alone, so it can't tell a player anything before the game has.
pub fn read_line(text: Str) -> Line {
  numbers = numbers_in(text.replace(",", ""))  // A large limit is written with commas.
  is_yours = text.starts_with("You ")
  if text.starts_with("You are the ") {
    :briefing(text.starts_with("You are the mother."), numbers[0])
  } else if text.starts_with("== Hour ") {
    :hour(numbers[0])
  } else if text.starts_with("You trade ") or text.starts_with("The thief trades ") {
    action = Action.traded(numbers[0], numbers[1])
    :shuffle(Shuffle { is_yours, action, from: numbers, to: numbers.reversed() })
  } else if text.starts_with("You rotate ") or text.starts_with("The thief rotates ") {
    :shuffle(read_rotation(between(text, " an arc: ", "."), is_yours))
  } else if text.starts_with("Clack!") {
    :clack
  } else if text.starts_with("   ") {
    :row_of_face
  } else if text.starts_with("You lift ") or text.starts_with("She lifts ") {
    sees = if is_yours { "You lift yourself, and see " } else { "She lifts herself, and sees " }
    :look(Look { is_yours, sights: read_sights(between(text, sees, ".")) })
  } else if text.starts_with("  (She forgets ") {
    told = between(text, "forgets ", ".)")
    (action, some(hour)) = told.cut_text(", hour ") else panic("no hour")
    :forgetting(read_event(hour, action))
  } else {
    :other
  }
}

// Reads words such as "3 goes to 6, and 4 5 6 slide to 3 4 5".
fn read_rotation(text: Str, is_yours: Bool) -> Shuffle {
  (carry, some(slide)) = text.cut_text(", and ") else panic("nothing slides")
  [from, to] = numbers_in(carry) else panic("nothing is carried")
  (sliding, some(slid)) = slide.cut_text(" slide to ") else panic("they slide nowhere")
  Shuffle {
    is_yours,
    action: :rotated(from, to),
    from: [from] + numbers_in(sliding),
    to: [to] + numbers_in(slid),
  }
}

fn read_cell(word: Str) -> Cell? {
  match word {
    "[#]" => :shown(:stone)
    "(?)" => :suspected
    "~~~" => :blank
    _ if word.starts_with("(") => :shown(:egg(between(word, "(", ")")))
    else => none
  }
}

pub fn read_face(rows: [Text]) -> Face {
  cells = rows.join(" ").words().filter_map(read_cell)
  expect rows.size == rows_in_face and cells.size == reading_order.size

  var face = Face()
  for at, place in reading_order { face[place] = cells[at] }
  face
}

// Reads a line such as "She points at 3: a stone."
fn read_pointing(text: Str) -> Sight {
  read_sight("{between(text, ": ", ".")} at {numbers_in(text)[0]}")
}

fn read_entry(text: Str) -> Entry {
  is_held = text.starts_with("  HELD ")
  dated = between(text, if is_held { "  HELD    hour " } else { "  forgot  hour " }, "")
  (hour, some(action)) = dated.trim_suffix(" (only heard)").cut_text(": ") else panic("no event")
  Entry { event: read_event(hour, action), is_held, is_only_heard: text.ends_with(" (only heard)") }
}

fn lines_of(text: Str) -> List<Text> { text.lines().map(line => copy line) }

fn paragraphs(text: Str) -> List<List<Text>> { text.split_text("\n\n").map(lines_of) }

// The transcript has to hold just one night, as it does for `read_dawn`.
pub fn read_night(transcript: Str) -> Night {
  (opening, some(rest)) =
    transcript.cut_text("\n\nDusk falls, and she settles over her eggs.\n") else panic("no dusk")
  Night {
    dusk: read_face(lines_of(opening).last_items(rows_in_face)),
    lines: lines_of(rest.cut_text("== Dawn ==\n").0),
    dawn: read_dawn(rest),
  }
}

pub fn read_dawn(transcript: Str) -> Dawn {
  (_, some(ending)) = transcript.cut_text("== Dawn ==\n") else panic("no dawn")
  [pointing, drawing, [_legend], comparison, listing, last_lines] =
    paragraphs(ending) else panic("dawn has other paragraphs")
  rows = drawing[1..]
  Dawn {
    pointed: pointing.map(read_pointing),
    caption: drawing[0],
    real: read_face(rows.map(row => copy row[..left_face_width])),
    remembered: read_face(rows.map(row => copy row[left_face_width..])),
    comparison,
    entries: listing[1..].map(read_entry),
    haul: last_lines[0],
    closing: last_lines[1..],
  }
}
