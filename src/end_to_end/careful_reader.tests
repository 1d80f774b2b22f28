// A reader who works out the remembered nest from the memories that the ending marks as held, and
// checks all that the ending says of it. It uses none of the game's code.
import ./careful_player { cells_in, numbers_in, reading_order }

const stone = "[#]"
const blank = "~~~"
const suspected = "(?)"

// What was last seen of a thing, as it's drawn, and the hours in which it may have been swapped.
type Note { cell: Text = blank, shuffled_in: Int = 0, clacks: List<Int> = [] }

type Notes { by_place: Map<Int, Note> }

fn cell_of(name: Str) -> Text {
  if name.cut_text("egg ").1 is some(rest) { "({rest.first_bytes(1)})" } else { stone }
}

fn name_of(cell: Str) -> Text {
  if cell == stone { "a stone" } else { "egg {cell.trim_chars(ascii_set("()"))}" }
}

fn Notes.carry(edit self, from: Int, to: Int, hour: Int) {
  step = if (to - from).floor_mod(12) < 6 { 1 } else { -1 }
  carried = @by_place[from]
  var place = from
  while place != to {
    next = (place - 1 + step).floor_mod(12) + 1
    @by_place[place] = Note { ..@by_place[next], shuffled_in: hour }
    place = next
  }

  @by_place[to] = Note { ..carried, shuffled_in: hour }
}

fn Notes.see(edit self, place: Int, cell: Str) {
  expected = @by_place[place]
  for _, edit note in @by_place {
    if cell != stone and note.cell == cell { note.cell = blank }
    if cell == stone and expected.cell != stone and expected.clacks is [explained] {
      note.clacks.retain(clack => clack != explained)
    }
  }

  @by_place[place] = Note { cell }
}

fn Notes.read(edit self, memory: Str) {
  numbers = numbers_in(memory)
  (hour, places) = (numbers[0], numbers[1..])
  if memory.ends_with("(only heard)") {
    for _, edit note in @by_place {
      if note.shuffled_in == hour { note.clacks.push(hour) }
    }
  } else if memory.contains("the swap of") {
    @see(places[0], cell_of(memory))
    @see(places[0], stone)
  } else if memory.contains("the sight of") {
    for at, sight in memory.split(',').list() { @see(places[at], cell_of(sight)) }
  } else {
    @carry(places[0], places[1], hour)
  }
}

fn Notes.cell(self, place: Int) -> Text {
  note = @by_place[place]
  if note.cell == stone or note.clacks.is_empty() { note.cell } else { suspected }
}

// The two drawings only tell what was thought of each place. The thing that really lies there may
// be remembered somewhere else, so a remark mustn't say more.
fn remark(real: Str, remembered: Str) -> Text? {
  if remembered != real and remembered != blank and remembered != suspected {
    return "but was remembered as {name_of(remembered)}"
  }

  if real != stone { return none }
  if remembered == blank { return "which wasn't known to be there" }
  if remembered == suspected {
    "which was only suspected to be there"
  } else {
    "just as remembered"
  }
}

pub fn expect_true_comparison(transcript: Str, is_mother: Bool) {
  (_, some(ending)) = transcript.cut_text("== Dawn ==\n") else panic("no dawn")
  lines = ending.lines()
  var notes = Notes { by_place: Map.of(reading_order, place => (place, Note {})) }
  for line in lines {
    if line.starts_with("  HELD") { notes.read(line) }
    expect line.ends_with("(only heard)") == (line.contains("the swap of") and not is_mother)
  }

  expect lines[4].ends_with("AS THE {if is_mother { "THIEF" } else { "MOTHER" }} REMEMBERED IT")
  real = lines[5..14].flat_map(line => cells_in(line[..38]))
  remembered = lines[5..14].flat_map(line => cells_in(line[38..]))
  expect remembered == reading_order.map(place => notes.cell(place))

  var right = 0
  var remarks: List<Text> = List.filled(12, "")
  for at, place in reading_order {
    if real[at] == remembered[at] { right += 1 }
    if remark(real[at], remembered[at]) is some(said) {
      remarks[place - 1] = "  Place {place} holds {name_of(real[at])}, {said}."
    }
  }

  unsure = remembered.count(cell => cell == blank or cell == suspected)
  counts = "Places remembered: {right} right, {12 - right - unsure} wrong, {unsure} unsure."
  remarks.retain(line => not line.is_empty())
  comparison = lines.filter(line => line.contains("Place")).map(line => copy line)
  expect comparison[0] == counts
  expect comparison[1..] == remarks
}

// The thief is told of each memory as she drops it, so those have to be the ones that she lacks at
// dawn.
pub fn expect_true_forgetting(transcript: Str) {
  var told = List<Text>(), lost = List<Text>()
  for line in transcript.lines() {
    if line.starts_with("  (She forgets ") { told.push(line) }
    if line.starts_with("  forgot ") and line.cut_text(": ").1 is some(summary) {
      memory = if summary.ends_with("(only heard)") { "the clack of a stone" } else { summary }
      lost.push("  (She forgets {memory}, hour {numbers_in(line)[0]}.)")
    }
  }

  expect told.sorted() == lost.sorted()
}
