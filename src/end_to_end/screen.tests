// Reads what the game prints, so that the careful_ helpers can work with values and not with
// sentences. Like them, it uses none of the game's code.

pub type Thing = egg(letter: Text) | stone

pub data Sight { thing: Thing, place: Int }

// A swap's Sight is of what the thief took away.
pub type Action =
  | traded(Int, Int)
  | rotated(from: Int, to: Int)
  | swapped(Sight)
  | clacked
  | looked(List<Sight>)

// The thing at each place in `from` is said to go to the matching place in `to`.
pub data Shuffle { is_yours: Bool, action: Action, from: List<Int>, to: List<Int> }

pub data Look { is_yours: Bool, sights: List<Sight> }

// What one line says, between dusk and dawn.
pub type Line =
  | briefing(is_mother: Bool, limit: Int)
  | hour(Int)
  | shuffle(Shuffle)
  | clack
  | look(Look)
  | other

pub fn Thing.words(self) -> Text {
  if self is :egg(letter) { "egg {letter}" } else { "a stone" }
}

fn Sight.words(self) -> Text { "{@thing.words()} at {@place}" }

// How the action is put in a list of memories.
pub fn Action.words(self) -> Text {
  match self {
    :traded(first, second) => "the trade of {first} and {second}"
    :rotated(from, to) => "the rotation from {from} to {to}"
    :swapped(taken) => "the swap of {taken.words()} for a stone"
    :clacked => "the clack of a stone"
    :looked(sights) => "the sight of {sights.map(sight => sight.words()).join(", ")}"
  }
}

pub fn numbers_in(text: Str) -> List<Int> {
  text.words().filter_map(word => word.trim_chars(ascii_set(",.:")).to_int())
}

// Returns what comes after the first `start`, and before the `end` that the text must close with.
fn between(text: Str, start: Str, end: Str) -> Text {
  text.cut_text(start).1?.strip_suffix(end) else panic("a line isn't worded as it should be")
}

fn read_sight(text: Str) -> Sight {
  thing: Thing = if text.words().list() is ["egg", letter, ..] { :egg(letter) } else { :stone }
  sight = Sight { thing, place: numbers_in(text)[0] }
  expect sight.words() == text
  sight
}

fn read_sights(text: Str) -> List<Sight> { text.split_text(", ").map(read_sight) }

// This is given one line alone, so it can't tell a player anything before the game has.
pub fn read_line(text: Str) -> Line {
  numbers = numbers_in(text.replace(",", ""))  // A large limit is written with commas.
  is_yours = text.starts_with("You ")
  if text.starts_with("You are the ") {
    :briefing(text.starts_with("You are the mother."), numbers[0])
  } else if text.starts_with("== Hour ") {
    :hour(numbers[0])
  } else if text.starts_with("You trade ") or text.starts_with("The thief trades ") {
    action = Action.traded(numbers[0], numbers[1])
    :shuffle(Shuffle { is_yours, action, from: numbers, to: numbers.reversed() })
  } else if text.starts_with("You rotate ") or text.starts_with("The thief rotates ") {
    :shuffle(read_rotation(between(text, " an arc: ", "."), is_yours))
  } else if text.starts_with("Clack!") {
    :clack
  } else if text.starts_with("You lift ") or text.starts_with("She lifts ") {
    sees = if is_yours { "You lift yourself, and see " } else { "She lifts herself, and sees " }
    :look(Look { is_yours, sights: read_sights(between(text, sees, ".")) })
  } else {
    :other
  }
}

// Reads words such as "3 goes to 6, and 4 5 6 slide to 3 4 5".
fn read_rotation(text: Str, is_yours: Bool) -> Shuffle {
  (carry, some(slide)) = text.cut_text(", and ") else panic("nothing slides")
  [from, to] = numbers_in(carry) else panic("nothing is carried")
  (sliding, some(slid)) = slide.cut_text(" slide to ") else panic("they slide nowhere")
  Shuffle {
    is_yours,
    action: :rotated(from, to),
    from: [from] + numbers_in(sliding),
    to: [to] + numbers_in(slid),
  }
}
