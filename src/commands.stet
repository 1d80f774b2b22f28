// Reads the lines that the player types.
import ./game { Move, Phase, Role }
import ./ring { Place, Shuffle }

// A line that isn't a move. Each question acts on the commands that it offers.
pub type Command = help | mind | score | next | quit

pub table Mistake | message: Str {
  unknown         | "That isn't a move. Type help for the rules, or quit to leave."
  bad_place       | "The places are numbered from 1 to 12."
  bad_rotate      | "Name the two ends of an arc of three or four places, as in: rotate 3 6"
  bad_trade       | "Name two neighbors, as in: trade 12 1"
  bad_swap        | "Name one place, as in: swap 5"
  bad_look        | "Name one place, as in: look 5"
  bad_point       | "Name three places, as in: point 2 5 9"
}

fn words_of(line: Str) -> List<Text> {
  plain = line.lower_ascii().replace(",", " ")
  plain.words().map(word => copy word)
}

pub fn parse_role(line: Str) -> Role? {
  match words_of(line) {
    ["mother" | "m"] => :mother
    ["thief" | "t"] => :thief
    else => none
  }
}

pub fn parse_command(line: Str) -> Command? {
  if line.is_blank() { return :next }
  match words_of(line) {
    ["help" | "h" | "?"] => :help
    ["mind"] => :mind
    ["score"] => :score
    ["next"] => :next
    ["quit" | "q"] => :quit
    else => none
  }
}

// A line of bare numbers is read as the kind of move that the phase calls for.
pub fn parse_move(line: Str, phase: Phase) -> Move {
  words = words_of(line)
  match words {
    ["rotate" | "r", ..] => parse_rotate(words[1..])
    ["trade" | "t", ..] => parse_trade(words[1..])
    ["swap" | "s", ..] => parse_swap(words[1..])
    ["pass"] => :pass
    ["look" | "l", ..] => parse_look(words[1..])
    ["point", ..] => parse_point(words[1..])
    [first, ..] if first.to_int() is not none => match phase {
      :first_shuffle | :second_shuffle => parse_rotate(words)
      :swapping => parse_swap(words)
      :looking => parse_look(words)
      :pointing | :over(_) => parse_point(words)
    }
    else => fail Mistake.unknown
  }
}

fn parse_place(word: Str) -> Place {
  number = word.to_int() else fail Mistake.bad_place
  Place.of(number) else fail Mistake.bad_place
}

// Rotating an arc of two places is allowed, and is the same as trading them.
fn parse_rotate(words: [Text]) -> Move {
  [from, to] = words.map(word => parse_place(word)) else fail Mistake.bad_rotate
  if not (2 <= ring.arc_size(from, to) <= ring.longest_arc) { fail Mistake.bad_rotate }
  :shuffle(Shuffle { from, to })
}

fn parse_trade(words: [Text]) -> Move {
  [from, to] = words.map(word => parse_place(word)) else fail Mistake.bad_trade
  if ring.arc_size(from, to) != 2 { fail Mistake.bad_trade }
  :shuffle(Shuffle { from, to })
}

fn parse_swap(words: [Text]) -> Move {
  [word] = words else fail Mistake.bad_swap
  :swap(parse_place(word))
}

fn parse_look(words: [Text]) -> Move {
  [word] = words else fail Mistake.bad_look
  :look(parse_place(word))
}

fn parse_point(words: [Text]) -> Move {
  [first, second, third] = words.map(word => parse_place(word)) else fail Mistake.bad_point
  :point([first, second, third])
}
