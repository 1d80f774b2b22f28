// Nights for tests to type, with a slash between the lines.
import ../game { Role }
import ../narration
import ../ring { Place, Shuffle }

pub fn repeated(typed: Str, times: Size) -> Text { List.filled(times, copy typed).join(" / ") }

// With seed 2, these looks end with stones at 3, 6 and 8.
pub const watchful_night = "1 / 2 / 2 / 6 / 3 / 12 / 11"

// This thief undoes each trade, and never swaps.
pub const idle_night = repeated("1 2 / 2 1 / pass", 6) + " / 1 2 / 2 1"

// This thief's third swap is of a stone for a stone.
pub const greedy_night = repeated("1 4 / 7 10 / swap 2 / 1 4 / 7 10", 3) + " / 1 4 / 7 10"

// With seed 7, this thief has the mother imagine four stones, and miss the one at 12.
pub const sly_night = "12 3 / 6 8 / pass / 12 3 / 6 8 / swap 12 / 12 3 / 6 8 / 12 3 / 6 8 / "
  + "swap 3 / 12 3 / 6 8 / 12 3 / 6 8 / swap 8 / 12 3 / 6 8"

// A test that takes one of these types as a parameter is given drawn moves.
pub data MothersNight { looks: [Place; 7], pointed: Place }

pub fn MothersNight.typed(self) -> Text {
  looks = @looks.map(place => "look {place}").join(" / ")
  "{looks} / point {narration.numbers(game.uncovered(@pointed))}"
}

pub data ThiefsNight { shuffles: [(Shuffle, Shuffle); 7], wants_swap: [Bool; 6] }

// The last hour has no swap. In the hour after one, a swap or a pass is refused, and the night goes
// on.
pub fn ThiefsNight.typed(self) -> Text {
  var lines = List<Text>()
  for at, (first, second) in @shuffles {
    lines.push("rotate {first.from} {first.to} / rotate {second.from} {second.to}")
    if @wants_swap.get(at) is some(wants_swap) {
      lines.push(if wants_swap { "swap {first.to}" } else { "pass" })
    }
  }

  lines.join(" / ")
}

pub data Round { as_mother: MothersNight, as_thief: ThiefsNight }

fn Round.typed(self, first_role: Role) -> Text {
  match first_role {
    :mother => "{@as_mother.typed()} / next / {@as_thief.typed()}"
    :thief => "{@as_thief.typed()} / next / {@as_mother.typed()}"
  }
}

pub fn typed_match(rounds: [Round], first_role: Role) -> Text {
  rounds.map(round => round.typed(first_role)).join(" / next / ")
}
