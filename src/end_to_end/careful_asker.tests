// A player who works out what the computer must be holding from the lines that were printed, and so
// what `mind` should say. It uses none of the game's code, and knows nothing that the player wasn't
// told, so an answer that it predicts has given no secret away.
import ./careful_player { numbers_in }

type Memory { line: Text, fades_from: Int }

type Opponent { role: Text = "", limit: Int = 0, hour: Int = 0, held: List<Memory> = [] }

fn Opponent.remember(edit self, words: Str, lingers: Bool = false) {
  if @held.size == @limit {
    var faintest = 0
    for at, memory in @held {
      if memory.fades_from < @held[faintest].fades_from { faintest = at }
    }

    _ = @held.remove(faintest)
  }

  fades_from = if lingers { @hour + 2 } else { @hour }
  @held.push(Memory { line: "  hour {@hour}: {words}\n", fades_from })
}

fn Opponent.follow(edit self, line: Str) {
  numbers = numbers_in(line.replace(",", ""))
  if line.starts_with("You are the ") {
    role = if line.starts_with("You are the mother.") { "thief" } else { "mother" }
    self = Opponent { role, limit: numbers[0] }
  } else if line.starts_with("== Hour ") {
    @hour = numbers[0]
  } else if line.starts_with("You trade ") or line.starts_with("The thief trades ") {
    @remember("the trade of {numbers[0]} and {numbers[1]}")
  } else if line.contains(" an arc: ") {
    @remember("the rotation from {numbers[0]} to {numbers[1]}")
  } else if line.starts_with("Clack!") {
    @remember("the clack of a stone", lingers: @role == "thief")
  } else if line.starts_with("You lift ") or line.starts_with("She lifts ") {
    sights = line.words().list()[5..].join(" ").trim_suffix(".")
    @remember("the sight of {sights}", lingers: sights.contains("stone"))
  }
}

fn Opponent.answer(self) -> Text {
  heading = match @held.size {
    0 => "no memories."
    1 => "1 memory, of at most {@limit.with_commas()}:"
    else => "{@held.size} memories, of at most {@limit.with_commas()}:"
  }

  "The {@role} holds {heading}\n{@held.map(memory => memory.line).join("")}"
}

// Given a transcript, returns what it would be with `mind` typed this often at every question.
pub fn with_answers(transcript: Str, times: Int) -> Text {
  var opponent = Opponent {}, expected = ""
  for line in transcript.lines() {
    opponent.follow(line)
    expected.add("{line}\n")
    if line.contains("? (") {
      answer = if line.starts_with("Ready for night ") { "" } else { opponent.answer() }
      expected.add("{answer}{line}\n".repeat(times))
    }
  }

  expected
}
