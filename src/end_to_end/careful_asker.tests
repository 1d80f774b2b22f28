// A player who works out what the computer must be holding from the lines that were printed, and so
// what `mind` should say. It uses none of the game's code, and knows nothing that the player hasn't
// been told so far, so an answer that it predicts has given no secret away.
import ./screen { Action, Line }

type Memory { line: Text, fades_from: Int }

type Opponent { role: Text = "", limit: Int = 0, hour: Int = 0, held: List<Memory> = [] }

fn Opponent.remember(edit self, action: Action, lingers: Bool = false) {
  if @held.size == @limit {
    var faintest = 0
    for at, memory in @held {
      if memory.fades_from < @held[faintest].fades_from { faintest = at }
    }

    _ = @held.remove(faintest)
  }

  fades_from = if lingers { @hour + 2 } else { @hour }
  @held.push(Memory { line: "  hour {@hour}: {action.words()}\n", fades_from })
}

fn Opponent.follow(edit self, line: Line) {
  match line {
    :briefing(is_mother, limit) => {
      self = Opponent { role: if is_mother { "thief" } else { "mother" }, limit }
    }
    :hour(hour) => @hour = hour
    :shuffle(shuffle) => @remember(shuffle.action)
    :clack => @remember(:clacked, lingers: @role == "thief")
    :look(look) => {
      @remember(:looked(look.sights), lingers: look.sights.any(sight => sight.thing is :stone))
    }
    :row_of_face | :forgetting(_) | :other => {}
  }
}

fn Opponent.answer(self) -> Text {
  heading = match @held.size {
    0 => "no memories."
    1 => "1 memory, of at most {@limit.with_commas()}:"
    else => "{@held.size} memories, of at most {@limit.with_commas()}:"
  }

  "The {@role} holds {heading}\n{@held.map(memory => memory.line).join("")}"
}

// Given a transcript, returns what it would be with `mind` typed this often at every question.
pub fn with_answers(transcript: Str, times: Int) -> Text {
  var opponent = Opponent {}, expected = ""
  for line in transcript.lines() {
    opponent.follow(screen.read_line(line))
    expected.add("{line}\n")
    if line.contains("? (") {
      answer = if line.starts_with("Ready for night ") { "" } else { opponent.answer() }
      expected.add("{answer}{line}\n".repeat(times))
    }
  }

  expected
}
