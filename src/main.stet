// stones [mother|thief] [--memory N] [--seed N]
//
// Plays one duel on standard input and output, a whole line at a time.
must not panic

import cli
import io
import ./commands
import ./duel { Duel }
import ./ending
import ./game { Move, Role }
import ./memory { Limit }
import ./narration

claim never uses Duel.play except [make_move]

// A memory duel around a dinosaur's nest. ROLE is mother or thief.
data Options {
  role: Role?,
  memory: Limit = 7,  // the most memories that the computer can hold
  seed: Int?,         // repeat the computer's luck from an earlier duel
}

Options is cli.Cli { role as "ROLE" }

// The player has typed quit, or their input has ended.
type Left {}

fn ask(edit input: io.Reader, question: Str) -> Text {
  Console.print(question)
  line = input.read_line() else fail Left {}
  line.utf8_lossy()
}

fn ask_role(edit input: io.Reader) -> Role {
  loop {
    line = ask(edit input, narration.role_question)
    if commands.is_quit(line) { fail Left {} }
    if commands.parse_role(line) is some(role) { return role }
  }
}

fn make_move(edit duel: Duel, move: Move) {
  // Nothing but its own choice is ever played for the computer.
  proved require if duel.is_computers_turn() { move == duel.computer_move() }

  claim succeeds == (old duel.game).allows(move)
  claim if fails { identical(duel, old duel) }

  if duel.play(move) is some(report) { Console.print(narration.tell(report, duel.player)) }
}

// Keeps asking until the player has made a legal move.
fn take_turn(edit duel: Duel, edit input: io.Reader) {
  require duel.game.phase.mover() == duel.player

  loop {
    line = ask(edit input, narration.prompt(duel.game))
    command = commands.parse(line, duel.game.phase) catch mistake {
      Console.print(mistake.message)
      continue
    }

    match command {
      :help => Console.print(narration.help(duel))
      :quit => fail Left {}
      :move(move) => {
        make_move(edit duel, move) catch reason {
          Console.print(narration.refusal(reason))
          continue
        }

        return
      }
    }
  }
}

fn play(options: Options) {
  var input = io.stdin()
  role = options.role else ask_role(edit input)
  var duel = Duel(role, options.memory, options.seed else Random.below(1_000_000))
  Console.print(narration.opening(duel))
  loop {
    if duel.game.phase is :over(accusation) {
      Console.print(ending.tell(duel, accusation))
      return
    }

    if duel.game.phase is :first_shuffle { Console.print(narration.hour_heading(duel.game.hour)) }

    if duel.is_computers_turn() {
      make_move(edit duel, duel.computer_move()) catch _ { never }
    } else {
      take_turn(edit duel, edit input)
    }
  }
}

fn main() -> u8 {
  options = cli.read<Options>("stones") catch e { return cli.report(e) }
  play(options) catch e {
    match e {
      Left(_) => Console.print("You slip away into the night.")
      io.Error(reason) => return io.report(1, "stones: {reason}")
    }
  }

  0
}
