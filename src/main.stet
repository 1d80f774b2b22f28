// stones [mother|thief] [--memory N] [--seed N] [--rounds N]
//
// Plays one duel, or a match of several nights, on standard input and output, a whole line at a
// time.
must not panic

import cli
import io
import ./commands
import ./duel { Duel }
import ./ending
import ./game { Accusation, Move, Role }
import ./memory { Limit }
import ./narration
import ./series { Rounds, Score, Series }
import ./series_narration

claim never uses Duel.play except [make_move]

// A memory duel around a dinosaur's nest. ROLE is mother or thief.
data Options {
  role: Role?,
  memory: Limit = 7,  // the most memories the computer holds
  seed: Int?,         // repeat the computer's luck from an earlier duel
  rounds: Rounds?,    // play a match of this many rounds, of two nights each
}

Options is cli.Cli { role as "ROLE" }

// What a night needs to know of the duel or the match that it's part of. A duel has no score.
data Contest { instructions: Str, score: Score? = none }

// The player has typed quit, or their input has ended.
type Left {}

fn ask(edit input: io.Reader, question: Str) -> Text {
  Console.print(question)
  line = input.read_line() else fail Left {}
  line.utf8_lossy()
}

fn ask_role(edit input: io.Reader) -> Role {
  loop {
    line = ask(edit input, narration.role_question)
    if commands.parse_command(line) == :quit { fail Left {} }
    if commands.parse_role(line) is some(role) { return role }
  }
}

fn make_move(edit duel: Duel, move: Move) {
  // Nothing but its own choice is ever played for the computer. `computer_move` is proved to end
  // without a panic, but a bare call here would have every claim that rests on this one assume so.
  proved require if duel.is_computers_turn() and duel.computer_move() returns chosen {
    move == chosen
  }

  claim succeeds == (old duel.game).allows(move)
  claim if fails { identical(duel, old duel) }
  claim duel.is_same_night(old duel)

  if duel.play(move) is some(report) { Console.print(narration.tell(report, duel.player)) }
}

fn print_score(score: Score) { Console.print(series_narration.score_line(score)) }

// Keeps asking until the player has made a legal move.
fn take_turn(edit duel: Duel, contest: Contest, edit input: io.Reader) {
  require duel.game.phase.mover() == duel.player

  claim duel.is_same_night(old duel)

  // Asking costs nothing. Only a move that was typed is tried, on the duel as the turn found it.
  claim before make_move(tried_on, move) {
    identical(tried_on, old duel) and last commands.parse_move returned typed and typed == move
  }

  claim if succeeds { make_move returned _ } else { identical(duel, old duel) }

  loop {
    line = ask(edit input, narration.prompt(duel.game))
    match commands.parse_command(line) {
      some(:help) => Console.print(narration.help(contest.instructions, duel))
      some(:mind) => Console.print(narration.tell_mind(duel.mind()))
      some(:score) if contest.score is some(score) => print_score(score)
      some(:quit) => fail Left {}
      else => {
        move = commands.parse_move(line, duel.game.phase) catch mistake {
          Console.print(mistake.message)
          continue
        }

        make_move(edit duel, move) catch reason {
          Console.print(narration.refusal(reason))
          continue
        }

        return
      }
    }
  }
}

// Plays from dusk until the mother has pointed.
fn play_night(edit duel: Duel, contest: Contest, edit input: io.Reader) -> Accusation {
  claim if succeeds { duel.game.phase == :over(result) }
  claim duel.is_same_night(old duel)

  loop {
    if duel.game.phase is :over(accusation) { return accusation }
    if duel.game.phase is :first_shuffle { Console.print(narration.hour_heading(duel.game.hour)) }

    if duel.is_computers_turn() {
      make_move(edit duel, duel.computer_move()) catch _ { never }
    } else {
      take_turn(edit duel, contest, edit input)
    }
  }
}

fn play_duel(take duel: Duel, edit input: io.Reader) {
  Console.print(narration.opening(narration.rules))
  Console.print("\n{narration.dusk(duel)}")
  accusation = play_night(edit duel, Contest { instructions: narration.rules }, edit input)
  Console.print(ending.tell(duel, accusation))
  Console.print(ending.verdict(duel, accusation))
}

fn wait_for_next(series: Series, edit input: io.Reader) {
  loop {
    line = ask(edit input, series_narration.ready_question(series))
    match commands.parse_command(line) {
      some(:next) => return
      some(:help) => Console.print(series_narration.instructions)
      some(:score) => print_score(series.score())
      some(:quit) => fail Left {}
      some(:mind) | none => {}
    }
  }
}

fn play_series(edit series: Series, edit input: io.Reader) {
  Console.print(narration.opening(series_narration.instructions))
  while not series.is_over() {
    if series.night() > 1 { wait_for_next(series, edit input) }

    var duel = series.begin_night()
    Console.print(series_narration.dusk(series, duel))
    contest = Contest { instructions: series_narration.instructions, score: series.score() }
    accusation = play_night(edit duel, contest, edit input)
    Console.print(ending.tell(duel, accusation))
    for settled in series.end_night(duel) { Console.print(series_narration.settlement(settled)) }
    print_score(series.score())
  }

  Console.print(series_narration.verdict(series.score(), series.seed))
}

fn play(options: Options) {
  var input = io.stdin()
  role = options.role else ask_role(edit input)
  seed = options.seed else Random.below(1_000_000)
  if options.rounds is some(rounds) {
    var series = Series(role, options.memory, seed, rounds)
    play_series(edit series, edit input) catch Left(left) {
      print_score(series.score())
      fail left
    }
  } else {
    play_duel(Duel(role, options.memory, seed), edit input)
  }
}

fn main() -> u8 {
  options = cli.read<Options>("stones") catch e { return cli.report(e) }
  play(options) catch e {
    match e {
      Left(_) => Console.print("You slip away into the night.")
      io.Error(reason) => return io.report(1, "stones: {reason}")
    }
  }

  0
}
