// The instructions, --help and the example in README.md.
import server/scenarios
import ../game { Role }
import ../main { play_lines, with_tool }
import ./sample_nights { watchful_night }

const readme: [u8] = embed "../../README.md"

fn too_wide(text: Str) -> List<Text> {
  text.lines().filter(line => line.char_count() > 80).map(line => copy line)
}

test "a match's instructions are printed at the start and by help" with scenarios {
  with_tool(() => {
    transcript =
      play_lines("mother --seed 2 --rounds 1", "{watchful_night} / point 1 2 3 / help / / help")
    for part in transcript.split_text("== Night ") {
      expect part.count("An oviraptor broods") == 1 and part.count("This is a match.") == 1
    }

    expect transcript.count("Ready for night 2?") == 2
    expect transcript.count("You are the mother.") == 1
      and transcript.count("You are the thief.") == 2
  })
}

test "the instructions mention mind wherever they're printed" with scenarios {
  mention = "help or quit.\nType mind to see what the computer remembers just now.\n\n"
  with_tool(() => {
    expect play_lines("thief", "help").count(mention) == 2

    typed = "help / {watchful_night} / point 1 2 3 / help"
    expect play_lines("mother --rounds 1", typed).count(mention) == 3
  })
}

test "a match's instructions say in one short line how the computer's memory changes"
    with scenarios {
  line = "The computer's memory grows if you win a round, and shrinks if you lose one."
  with_tool(() => {
    expect play_lines("mother --seed 1 --rounds 1", "help / quit").count("\n{line}\n") == 2
  })
}

test "--help gives the least memory and the default in one short line" with scenarios {
  with_tool(() => {
    expect play_lines("--help", "").contains(
      "\n  --memory N  the most memories the computer holds (at least 1) (7 by default)\n"
    )
  })
}

test "every line of --help fits in 80 columns" with scenarios {
  with_tool(() => { expect too_wide(play_lines("--help", "")) == [] })
}

test "every line of the instructions fits in 80 columns" with scenarios {
  role = each(Role.all)
  limit = each(1, 7, Int.max_value())
  rounds = each("", " --rounds 1")
  with_tool(() => {
    transcript = play_lines("{role} --seed 1 --memory {limit}{rounds}", "help / quit")
    expect transcript.count("An oviraptor broods") == 2
    expect too_wide(transcript) == []
  })
}

test "the example in README.md runs as shown" with scenarios {
  page = readme.utf8_lossy()
  (_, some(section)) = page.cut_text("## An example\n\nRun `tmp/main ") else panic("no example")
  arguments = section.cut('`').0
  shown = section.cut_text("\n## ").0
    .lines()
    .filter(line => line.is_empty() or line.starts_with("    "))
    .map(line => copy line.trim_prefix("    "))
  typed = shown.filter_map(line => line.strip_prefix("> ")).join(" / ")
  printed = shown.filter(line => not line.starts_with("> ")).join("\n")
  with_tool(() => {
    expect play_lines(arguments, typed).ends_with("over her eggs.\n\n{printed.trim()}\n")
  })
}
