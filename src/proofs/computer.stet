// Why a mother who has forgotten nothing can always cover the stones without leaving her ranking.
part of computer

spec fn is_ranking(ranked: [Place], imagined: Picture) -> Bool {
  ranked.size == ring.place_count
    and (every place: Place { ranked.has(place) })
    and every at, place in ranked {
      every earlier in ranked[..at] {
        earlier != place and suspicion(imagined.at(earlier)) >= suspicion(imagined.at(place))
      }
    }
}

// The last position before `end` that has a stone, or `least` if there's none after that.
spec fn last_stone(ranked: [Place], stones: Stones, least: Int, end: Int) -> Int {
  require 0 <= least < end <= ranked.size

  claim least <= result < end
  claim result == least or stones.at(ranked[result])
  claim every at in result + 1..end { not stones.at(ranked[at]) }

  if end - 1 == least or stones.at(ranked[end - 1]) { return end - 1 }
  last_stone(ranked, stones, least, end - 1)
}

// Takes the stones from the end of the ranking, and fills up from its start. `winning` shows that
// there are at most three.
spec fn choice_for(
  stones: Stones,
  ranked: [Place],
  imagined: Picture,
  winning: Accusation,
) -> Accusation {
  opaque

  require is_ranking(ranked, imagined) and finds_all(winning, stones)
  require every place: Place {
    imagined.at(place).is_in_doubt() or imagined.at(place).is_stone() == stones.at(place)
  }

  claim has_no_repeats(result) and may_replace(result, [ranked[0], ranked[1], ranked[2]], imagined)
  claim finds_all(result, stones)

  c = last_stone(ranked, stones, 2, ring.place_count)
  b = last_stone(ranked, stones, 1, c)
  a = last_stone(ranked, stones, 0, b)
  prove every at in 0..a { not stones.at(ranked[at]) }
  [ranked[a], ranked[b], ranked[c]]
}

proof fn keeps_to_picture(choice: Accusation, ranked: [Place], imagined: Picture) {
  require is_ranking(ranked, imagined)
  require has_no_repeats(choice)
  require may_replace(choice, [ranked[0], ranked[1], ranked[2]], imagined)

  claim follows_picture(choice, imagined)
}

// If she has forgotten nothing, the real stones are among the possible, and `choice_for` finds
// them. So her own choice finds some possible stones, and wins a night that leaves those.
proof fn keeps_hope(
  chosen: Accusation,
  choices: [Accusation],
  possible: [Stones],
  ranked: [Place],
  imagined: Picture,
  memories: [Event],
) {
  require imagined == picture.imagine(memories) and possible == deduction.possible_stones(memories)
  require is_ranking(ranked, imagined)
  require every choice: Accusation {
    if has_no_repeats(choice) and may_replace(choice, [ranked[0], ranked[1], ranked[2]], imagined) {
      choices.has(choice)
    }
  }

  require every choice in choices {
    if any stones in possible { finds_all(choice, stones) } {
      any stones in possible { finds_all(chosen, stones) }
    }
  }

  claim is_hopeful(chosen, memories)

  prove every dusk: Layout, history: List<Event>, winning: Accusation {
    if replay.is_her_account(memories, dusk, history) and wins(winning, dusk, history) {
      any stones in possible { finds_all(chosen, stones) }
    }
  } by {
    prove every stones in possible {
      if deduction.are_left_by(stones, dusk, history) {
        any choice in choices { finds_all(choice, stones) }
      }
    } by {
      prove choices.has(choice_for(stones, ranked, imagined, winning))
    }
  }

  prove every dusk: Layout, stones: Stones {
    if deduction.could_be_left(stones, memories, dusk) and finds_all(chosen, stones) {
      could_win(chosen, memories, dusk)
    }
  }
}
