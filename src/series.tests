import ./ring { Shuffle }

// Plays a night in which stones are left at 1, 2 and 3, and the mother misses this many of them.
fn Series.play_night(edit self, missed: Int) {
  var duel = @begin_night()
  expect duel.memory.held.is_empty() and duel.game.nest.stone_places().is_empty()
  for hour in 1..=7 {
    place = (hour + 1) / 2
    for _ in 0..2 {
      _ = duel.play(:shuffle(Shuffle { from: place, to: place + 1 }))
    }

    if duel.game.phase is :swapping { _ = duel.play(:swap(place)) }
    _ = duel.play(:look(9))
  }

  _ = duel.play(:point([missed + 1, missed + 2, missed + 3]))
  expect @end_night(duel).size == 3
}

test "the roles alternate, and each side scores from the other's nest" {
  var series = Series(:thief, 7, 0, rounds: 1)
  expect series.begin_night().player == :thief
  series.play_night(missed: 2)
  expect series.score() == Score { player: 2, computer: 0 } and not series.is_over()
  expect series.begin_night().player == :mother and series.guarded_nest() == Nest()
  series.play_night(missed: 1)
  expect series.score() == Score { player: 2, computer: 1 } and series.is_over()
  expect series.players_nest.at(1) == :egg(:m) and series.computers_nest.at(1) == :egg(:m)
}

test "the limit follows each round's own score, and not the total" {
  var series = Series(:thief, 7, 0, rounds: 4), limits = List<Int>()
  for missed in [3, 0, 1, 1, 0, 1, 0, 0] {
    limits.push(series.begin_night().memory.limit)
    series.play_night(missed)
  }

  expect limits == [7, 7, 9, 9, 9, 9, 7, 7]
}

test "the limit stops rising from 24, and falling at 1" {
  limits: List<Limit> = [1, 2, 3, 22, 23, 24, 25, Int.max_value()]
  expect limits.map(limit => next_limit(limit, Score { player: 1 }))
    == [3, 4, 5, 24, 25, 24, 25, Int.max_value()]
  expect limits.map(limit => next_limit(limit, Score { computer: 1 }))
    == [1, 1, 1, 20, 21, 22, 23, Int.max_value() - 2]
  expect limits.map(limit => next_limit(limit, Score { player: 2, computer: 2 })) == limits
}

test "there are fresh eggs enough for the longest match, with every stone missed" {
  var series = Series(each(Role.all), 7, 0, rounds: 4)
  while not series.is_over() { series.play_night(missed: 3) }
  expect series.score() == Score { player: 12, computer: 12 }
  expect series.players_nest.at(3) == :egg(:x) and series.computers_nest.at(3) == :egg(:x)
}

test "the first night is the single duel, and no two nights share their luck" {
  var seeds = List<Int>()
  for seed in [Int.min_value(), -1, 0, 1, 2, Int.max_value()] {
    var series = Series(:mother, 7, seed, rounds: 4)
    expect series.begin_night() == Duel(:mother, 7, seed)
    while not series.is_over() {
      seeds.push(series.begin_night().seed)
      series.play_night(missed: 0)
    }
  }

  expect Set.of(seeds).size == 48
}
