import ./nest { Thing }
import ./sample_events { looked, shuffled }

test "a full memory drops its oldest event" {
  var memory = Memory(2)
  eggs = looked(1, 2, [:egg(:a), :egg(:b), :egg(:c)])
  expect memory.witness(shuffled(1, 4, 5)) is none
  expect memory.witness(eggs) is none
  expect memory.witness(shuffled(2, 6, 7)) == shuffled(1, 4, 5)
  expect memory.witness(shuffled(2, 8, 9)) == eggs
  expect memory.held == [shuffled(2, 6, 7), shuffled(2, 8, 9)]
}

test "the sight of a stone outlasts the next hour's shuffles, but fades in the end" {
  var memory = Memory(2)
  stone = looked(1, 2, [:egg(:a), :stone, :egg(:c)])
  _ = memory.witness(stone)
  _ = memory.witness(shuffled(2, 2, 5))
  expect memory.witness(shuffled(3, 6, 7)) == shuffled(2, 2, 5)
  expect memory.witness(shuffled(3, 8, 9)) == stone
}

// The hour in which a sight from hour 1 is dropped, in a night that's otherwise dull.
fn hour_forgotten(thing: Thing, limit: Limit) -> Int? {
  sight = looked(1, 2, [:egg(:a), thing, :egg(:c)])
  var memory = Memory(limit)
  _ = memory.witness(sight)
  for hour in 2..=7 {
    eggs = looked(hour, 8, [:egg(:g), :egg(:h), :egg(:i)])
    for event in [shuffled(hour, 7, 8), shuffled(hour, 8, 7), eggs] {
      if memory.witness(event) == sight { return hour }
    }
  }

  none
}

test "the sight of a stone lingers one hour longer than the sight of an egg" {
  expect hour_forgotten(:egg(:b), 7) == 4 and hour_forgotten(:stone, 7) == 5
  expect hour_forgotten(:egg(:b), 12) == 5 and hour_forgotten(:stone, 12) == 6
}

test "a memory of one holds just the latest event" (first: Event, second: Event) {
  var memory = Memory(1)
  _ = memory.witness(first)
  expect memory.witness(second) == first
  expect memory.held == [second]
}
