import ./game { Game, Role }
import ./memory { Limit, Memory }
import ./sample_events { clacked, looked, shuffled, swapped }

// Plays the computer against itself, and returns the winner. It fails if a move is refused.
fn self_play(mother_limit: Limit, thief_limit: Limit, seed: Int) -> Role {
  var night = Game(), mother = Memory(mother_limit), thief = Memory(thief_limit)
  loop {
    if night.phase is :over(accusation) { return night.winner(accusation) }
    memories = if night.phase.mover() == :mother { mother.held } else { thief.held }
    if night.play(choose(memories, night.hour, night.phase, seed)) is some(event) {
      _ = thief.witness(event)
      _ = mother.witness(Role.mother.perceive(event))
    }
  }
}

fn mother_wins_of_100(limit: Limit) -> Int {
  List.filled_by(100, seed => self_play(limit, 7, seed)).count(winner => winner is :mother)
}

test "the computer's moves are legal, however little it remembers" (seed: Int) {
  limit: Limit = each(1, 2, 7, 24)
  _ = self_play(limit, limit, seed)
}

test "her memory decides the duel" {
  expect mother_wins_of_100(2) < 20
  expect 40 < mother_wins_of_100(7) < 75
  expect mother_wins_of_100(24) > 85
}

test "she looks where the clack may have come from" (seed: Int) {
  expect choose([shuffled(1, 11, 1), clacked(1)], 1, :looking, seed) == :look(12)
}

test "she points where her memories put the stones" (seed: Int) {
  memories = [looked(6, 2, [:stone, :stone, :stone]), shuffled(7, 3, 6)]
  expect choose(memories, 7, :pointing, seed) is :point(places) and places.sorted() == [1, 2, 6]
}

test "with only part of the night, she still points at a suspect for each clack" (seed: Int) {
  memories = [shuffled(4, 1, 4), clacked(4), shuffled(6, 7, 10), clacked(6)]
  :point(places) = choose(memories, 7, :pointing, seed) else panic("it's dawn")
  expect places.sorted() is [1..=4, 2..=4 | 7..=9, 7..=10]
}

test "the thief doesn't steal a stone that it remembers" (seed: Int) {
  memories = [swapped(2, 4, :egg(:d)), shuffled(4, 4, 5)]
  expect choose(memories, 4, :swapping, seed) == :swap(4)
}

test "the thief passes if it remembers a stone at every place shuffled, rightly or not" (
  seed: Int,
) {
  hour: Hour = each(3, 4)
  memories = [looked(2, 4, [:egg(:c), :stone, :stone]), shuffled(hour, 4, 5)]
  expect choose(memories, hour, :swapping, seed) == :pass
}

test "the thief may steal a stone that it has forgotten" {
  swaps = List.filled_by(20, seed => choose([shuffled(4, 4, 5)], 4, :swapping, seed))
  expect swaps.has(:swap(4)) and swaps.has(:swap(5))
}

// In how many nights of 100 the thief's next shuffle moves what lies at 4.
fn moves_from_4(memories: [Event]) -> Int {
  moves = List.filled_by(100, seed => choose(memories, 2, :first_shuffle, seed))
  moves.count(move => move is :shuffle(shuffle) and shuffle.arc().has(4))
}

test "the thief leaves a secret stone alone, and moves one that she has seen" {
  swap = swapped(1, 4, :egg(:d))
  expect moves_from_4([swap]) < 5
  expect moves_from_4([swap, looked(1, 4, [:egg(:c), :stone, :egg(:e)])]) > 40
}
