// A game between the player and the computer, and what each of them gets to know of it.
import ./computer
import ./game { Accusation, Event, Game, Move, Role }
import ./memory { Limit, Memory }
import ./nest { Nest }
import ./picture
import ./replay
import ./ring { Place }

pub type Duel {
  pub readonly player: Role,
  pub readonly seed: Int,
  pub readonly game: Game,
  pub readonly memory: Memory,
}
  // As the mother, the computer is never told where a swap was.
  claim if @player is :thief {
    every event in @memory.held { event.action is not :swapped(_) }
  }

  // It holds only what really happened, in order, and always holds the latest event.
  claim memory.is_in_order(@memory.held)
  claim every held in @memory.held {
    any event in @game.history { held == @player.opponent().perceive(event) }
  }
  claim if @game.history.last() is some(event) {
    @memory.held.last() == @player.opponent().perceive(event)
  }

  // It forgets no more than it must, and nothing at all while there's room.
  claim @memory.held.size == min(@memory.limit, @game.history.size)
  claim if @game.history.size <= @memory.limit {
    @memory.held == @game.history.map(event => @player.opponent().perceive(event))
  }

// What the player learns from a move: what happened, and what that pushed out of the computer's
// memory.
pub data Report { event: Event, forgotten: Event? }

// What the player learns by asking what the computer remembers.
pub data Mind { role: Role, limit: Limit, held: List<Event> }

pub fn Duel.new(player: Role, limit: Limit, seed: Int, take laid: Nest = Nest()) -> Duel {
  proved require laid.stolen.is_empty()

  claim result.memory.limit == limit and result.memory.held.is_empty()
  claim result.player == player and result.seed == seed and result.game == Game(laid)

  Duel { player, seed, game: Game(laid), memory: Memory(limit) }
}

pub fn Duel.is_computers_turn(self) -> Bool { @game.phase.mover() == @player.opponent() }

pub fn Duel.computer_move(self) -> Move {
  require @is_computers_turn()

  // However little it remembers, its move is never refused.
  claim @game.allows(result)
  claim never panics
  claim terminates

  // She points by all that she holds.
  claim if result is :point(accusation) and picture.imagine(@memory.held) returns imagined {
    computer.follows_picture(accusation, imagined)
  }

  // If she has forgotten nothing, she never points at three places that can't win.
  claim if result is :point(accusation) and @memory.held.size == @game.history.size {
    computer.could_win(accusation, @memory.held, @game.dusk)
  } by {
    game.mother_can_always_win(@game)
    prove replay.is_her_account(@memory.held, @game.dusk, @game.history)
    prove any winning: Accusation { computer.wins(winning, @game.dusk, @game.history) }
  }

  // The thief never swaps a place where it remembers a stone, so it takes an egg unless it has
  // forgotten something.
  claim if result is :swap(place) and picture.imagine(@memory.held) returns imagined {
    not imagined.at(place).is_stone()
  }

  claim if result is :swap(place) and @memory.held.size == @game.history.size {
    @game.nest.at(place) is :egg(_)
  } by {
    if result is :swap(place) { is_never_wrong_unless_it_forgets(self, place) }
  }

  computer.choose(@memory.held, @game.hour, @game.phase, @seed)
}

// The computer never acts on a memory that it has dropped. Given the same turn, seed and held
// memories, it makes the same move, whatever else has happened and whatever the nest holds.
pub proof fn acts_only_on_held_memories(a: Duel, b: Duel) {
  require a.is_computers_turn() and b.is_computers_turn()
  require a.game.hour == b.game.hour and a.game.phase == b.game.phase and a.seed == b.seed
  require a.memory.held == b.memory.held

  claim a.computer_move() == b.computer_move()
}

// A computer that has forgotten nothing is never wrong about the nest, and has remembered or
// suspects every stone. With room for the longest night, that's always so.
pub proof fn is_never_wrong_unless_it_forgets(duel: Duel, place: Place) {
  require duel.memory.held.size == duel.game.history.size or duel.memory.limit >= game.max_events

  claim if picture.imagine(duel.memory.held) returns imagined {
    spec belief = imagined.at(place)
    spec real = duel.game.nest.at(place)
    belief.is_in_doubt() or belief.thing() == real or (belief.glimpse is none and real is :egg(_))
  }

  // The thief is never in doubt, so it knows just where the stones are.
  claim if duel.player is :mother and picture.imagine(duel.memory.held) returns imagined {
    imagined.at(place).is_stone() == (duel.game.nest.at(place) is :stone)
  }

  prove replay.is_whole_account(duel.memory.held, duel.game.dusk, duel.game.history)
}

// The player sees each memory as their own role would, or the thief's would give its swaps away.
pub fn Duel.mind(self) -> Mind {
  claim result.role != @player and result.limit == @memory.limit

  // It has just the memories that are held, in order, and only a swap is disguised, as its clack.
  claim result.held.size == @memory.held.size
  claim every at, event in @memory.held {
    result.held[at]
      == if event.action is :swapped(_) {
        Event { hour: event.hour, action: :clacked }
      } else {
        event
      }
  }

  // It gives no secret away. Each is an event of tonight, as the mother herself perceived it.
  claim every shown in result.held { shown.action is not :swapped(_) }
  claim every shown in result.held {
    any event in @game.history { shown == Role.mother.perceive(event) }
  }

  held = @memory.held.map(event => @player.perceive(event))
  Mind { role: @player.opponent(), limit: @memory.limit, held }
}

// Whether they agree on all that's fixed at dusk.
pub spec fn Duel.is_same_night(self, other: Duel) -> Bool {
  @player == other.player
    and @seed == other.seed
    and @memory.limit == other.memory.limit
    and @game.dusk == other.game.dusk
    and @game.nest.lost == other.game.nest.lost
}

// Makes a move for whoever's turn it is. Returns none if there was nothing to see or hear.
pub fn Duel.play(edit self, move: Move) -> Report? {
  claim if fails { identical(self, old self) }
  claim succeeds == (old @game).allows(move)
  claim if succeeds { (old @game).leads_to(move, @game.hour, @game.phase) }
  claim @is_same_night(old self)

  // The move that was asked for is made, and both sides learn of it, each as its role perceives it.
  claim if succeeds and result is some(report) {
    @game.history.last() is some(event)
      and @game.history == old @game.history + [event]
      and game.carries_out(event.action, move)
      and game.is_true_to(event.action, old @game.nest, @game.nest)
      and report.event == @player.perceive(event)
      and @memory.held.last() == @player.opponent().perceive(event)
  }

  // Only passing and pointing go unreported, and they leave no trace.
  claim if succeeds and result is none {
    move is :pass | :point(_)
      and @memory == old @memory
      and @game.nest == old @game.nest
      and @game.history == old @game.history
  }

  // In either role, the computer takes the event in just once, and drops at most one memory for it.
  claim if succeeds and result is not none {
    spec kept = @memory.held[..@memory.held.size - 1]
    kept == old @memory.held
      or any at in 0..(old @memory.held).size { kept == (old @memory.held).without(at) }
  }

  // As the thief, the player is told of just the memory that she drops, if she drops one.
  claim if succeeds and @player is :thief and result is some(report) {
    spec kept = @memory.held[..@memory.held.size - 1]
    if report.forgotten is some(dropped) {
      any at, event in old @memory.held {
        event == dropped and kept == (old @memory.held).without(at)
      }
    } else {
      kept == old @memory.held
    }
  }

  // A dropped memory never comes back: all that can be new is what has just happened.
  claim every event in @memory.held {
    (old @memory.held).has(event)
      or (@game.history.get(old @game.history.size) is some(latest)
        and event == @player.opponent().perceive(latest))
  }

  // As the mother, the player is never told where a swap was. What the thief forgets might be one.
  claim if succeeds and @player is :mother and result is some(report) {
    report.event.action is not :swapped(_) and report.forgotten is none
  }

  event = try @game.play(move)
  forgotten = @memory.witness(@player.opponent().perceive(event))
  Report {
    event: @player.perceive(event),
    forgotten: if @player is :thief { forgotten } else { none },
  }
}
