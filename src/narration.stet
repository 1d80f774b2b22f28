// What the player is told during the night.
import ./drawing
import ./duel { Duel, Mind, Report }
import ./game { Action, Game, Hour, Refusal, Role, Sight }
import ./nest { Thing }
import ./ring { Place, Shuffle }

const title = "STONES IN THE EGG RING"

pub const rules = """
  An oviraptor broods twelve eggs in a ring. In each of the night's seven hours:

    1. The thief shuffles twice under her feathers, and she feels each move.
         rotate 3 6    carries 3 to 6, and 4 5 6 slide back (up to four places)
         trade 12 1    exchanges two neighbors
    2. The thief may swap something it shuffled that hour for a stone, but not two
       hours running, nor in the last. She hears the clack, but can't tell where.
         swap 5        or pass
    3. She lifts herself off three places, and both of them see what's there.
         look 5        uncovers 4 5 6

  At dawn she points at three places. If she misses any stone, the thief wins.
         point 2 5 9

  The numbers alone will do for any move. You can also type help or quit.
  Type mind to see what the computer remembers just now.
  """

pub const role_question = "Will you be the mother or the thief?"

fn briefing(duel: Duel) -> Text {
  """
    You are the {duel.player}. The {duel.player.opponent()} holds at most {memories(duel.memory.limit)}.
    Each shuffle, swap or look takes one. Old ones fade first, but stones linger.
    """
}

pub fn opening(instructions: Str) -> Text { "{title}\n\n{instructions}" }

pub fn help(instructions: Str, duel: Duel) -> Text { "{instructions}\n\n{briefing(duel)}" }

pub fn dusk(duel: Duel) -> Text {
  face = drawing.clock_face(place => drawing.cell(Thing.egg(duel.game.dusk.at(place)))).join("\n")
  "{briefing(duel)}\n\n{face}\n\nDusk falls, and she settles over her eggs."
}

pub fn memories(count: Int) -> Text { count.with_noun("memory", "memories") }

pub fn numbers(places: [Place]) -> Text { places.map(place => "{place}").join(" ") }

pub fn name(thing: Thing) -> Text {
  match thing {
    :egg(egg) => "egg {drawing.letter(egg)}"
    :stone => "a stone"
  }
}

table scenery(hour: Hour) -> Str {
  1 => "The sand is still warm."
  2 => "The moon clears the dunes."
  3 => "A cold wind ruffles her feathers."
  4 => "Midnight. Something howls, far off."
  5 => "Clouds drift over the moon."
  6 => "The darkest hour, and the last for a swap."
  7 => "The east is gray. It's too light to steal."
}

pub fn hour_heading(hour: Hour) -> Text {
  "\n== Hour {hour} of {game.hour_count} == {scenery(hour)}"
}

pub fn prompt(night: Game) -> Text {
  require night.phase is not :over(_)

  match night.phase {
    :first_shuffle => "Your first shuffle? (rotate A B, or trade A B)"
    :second_shuffle => "Your second shuffle? (rotate A B, or trade A B)"
    :swapping => "Leave a stone at one of {numbers(night.swappable_places())}? (swap N, or pass)"
    :looking => "Where do you lift yourself? (look N)"
    :pointing => "The sun is rising. Where are the stones? (point A B C)"
    :over(_) => never
  }
}

pub fn refusal(reason: Refusal) -> Text {
  match reason {
    :out_of_turn => "It isn't the time for that move."
    :not_shuffled(place) => "You didn't shuffle {place} this hour, so she would notice."
    :repeated_place => "Point at three different places."
  }
}

// Names an action in a few words, for a list of memories.
pub fn summary(action: Action) -> Text {
  match action {
    :shuffled(shuffle) if shuffle.is_trade() => "the trade of {shuffle.from} and {shuffle.to}"
    :shuffled(shuffle) => "the rotation from {shuffle.from} to {shuffle.to}"
    :swapped(taken) => "the swap of {sighting(taken)} for a stone"
    :clacked => "the clack of a stone"
    :looked(sights) => "the sight of {sightings(sights)}"
  }
}

fn sighting(sight: Sight) -> Text { "{name(sight.thing)} at {sight.place}" }

fn sightings(sights: [Sight]) -> Text { sights.map(sighting).join(", ") }

// This is given a Report and not the Duel, so that it can't let a secret slip.
pub fn tell(report: Report, player: Role) -> Text {
  told = match report.event.action {
    :shuffled(shuffle) => tell_shuffle(shuffle, player)
    :swapped(taken) if taken.thing is :stone => "Clack! You've stolen back one of your own stones."
    :swapped(taken) => "Clack! You leave a stone at {taken.place}, and steal {name(taken.thing)}."
    :clacked => "Clack! A stone has been slipped into one of the places just shuffled."
    :looked(sights) => tell_look(sights, player)
  }

  forgotten = report.forgotten else return told
  "{told}\n  (She forgets {summary(forgotten.action)}, hour {forgotten.hour}.)"
}

fn tell_shuffle(shuffle: Shuffle, player: Role) -> Text {
  if shuffle.is_trade() {
    trades = if player is :thief { "You trade" } else { "The thief trades" }
    return "{trades} {shuffle.from} and {shuffle.to}."
  }

  rotates = if player is :thief { "You rotate" } else { "The thief rotates" }
  arc = shuffle.arc()
  slide = "{numbers(arc[1..])} slide to {numbers(arc[..arc.size - 1])}"
  "{rotates} an arc: {shuffle.from} goes to {shuffle.to}, and {slide}."
}

fn tell_look(sights: [Sight], player: Role) -> Text {
  sees = if player is :mother {
    "You lift yourself, and see"
  } else {
    "She lifts herself, and sees"
  }

  face = drawing.clock_face(place => {
    drawing.cell(sights.first_where(sight => sight.place == place)?.thing)
  })

  "\n{face.join("\n")}\n\n{sees} {sightings(sights)}."
}

// Like `tell`, this isn't given the Duel.
pub fn tell_mind(mind: Mind) -> Text {
  if mind.held.is_empty() { return "The {mind.role} holds no memories." }

  limit = mind.limit.with_commas()
  lines = mind.held.map(event => "  hour {event.hour}: {summary(event.action)}")
  "The {mind.role} holds {memories(mind.held.size)}, of at most {limit}:\n{lines.join("\n")}"
}
