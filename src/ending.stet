// The ending, which compares the real nest with what the computer remembered.
import ./drawing
import ./duel { Duel }
import ./game { Accusation }
import ./narration { name, numbers }
import ./nest { Nest, Thing }
import ./picture { Belief, Picture }
import ./ring

pub fn tell(duel: Duel, accusation: Accusation) -> Text {
  imagined = picture.imagine(duel.memory.held)
  [
    "\n== Dawn ==\n{pointing(duel, accusation)}",
    nests(duel, imagined),
    comparison(duel.game.nest, imagined),
    recollection(duel),
    haul(duel, accusation),
  ].join("\n\n")
}

fn pointing(duel: Duel, accusation: Accusation) -> Text {
  points = if duel.player is :mother { "You point" } else { "She points" }
  accusation.map(place => "{points} at {place}: {name(duel.game.nest.at(place))}.").join("\n")
}

fn nests(duel: Duel, imagined: Picture) -> Text {
  real = drawing.clock_face(place => drawing.cell(duel.game.nest.at(place)))
  remembered = drawing.clock_face(place => belief_cell(imagined.at(place)))
  computer = duel.player.opponent().name.upper_ascii()
  var text = "            THE REAL NEST                   AS THE {computer} REMEMBERED IT\n"
  for row, line in real { text.add("{line.pad_end(38)}{remembered[row]}\n") }
  text + "\n          (A) egg    [#] stone    (?) suspected    ~~~ no memory"
}

fn belief_cell(belief: Belief) -> Text {
  if belief.is_in_doubt() { "(?)" } else { drawing.cell(belief.thing()) }
}

type Recall = right | wrong(Thing) | suspected | blank

fn recall(real: Thing, belief: Belief) -> Recall {
  if belief.is_in_doubt() { return :suspected }
  remembered = belief.thing() else return :blank
  if remembered == real { :right } else { :wrong(remembered) }
}

// Counts every place, and spells out those that hold a stone or were remembered wrongly.
fn comparison(real: Nest, imagined: Picture) -> Text {
  recalls = ring.places.map(place => recall(real.at(place), imagined.at(place)))
  right = recalls.count(each => each is :right)
  wrong = recalls.count(each => each is :wrong(_))
  var text =
    "Places remembered: {right} right, {wrong} wrong, {recalls.size - right - wrong} unsure."
  for place in ring.places {
    thing = real.at(place)
    remark = match recalls[place - 1] {
      :wrong(remembered) => "but was remembered as {name(remembered)}"
      _ if thing is :egg(_) => continue
      :right => "just as remembered"
      :suspected => "which was only suspected to be there"
      :blank => "which wasn't known to be there"
    }

    text.add("\n  Place {place} holds {name(thing)}, {remark}.")
  }

  text
}

// Tells the whole night, and marks what the computer still held at dawn.
fn recollection(duel: Duel) -> Text {
  computer = duel.player.opponent()
  var unmatched = copy duel.memory.held, lines = List<Text>()

  // The same shuffle can be made twice in an hour. The earlier is dropped first, so match backward.
  for event in reverse duel.game.history {
    is_held = unmatched.last() == computer.perceive(event)
    if is_held { _ = unmatched.pop() }
    mark = if is_held { "HELD   " } else { "forgot " }
    aside = if computer.perceive(event) == event { "" } else { " (only heard)" }
    lines.push("  {mark} hour {event.hour}: {narration.summary(event.action)}{aside}")
  }

  held = narration.memories(duel.memory.held.size)
  "The {computer} held {held} of {lines.size} at dawn:\n{lines.reversed().join("\n")}"
}

fn haul(duel: Duel, accusation: Accusation) -> Text {
  stolen = duel.game.nest.stolen
  loot = if stolen.is_empty() { "none" } else { stolen.map(drawing.letter).join(" ") }
  unfound = duel.game.unfound_stones(accusation)
  missed = if unfound.is_empty() { "none" } else { "at {numbers(unfound)}" }
  "Eggs stolen: {loot}. Stones missed: {missed}."
}

// The last line of a single duel. A night of a match has no winner of its own.
pub fn verdict(duel: Duel, accusation: Accusation) -> Text {
  winner = duel.game.winner(accusation)
  cheer = if winner == duel.player { "Well played!" } else { "Better luck tomorrow night." }
  "The {winner} wins. {cheer} (seed {duel.seed})"
}
