// Draws the ring as a clock face.
import ./nest { Egg, Thing }
import ./ring { Place }

// Every cell is three columns wide.
pub const covered = "~~~"

pub fn letter(egg: Egg) -> Text { egg.name.upper_ascii() }

pub fn cell(thing: Thing?) -> Text {
  match thing {
    some(:egg(egg)) => "({letter(egg)})"
    some(:stone) => "[#]"
    none => covered
  }
}

// Returns the lines of the drawing.
pub fn clock_face(at: fn(Place) -> Text) -> List<Text> {
  [
    "                 12",
    "        11       {at(12)}       1",
    "          {at(11)}           {at(1)}",
    "   10 {at(10)}                   {at(2)} 2",
    "   9 {at(9)}                     {at(3)} 3",
    "    8 {at(8)}                   {at(4)} 4",
    "          {at(7)}           {at(5)}",
    "         7       {at(6)}       5",
    "                  6",
  ]
}
