// The line under the board, which tells what has happened or what would.
import ./rules/grid { Square, name_of }
import ./rules/oasis { Oasis, Refusal }
import ./rules/play { Play }
import ./words { about_animal, changes, listed, reason_for }

pub type Tone = plain | forecast | refusal | hint
pub data Notice { text: Text, tone: Tone = :plain }

pub const invitation = Notice { text: "Choose a square at the water's edge to dry." }

// There's nothing to say about bare land.
pub fn about_square(oasis: Oasis, square: Square) -> Notice? {
  claim (result?.tone == some(:forecast)) == (oasis.dry(square) is :dried(_))
  claim (result?.tone == some(:refusal))
    == (oasis.dry(square) is :refused(:strands_fish(_) | :leaves_thirsty(_)))

  if oasis.animal_at(square) is some(animal) { return Notice { text: about_animal(oasis, animal) } }
  match oasis.dry(square) {
    :dried(next) => Notice {
      text: "If {name_of(square)} dries, {listed(changes(oasis, next))}.",
      tone: :forecast,
    }
    :refused(:not_water) => none
    :refused(:not_at_edge) => Notice { text: reason_for(oasis, square, :not_at_edge) }
    :refused(refusal) => about_refusal(oasis, square, refusal)
  }
}

pub fn about_refusal(oasis: Oasis, square: Square, refusal: Refusal) -> Notice {
  Notice { text: reason_for(oasis, square, refusal), tone: :refusal }
}

pub fn about_move(before: Oasis, square: Square, play: Play) -> Notice {
  events = listed(["{name_of(square)} dries"] + changes(before, play.oasis))
  Notice { text: "Week {play.weeks()}: {events}." }
}

// For a week that the player has come back to.
pub fn about_week(play: Play) -> Notice {
  square = play.dried.last() else return invitation
  Notice { text: "This is week {play.weeks()}, when {name_of(square)} dried." }
}
