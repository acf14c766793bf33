// The line under the board, which tells what has happened or what would.
import ./rules/advice { Advice }
import ./rules/grid { Square, name_of }
import ./rules/oasis { Oasis, Refusal }
import ./rules/play { Play }
import ./rules/pools { is_stuck }
import ./rules/tools { Tool }
import ./words { about_animal, changes, hint_for, listed, reason_for, tool_label }

pub type Tone = plain | forecast | refusal | hint

// `subject` is the square that the text is about, though it may name others too.
pub data Notice { text: Text, tone: Tone = :plain, subject: Square? = none }

pub const invitation = Notice { text: "Choose a square at the water's edge to dry." }

// There's nothing to say about bare land.
pub fn about_square(oasis: Oasis, square: Square) -> Notice? {
  claim (result?.tone == some(:forecast)) == (oasis.dry(square) is :dried(_))
  claim (result?.tone == some(:refusal))
    == (oasis.dry(square) is :refused(:strands_fish(_) | :leaves_thirsty(_)))
  claim if result is some(notice) { notice.subject == some(square) }

  if oasis.animal_at(square) is some(animal) {
    return Notice { text: about_animal(oasis, animal), subject: square }
  }

  match oasis.dry(square) {
    :dried(next) => Notice {
      text: "If {name_of(square)} dries, {listed(changes(oasis, next))}.",
      tone: :forecast,
      subject: square,
    }
    :refused(:not_water) => none
    :refused(:not_at_edge) => Notice {
      text: reason_for(oasis, square, :not_at_edge),
      subject: square,
    }
    :refused(refusal) => about_refusal(oasis, square, refusal)
  }
}

pub fn about_refusal(oasis: Oasis, square: Square, refusal: Refusal) -> Notice {
  Notice { text: reason_for(oasis, square, refusal), tone: :refusal, subject: square }
}

pub fn about_move(before: Oasis, square: Square, play: Play) -> Notice {
  events = listed(["{name_of(square)} dries"] + changes(before, play.oasis))
  report(play.oasis, square, "Week {play.weeks()}: {events}.")
}

// For a week that the player has come back to.
pub fn about_week(play: Play) -> Notice {
  square = play.dried.last() else return invitation
  report(play.oasis, square, "This is week {play.weeks()}, when {name_of(square)} dried.")
}

fn report(oasis: Oasis, dried: Square, news: Str) -> Notice {
  ending = if is_stuck(oasis) { " No square can dry now. Undo, or start over." } else { "" }
  Notice { text: "{news}{ending}", subject: dried }
}

pub const searching = Notice { text: "Looking for a way…", tone: :hint }

// `marked` is the square that the picture marks as the hint's.
pub fn about_advice(advice: Advice, marked: Square?) -> Notice {
  Notice { text: hint_for(advice), tone: :hint, subject: marked }
}

pub fn about_tool(tool: Tool) -> Notice {
  purpose = match tool {
    :sand | :rock | :palm | :shallow | :deep => "choose a square to lay it on"
    :fish => "choose water for it to swim in"
    :animal(_) => "choose sand for it to stand on"
    :turn => "choose an animal to turn clockwise"
    :remove => "choose a fish or an animal to take away"
  }

  Notice { text: "{tool_label(tool)}: {purpose}." }
}
