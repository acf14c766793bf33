// Which oasis a game is played on.
import ./design { Design }
import ./levels { levels }
import ./oasis { Oasis }

// A level is one of the twelve, and a trial is a try of the draft.
pub type Stage = level(index: Int) | trial(Design)

pub fn Stage.name(self) -> Text {
  match self {
    :level(index) => levels[index].name
    :trial(design) => design.name
  }
}

pub fn Stage.start(self) -> Oasis {
  match self {
    :level(index) => levels[index].start
    :trial(design) => design.start
  }
}
