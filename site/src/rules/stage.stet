// Which oasis a game is played on.
import ./design { Design }
import ./levels { levels }
import ./oasis { Oasis }

// It's one of the twelve, one from My oases, or a try of the draft or of a mirror image.
pub type Stage = level(index: Int) | own(Design) | trial(design: Design, is_flipped: Bool)

pub fn Stage.name(self) -> Text {
  match self {
    :level(index) => levels[index].name
    :own(design) | :trial(design, _) => design.name
  }
}

pub fn Stage.start(self) -> Oasis {
  match self {
    :level(index) => levels[index].start
    :own(design) | :trial(design, _) => design.start
  }
}

pub fn Stage.design(self) -> Design? {
  if self is :own(design) | :trial(design, _) { design } else { none }
}
