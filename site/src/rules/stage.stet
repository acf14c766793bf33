// Which oasis a game is played on.
import ./design { Design }
import ./levels { levels }
import ./oasis { Oasis }

// A level is one of the twelve, and `own` is one from My oases. A try is of the draft, or of a
// mirror image that its flipped way doesn't win.
pub type Stage = level(index: Int) | own(Design) | draft_try(Design) | mirror_try(Design)

pub fn Stage.is_try(self) -> Bool { self is :draft_try(_) | :mirror_try(_) }

pub fn Stage.name(self) -> Text {
  match self {
    :level(index) => levels[index].name
    :own(design) | :draft_try(design) | :mirror_try(design) => design.name
  }
}

pub fn Stage.start(self) -> Oasis {
  match self {
    :level(index) => levels[index].start
    :own(design) | :draft_try(design) | :mirror_try(design) => design.start
  }
}

pub fn Stage.design(self) -> Design? {
  if self is :own(design) | :draft_try(design) | :mirror_try(design) { design } else { none }
}
