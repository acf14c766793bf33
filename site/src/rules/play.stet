// One attempt at a level.
import ./grid { Square }
import ./oasis { Oasis, Refusal }

// `dried` has the square that was chosen in each week so far.
pub type Play { pub readonly oasis: Oasis, pub readonly dried: List<Square> }

pub fn Play.new(oasis: Oasis) -> Play { Play { oasis, dried: [] } }

pub fn Play.weeks(self) -> Int { @dried.size }

// Plays a week, unless the move is refused. A refusal changes nothing, and costs no time.
pub fn Play.dry(edit self, square: Square) -> Refusal? {
  claim match (old @oasis).dry(square) {
    :dried(next) => result is none and @oasis == next and @dried == old @dried + [square]
    :refused(refusal) => result == some(refusal) and identical(self, old self)
  }

  match @oasis.dry(square) {
    :refused(refusal) => return refusal
    :dried(next) => @oasis = next
  }

  @dried.push(square)
  none
}
