// One attempt at a level.
import ./grid { Square }
import ./oasis { Oasis, Refusal }
import ./ways { leads_to }

// `dried` has the square that was chosen in each week so far.
pub type Play {
  pub readonly start: Oasis,
  pub readonly oasis: Oasis,
  pub readonly dried: List<Square>,
}
  // However the page came by it, as by Undo or Redo, it's a whole week of a game that keeps the
  // rules.
  claim leads_to(@start, @dried, @oasis)

pub fn Play.new(oasis: Oasis) -> Play {
  claim result.start == oasis and result.oasis == oasis and result.dried.is_empty()

  Play { start: oasis, oasis, dried: [] }
}

pub fn Play.weeks(self) -> Int { @dried.size }

// Plays a week, unless the move is refused. A refusal changes nothing, and costs no time.
pub fn Play.dry(edit self, square: Square) -> Refusal? {
  claim match (old @oasis).dry(square) {
    :dried(next) => result is none and @oasis == next and @dried == old @dried + [square]
    :refused(refusal) => result == some(refusal) and identical(self, old self)
  }

  claim @start == old @start

  match @oasis.dry(square) {
    :refused(refusal) => return refusal
    :dried(next) => @oasis = next
  }

  @dried.push(square)
  none
}
