// One attempt at an oasis.
import ./grid { Square }
import ./oasis { Oasis, Refusal }
import ./pools { is_peaceful }
import ./ways { leads_through, leads_to, leads_to_one, quarrels_until_last }

// `dried` has the square that was chosen in each week so far.
pub type Play {
  pub readonly start: Oasis,
  pub readonly oasis: Oasis,
  pub readonly dried: List<Square>,
}
  // However the page came by it, as by Undo or Redo, it's a whole week of a game that keeps the
  // rules.
  claim leads_to(@start, @dried, @oasis)

pub fn Play.new(oasis: Oasis) -> Play {
  claim result.start == oasis and result.oasis == oasis and result.dried.is_empty()

  Play { start: oasis, oasis, dried: [] }
}

// The game after these moves, or none if one of them is refused.
pub fn Play.after(start: Oasis, moves: [Square]) -> Play? {
  claim every end: Oasis {
    leads_to(start, moves, end) == (result is some(play) and play.oasis == end)
  }

  claim if result is some(play) { play.start == start and play.dried == moves }

  var play = Play(start)
  for week, square in moves {
    invariant every end: Oasis { leads_to(start, moves[..week], end) == (play.oasis == end) }

    prove every end: Oasis {
      if leads_to(start, moves, end) { play.oasis.dry(square) is :dried(_) }
    } by {
      leads_through(start, moves, end, week + 1)
    }

    if play.dry(square) is not none { return none }
  }

  play
}

pub fn Play.weeks(self) -> Int { @dried.size }

// The game as it stood in each week before this one, from the start on.
pub fn Play.earlier_weeks(self) -> List<Play> {
  claim never panics
  claim result.size == @dried.size
  claim every week, then in result { then.start == @start and then.dried == @dried[..week] }

  var weeks = List<Play>(), then = Play(@start)
  for week, square in @dried {
    invariant then.start == @start and then.dried == @dried[..week]

    proof leads_through(@start, @dried, @oasis, week + 1)
    proof leads_to_one(@start, then.dried, then.oasis)
    weeks.push(then)
    if then.dry(square) is not none { panic("these weeks have been played") }
  }

  weeks
}

// Peace ends a game, even if more moves would bring a quarrel back.
pub fn Play.has_passed_peace(self) -> Bool {
  claim result == not quarrels_until_last(@start, @dried)

  earlier = @earlier_weeks()
  prove every week in 0..earlier.size {
    every then: Oasis {
      if leads_to(@start, @dried[..week], then) { then == earlier[week].oasis }
    }
  }

  earlier.any(then => is_peaceful(then.oasis))
}

// Plays a week, unless the move is refused. A refusal changes nothing, and costs no time.
pub fn Play.dry(edit self, square: Square) -> Refusal? {
  claim match (old @oasis).dry(square) {
    :dried(next) => result is none and @oasis == next and @dried == old @dried + [square]
    :refused(refusal) => result == some(refusal) and identical(self, old self)
  }

  claim @start == old @start

  match @oasis.dry(square) {
    :refused(refusal) => return refusal
    :dried(next) => @oasis = next
  }

  @dried.push(square)
  none
}
