// What it means for a run of moves to win. The claims about pars, hints and results are all worded
// in these terms.
import ./grid { Square }
import ./oasis { Oasis }
import ./pools { is_at_peace }

// The move isn't refused, and this is what comes of it.
pub spec fn dries_to(oasis: Oasis, square: Square, next: Oasis) -> Bool {
  oasis.dry(square) == :dried(next)
}

// The moves can be played in turn from `start`, and `end` is what comes of them.
pub spec fn leads_to(start: Oasis, moves: [Square], end: Oasis) -> Bool {
  last = moves.last() else return end == start
  any before: Oasis {
    leads_to(start, moves[..moves.size - 1], before) and dries_to(before, last, end)
  }
}

pub spec fn is_way(start: Oasis, moves: [Square]) -> Bool {
  not moves.is_empty() and any end: Oasis { leads_to(start, moves, end) and is_at_peace(end) }
}

// No week is at peace before the last of these moves has been played.
pub spec fn quarrels_until_last(start: Oasis, moves: [Square]) -> Bool {
  every week in 0..moves.size {
    every then: Oasis {
      if leads_to(start, moves[..week], then) { not is_at_peace(then) }
    }
  }
}

// Some run of at least one move, and at most `weeks`, ends in peace.
pub spec fn can_win_within(oasis: Oasis, weeks: Int) -> Bool {
  decreases max(weeks, 0)

  weeks > 0 and any square: Square, next: Oasis {
    dries_to(oasis, square, next) and (is_at_peace(next) or can_win_within(next, weeks - 1))
  }
}

// The same moves always lead to the same oasis.
pub proof fn leads_to_one(start: Oasis, moves: [Square], end: Oasis) {
  require leads_to(start, moves, end)
  claim every other: Oasis {
    if leads_to(start, moves, other) { other == end }
  }

  if not moves.is_empty() {
    spec earlier = moves[..moves.size - 1]
    prove every before: Oasis, other: Oasis {
      if leads_to(start, earlier, before) and leads_to(start, earlier, other) { other == before }
    } by {
      leads_to_one(start, earlier, before)
    }
  }
}

// A run of moves can be cut in two at any week.
pub proof fn leads_through(start: Oasis, moves: [Square], end: Oasis, week: Int) {
  require leads_to(start, moves, end) and 0 <= week <= moves.size
  claim any then: Oasis {
    leads_to(start, moves[..week], then) and leads_to(then, moves[week..], end)
  }

  if week < moves.size {
    spec earlier = moves[..moves.size - 1]
    prove every before: Oasis {
      if leads_to(start, earlier, before) {
        any then: Oasis {
          leads_to(start, moves[..week], then) and leads_to(then, earlier[week..], before)
        }
      }
    } by {
      leads_through(start, earlier, before, week)
    }
  }
}

// What can be won from a later week can be won from the start, by playing up to that week first.
pub proof fn wins_by_way_of(start: Oasis, moves: [Square], end: Oasis, weeks: Int) {
  require leads_to(start, moves, end)
  claim if can_win_within(end, weeks)
      or (weeks >= 0 and not moves.is_empty() and is_at_peace(end)) {
    can_win_within(start, moves.size + weeks)
  }

  if moves.last() is some(last) {
    spec earlier = moves[..moves.size - 1]
    prove every before: Oasis {
      if leads_to(start, earlier, before) and can_win_within(before, weeks + 1) {
        can_win_within(start, moves.size + weeks)
      }
    } by {
      wins_by_way_of(start, earlier, before, weeks + 1)
    }
  }
}

// So "can't be won within this many weeks" rules out every way that's that short.
pub proof fn ways_can_win(start: Oasis, moves: [Square], weeks: Int) {
  require is_way(start, moves) and moves.size <= weeks
  claim can_win_within(start, weeks)

  prove every end: Oasis {
    if leads_to(start, moves, end) and is_at_peace(end) { can_win_within(start, weeks) }
  } by {
    wins_by_way_of(start, moves, end, weeks - moves.size)
  }
}
