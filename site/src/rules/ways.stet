// What it means for a run of moves to win. The claims about pars, hints and results are all worded
// in these terms.
import ./grid { Square }
import ./oasis { Oasis }
import ./pools { is_at_peace }

// The move isn't refused, and this is what comes of it.
pub spec fn dries_to(oasis: Oasis, square: Square, next: Oasis) -> Bool {
  oasis.dry(square) returns _ and oasis.dry(square) == :dried(next)
}

// The moves can be played in turn from `start`, and `end` is what comes of them.
pub spec fn leads_to(start: Oasis, moves: [Square], end: Oasis) -> Bool {
  last = moves.last() else return end == start
  any before: Oasis {
    leads_to(start, moves[..moves.size - 1], before) and dries_to(before, last, end)
  }
}

pub spec fn is_way(start: Oasis, moves: [Square]) -> Bool {
  not moves.is_empty() and any end: Oasis { leads_to(start, moves, end) and is_at_peace(end) }
}

// Some run of at least one move, and at most `weeks`, ends in peace.
pub spec fn can_win_within(oasis: Oasis, weeks: Int) -> Bool {
  decreases max(weeks, 0)

  weeks > 0 and any square: Square, next: Oasis {
    dries_to(oasis, square, next) and (is_at_peace(next) or can_win_within(next, weeks - 1))
  }
}
