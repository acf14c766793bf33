// Shows that a search passes over no way to peace.
part of solver

// Every position that's fewer weeks away than this has been explored.
spec fn frontier(max_weeks: Int, waiting: [Line]) -> Int {
  if waiting.is_empty() { max_weeks } else { waiting[0].moves.size }
}

// Each line can be played. The shorter come first, and none is two weeks longer than another.
spec fn is_in_order(start: Oasis, max_weeks: Int, waiting: [Line]) -> Bool {
  (every line in waiting {
    leads_to(start, line.moves, line.oasis) and line.moves.size < max_weeks
  })
    and every later in 0..waiting.size {
      every earlier in 0..later {
        0 <= waiting[later].moves.size - waiting[earlier].moves.size <= 1
      }
    }
}

// Each position that has been seen is too late to matter, is waiting, or has been explored.
spec fn misses_nothing(seen: Map<Oasis, Int>, max_weeks: Int, waiting: [Line]) -> Bool {
  every oasis, week in seen {
    0 <= week <= frontier(max_weeks, waiting) + 1
      and (week >= max_weeks
        or is_waiting(waiting, oasis, week)
        or is_explored(seen, max_weeks, oasis, week))
  }
}

spec fn is_waiting(waiting: [Line], oasis: Oasis, week: Int) -> Bool {
  any line in waiting { line.oasis == oasis and line.moves.size == week }
}

spec fn is_explored(seen: Map<Oasis, Int>, max_weeks: Int, oasis: Oasis, week: Int) -> Bool {
  every square: Square { is_tried(seen, max_weeks, oasis, week, square) }
}

// The move doesn't bring peace, and where it leads has been seen, unless that's too late to matter.
spec fn is_tried(
  seen: Map<Oasis, Int>,
  max_weeks: Int,
  oasis: Oasis,
  week: Int,
  square: Square,
) -> Bool {
  every next: Oasis {
    if dries_to(oasis, square, next) {
      not is_at_peace(next)
        and (week + 1 >= max_weeks or (seen.get(next) is some(fewest) and fewest <= week + 1))
    }
  }
}

// No way from a position that has been seen ends before the frontier.
proof fn none_sooner(search: Search, oasis: Oasis, weeks: Int) {
  require search.seen.get(oasis) is some(week)
    and week + weeks <= frontier(search.max_weeks, search.waiting.items())
  decreases max(weeks, 0)
  claim not can_win_within(oasis, weeks)

  prove every square: Square, next: Oasis {
    if weeks > 1 and dries_to(oasis, square, next) { not can_win_within(next, weeks - 1) }
  } by {
    prove is_tried(search.seen, search.max_weeks, oasis, search.seen[oasis], square)
    none_sooner(search, next, weeks - 1)
  }
}
