// Looks for the shortest way to peace, by trying every move, nearest weeks first.
import ./grid { Square, square_count }
import ./oasis { Oasis }
import ./pools { is_at_peace, is_peaceful }
import ./ways { can_win_within, dries_to, is_way, leads_to }

part proofs/solver

data Line { oasis: Oasis, moves: List<Square> }

// A search is run a little at a time, so that the page can go on drawing meanwhile. `seen` has the
// fewest weeks in which it has got to each position.
pub type Search {
  pub readonly start: Oasis,
  pub readonly max_weeks: Size,
  waiting: Deque<Line>,
  seen: Map<Oasis, Int>,
}
  claim @seen.get(@start) == some(0)
  claim is_in_order(@start, @max_weeks, @waiting.items())
  claim misses_nothing(@seen, @max_weeks, @waiting.items())

pub type Finding = way(List<Square>) | no_way | unfinished

// A way that's found is a shortest one, and "no way" is true.
pub spec fn is_true_of(start: Oasis, max_weeks: Int, finding: Finding) -> Bool {
  match finding {
    :way(moves) =>
      is_way(start, moves) and moves.size <= max_weeks and not can_win_within(start, moves.size - 1)
    :no_way => not can_win_within(start, max_weeks)
    :unfinished => true
  }
}

// Begins a search for a way that takes from one week to `max_weeks`.
pub fn Search.new(oasis: Oasis, max_weeks: Size) -> Search {
  claim result.start == oasis and result.max_weeks == max_weeks

  var waiting = Deque<Line>(), seen = Map<Oasis, Int>()
  if max_weeks > 0 { waiting.push_back(Line { oasis, moves: [] }) }
  seen[oasis] = 0
  Search { start: oasis, max_weeks, waiting, seen }
}

// Tries every move from up to `count` more positions.
pub fn Search.run(edit self, count: Int) -> Finding {
  claim @start == old @start and @max_weeks == old @max_weeks
  claim is_true_of(@start, @max_weeks, result)

  for _ in 0..count {
    finding = @advance()
    if finding != :unfinished { return finding }
  }

  :unfinished
}

// The weeks that it has been through in full, without finding a way.
pub fn Search.weeks_ruled_out(self) -> Int {
  claim 0 <= result <= @max_weeks and not can_win_within(@start, result)

  proof none_sooner(self, @start, frontier(@max_weeks, @waiting.items()))
  @waiting.first()?.moves.size else @max_weeks
}

// Tries every move from the next position. One that leads to peace stays next, so that a search
// which has ended gives the same answer again.
fn Search.advance(edit self) -> Finding {
  claim @start == old @start and @max_weeks == old @max_weeks
  claim is_true_of(@start, @max_weeks, result)

  proof none_sooner(self, @start, frontier(@max_weeks, @waiting.items()))
  line = copy @waiting.first() else return :no_way
  week = line.moves.size + 1
  for square in 0..square_count {
    invariant @start == old @start and @max_weeks == old @max_weeks
    invariant @waiting.items().first() == some(line)
    invariant is_in_order(@start, @max_weeks, @waiting.items())
    invariant misses_nothing(@seen, @max_weeks, @waiting.items())
    invariant every tried in 0..square { is_tried(@seen, @max_weeks, line.oasis, week - 1, tried) }

    :dried(oasis) = line.oasis.dry(square) else continue
    if is_peaceful(oasis) { return :way(line.moves + [square]) }
    if week < @max_weeks and not @seen.has(oasis) {
      @seen[oasis] = week
      @waiting.push_back(Line { oasis, moves: line.moves + [square] })
    }
  }

  @waiting.pop_front()
  :unfinished
}
