// Looks for the shortest way to peace, by trying every move, nearest weeks first.
import ./grid { Square, square_count }
import ./oasis { Oasis }
import ./pools { is_peaceful }

data Line { oasis: Oasis, moves: List<Square> }

// A search is run a little at a time, so that the page can go on drawing meanwhile.
pub type Search { max_weeks: Int, waiting: Deque<Line>, seen: Set<Oasis> = Set() }

pub type Finding = way(List<Square>) | no_way | unfinished

// Begins a search for a way that takes from one week to `max_weeks`.
pub fn Search.new(oasis: Oasis, max_weeks: Int) -> Search {
  var waiting = Deque<Line>()
  if max_weeks > 0 { waiting.push_back(Line { oasis, moves: [] }) }
  Search { max_weeks, waiting }
}

// Tries every move from up to `count` more positions.
pub fn Search.run(edit self, count: Int) -> Finding {
  for _ in 0..count {
    line = @waiting.pop_front() else return :no_way
    for square in 0..square_count {
      :dried(oasis) = line.oasis.dry(square) else continue
      if is_peaceful(oasis) { return :way(line.moves + [square]) }
      if line.moves.size + 1 < @max_weeks and not @seen.has(oasis) {
        @seen.add(oasis)
        @waiting.push_back(Line { oasis, moves: line.moves + [square] })
      }
    }
  }

  :unfinished
}
