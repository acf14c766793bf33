// The breadth-first search that walks, swims and pools all rest on.
import ./grid { Direction, Square, bearing, next_to, shares_edge, square_count }
import ./reach { Journey }

// The fewest steps to each square, or none for a square that can't be reached.
pub type Distances = [Int?; square_count]

pub spec fn is_within(distance: Int?, steps: Int) -> Bool {
  distance is some(fewest) and fewest <= steps
}

pub spec fn is_measured(journey: Journey, distances: Distances) -> Bool {
  (every square: Square, limit: Int {
    is_within(distances[square], limit) == journey.reaches(square, limit)
  })
    and every square: Square {
      (distances[square] is not none) == journey.ever_reaches(square)
    }
}

pub fn measure(journey: Journey) -> Distances {
  claim is_measured(journey, result)
  claim terminates

  var distances: Distances = [none; square_count]
  for start in journey.starts { distances[start] = 0 }

  var front = journey.starts, steps = 0
  while not front.is_empty() {
    // Every distance up to `steps` is right.
    invariant steps >= 0 and is_right_as_far_as(journey, distances, steps)

    // The front holds the squares that are exactly `steps` away.
    invariant every square: Square { front.has(square) == (distances[square] == some(steps)) }
    invariant steps + unreached(distances) <= square_count + if front.is_empty() { 1 } else { 0 }
    decreases square_count - steps

    spec (last_front, before) = (front, distances)
    steps += 1
    front = spread(journey, front, steps, edit distances)
    proof one_step_further(journey, last_front, before, distances, steps)
  }

  prove every square: Square, limit: Int {
    is_within(distances[square], limit) == journey.reaches(square, limit)
  } by {
    nothing_further(journey, distances, steps, limit)
  }

  prove every square: Square {
    if distances[square] is not none { journey.reaches(square, steps) }
  }

  distances
}

// Takes one more step from each square of the front, and returns the squares that are new.
fn spread(
  journey: Journey,
  front: [Square],
  steps: Int,
  edit distances: Distances,
) -> List<Square> {
  claim every square: Square {
    result.has(square) == is_new(journey, front, old distances, square)
  }

  claim every square: Square {
    distances[square] == if result.has(square) { some(steps) } else { (old distances)[square] }
  }

  claim result.size + unreached(distances) == unreached(old distances)

  var reached = List<Square>()
  for from in front {
    invariant reached.size + unreached(distances) == unreached(old distances)

    spread_from(journey, from, steps, edit distances, edit reached)
  }

  reached
}

fn spread_from(
  journey: Journey,
  from: Square,
  steps: Int,
  edit distances: Distances,
  edit reached: List<Square>,
) {
  claim every square: Square {
    if (old distances)[square] is none
        and journey.travel.can_enter(journey.terrain[square])
        and shares_edge(from, square) {
      reached.has(square) and distances[square] == some(steps)
    } else {
      reached.has(square) == (old reached).has(square)
        and distances[square] == (old distances)[square]
    }
  }

  claim reached.size + unreached(distances) == old reached.size + unreached(old distances)

  for direction in Direction.all {
    next = next_to(from, direction) else continue
    if distances[next] is none and journey.travel.can_enter(journey.terrain[next]) {
      distances[next] = steps
      reached.push(next)
    }
  }
}

// Each step lowers this, which is why the search ends.
spec fn unreached(distances: Distances) -> Int { distances.count(distance => distance is none) }

spec fn is_new(journey: Journey, front: [Square], distances: Distances, square: Square) -> Bool {
  distances[square] is none
    and journey.travel.can_enter(journey.terrain[square])
    and any from in front { shares_edge(from, square) }
}

spec fn is_right_as_far_as(journey: Journey, distances: Distances, steps: Int) -> Bool {
  every square: Square, limit: Int {
    (if distances[square] is some(fewest) { 0 <= fewest <= steps })
      and (if limit <= steps {
        is_within(distances[square], limit) == journey.reaches(square, limit)
      })
  }
}

proof fn one_step_further(
  journey: Journey,
  front: [Square],
  before: Distances,
  after: Distances,
  steps: Int,
) {
  require steps > 0 and is_right_as_far_as(journey, before, steps - 1)
  require every square: Square { front.has(square) == (before[square] == some(steps - 1)) }
  require every square: Square {
    after[square]
      == if is_new(journey, front, before, square) { some(steps) } else { before[square] }
  }

  require steps <= Int.max_value()
  claim is_right_as_far_as(journey, after, steps)

  prove every square: Square {
    journey.reaches(square, steps - 1) == (before[square] is not none)
  }
}

// Once a step reaches nothing new, no later one does.
proof fn nothing_further(journey: Journey, distances: Distances, steps: Int, limit: Int) {
  require steps >= 0 and is_right_as_far_as(journey, distances, steps)
  require every square: Square { distances[square] != some(steps) }
  require Int.min_value() <= limit <= Int.max_value()
  claim every square: Square {
    is_within(distances[square], limit) == journey.reaches(square, limit)
  }

  if limit > steps {
    nothing_further(journey, distances, steps, limit - 1)

    prove every square: Square {
      journey.reaches(square, limit) == journey.reaches(square, steps)
    }
  }
}

// The square beside this one that's nearest to a start, unless none is nearer than this one is.
// A tie goes to the first of north, east, south and west.
pub fn step_back(distances: Distances, square: Square) -> Square? {
  claim if result is some(back) {
    shares_edge(square, back) and is_nearer(distances[back], distances[square])
  }

  claim every next: Square {
    if shares_edge(square, next) {
      not is_nearer(distances[next], distances[result else square])
    }
  }

  claim every next: Square {
    if result is some(back)
        and shares_edge(square, next)
        and bearing(square, next) < bearing(square, back) {
      is_nearer(distances[back], distances[next])
    }
  }

  var best = square
  for direction in Direction.all {
    next = next_to(square, direction) else continue
    if is_nearer(distances[next], distances[best]) { best = next }
  }

  if best == square { none } else { best }
}

fn is_nearer(distance: Int?, other: Int?) -> Bool {
  steps = distance else return false
  other_steps = other else return true
  steps < other_steps
}

// The squares of a shortest route to `end`, beginning with its start.
pub fn route_to(distances: Distances, end: Square) -> List<Square> {
  var route: List<Square> = [end], here = end
  while step_back(distances, here) is some(before) {
    route.push(before)
    here = before
  }

  route.reversed()
}
