// Shows that a pool is the same from whichever of its squares a swim begins.
part of pools

// A journey that can get somewhere can do so without passing a square twice.
proof fn needs_few_steps(journey: Journey, square: Square) {
  claim journey.ever_reaches(square) == journey.reaches(square, square_count)

  spreads_or_stops(journey, square_count)
  prove every steps: Int {
    if journey.reaches(square, steps) { journey.reaches(square, square_count) }
  } by {
    if steps <= square_count {
      reaches_later(journey, square, steps, square_count)
    } else {
      stays_stopped(journey, square_count, steps)
    }
  }
}

proof fn reaches_later(journey: Journey, square: Square, steps: Int, more_steps: Int) {
  require journey.reaches(square, steps) and steps <= more_steps
  decreases max(steps + 1, 0)
  claim journey.reaches(square, more_steps)

  prove every before: Square {
    if journey.reaches(before, steps - 1) { journey.reaches(before, more_steps - 1) }
  } by {
    reaches_later(journey, before, steps - 1, more_steps - 1)
  }
}

spec fn has_stopped(journey: Journey, steps: Int) -> Bool {
  every square: Square {
    journey.reaches(square, steps) == journey.reaches(square, steps - 1)
  }
}

spec fn count_reached(journey: Journey, steps: Int, below: Int) -> Int {
  require 0 <= below <= square_count
  claim 0 <= result <= below

  if below == 0 { return 0 }
  count_reached(journey, steps, below - 1) + if journey.reaches(below - 1, steps) { 1 } else { 0 }
}

proof fn count_grows(journey: Journey, steps: Int, below: Int) {
  require 0 <= below <= square_count
  claim count_reached(journey, steps, below) >= count_reached(journey, steps - 1, below)
  claim if count_reached(journey, steps, below) == count_reached(journey, steps - 1, below) {
    every square in 0..below {
      journey.reaches(square, steps) == journey.reaches(square, steps - 1)
    }
  }

  if below > 0 {
    count_grows(journey, steps, below - 1)
    if journey.reaches(below - 1, steps - 1) { reaches_later(journey, below - 1, steps - 1, steps) }
  }
}

// Each step reaches a new square, until one reaches none.
proof fn spreads_or_stops(journey: Journey, steps: Int) {
  require steps >= 0
  claim has_stopped(journey, steps) or count_reached(journey, steps, square_count) > steps

  count_grows(journey, steps, square_count)
  if steps > 0 { spreads_or_stops(journey, steps - 1) }
}

proof fn stays_stopped(journey: Journey, steps: Int, more_steps: Int) {
  require 0 <= steps <= more_steps and has_stopped(journey, steps)
  claim every square: Square {
    journey.reaches(square, more_steps) == journey.reaches(square, steps)
  }

  if more_steps > steps { stays_stopped(journey, steps, more_steps - 1) }
}

// A swim can be followed by another from where it ended.
proof fn swims_on(terrain: Terrain, a: Square, b: Square, c: Square, first: Int, second: Int) {
  require swim_from(terrain, a).reaches(b, first) and swim_from(terrain, b).reaches(c, second)
  decreases max(second + 1, 0)
  claim swim_from(terrain, a).reaches(c, first + second)

  reaches_later(swim_from(terrain, a), b, first, first + second)
  prove every before: Square {
    if swim_from(terrain, b).reaches(before, second - 1) {
      swim_from(terrain, a).reaches(before, first + second - 1)
    }
  } by {
    swims_on(terrain, a, b, before, first, second - 1)
  }
}

// A swim that starts in water can be made in reverse.
proof fn swims_back(terrain: Terrain, a: Square, b: Square, steps: Int) {
  require terrain[a].is_water and swim_from(terrain, a).reaches(b, steps)
  decreases max(steps + 1, 0)
  claim terrain[b].is_water and swim_from(terrain, b).reaches(a, steps)

  prove every before: Square {
    if swim_from(terrain, a).reaches(before, steps - 1) and shares_edge(before, b) {
      swim_from(terrain, b).reaches(a, steps)
    }
  } by {
    swims_back(terrain, a, before, steps - 1)
    swims_on(terrain, b, before, a, 1, steps - 1)
  }
}

// Two squares that are joined to each other are joined to the same squares.
proof fn joined_alike(terrain: Terrain, a: Square, b: Square, c: Square) {
  require are_joined(terrain, a, b)
  claim are_joined(terrain, b, a) and are_joined(terrain, a, c) == are_joined(terrain, b, c)

  needs_few_steps(swim_from(terrain, a), b)
  swims_back(terrain, a, b, square_count)
  if are_joined(terrain, b, c) { swims_on(terrain, a, b, c, square_count, square_count) }
  if are_joined(terrain, a, c) { swims_on(terrain, b, a, c, square_count, square_count) }
}
