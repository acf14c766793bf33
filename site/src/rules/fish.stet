// How fish get away from the shrinking shore. Any number of them can share a square.
import ./distances { Distances, is_measured, is_within, measure, step_back }
import ./grid { Square, bearing, shares_edge }
import ./reach { Journey }
import ./terrain { Terrain, squares_where }

// The swim between deep water and the rest of its pool.
pub fn swim_of(terrain: Terrain) -> Journey {
  Journey { terrain, travel: :swim, starts: squares_where(square => terrain[square] == :deep) }
}

// Where each fish is after a week's swim, with none for one that's stranded.
pub fn retreat(terrain: Terrain, fish: [Square]) -> List<Square?> {
  claim result.size == fish.size
  claim every index, start in fish {
    match result[index] {
      some(end) => has_retreated(terrain, start, end)
      none => is_stranded(terrain, start)
    }
  }

  distances = measure(swim_of(terrain))
  fish.map(square => swim(terrain, distances, square))
}

fn swim(terrain: Terrain, distances: Distances, fish: Square) -> Square? {
  proved require is_measured(swim_of(terrain), distances)
  claim match result {
    some(end) => has_retreated(terrain, fish, end)
    none => is_stranded(terrain, fish)
  }

  if terrain[fish] == :deep { return fish }

  // Water that's joined to the deep has a neighbor that's nearer to it.
  prove if distances[fish] is some(steps) {
    swim_of(terrain).reaches(fish, steps) and any next: Square {
      shares_edge(fish, next) and is_within(distances[next], steps - 1)
    }
  }

  step_back(distances, fish)
}

// A fish stays in deep water. From anywhere else, it takes one step on a shortest way there.
// Of ways that are equally short, it takes the first of north, east, south and west.
pub spec fn has_retreated(terrain: Terrain, start: Square, end: Square) -> Bool {
  if terrain[start] == :deep { return end == start }
  swim = swim_of(terrain)
  shares_edge(start, end) and swim.ever_reaches(end) and every other: Square, steps: Int {
    if shares_edge(start, other) and swim.reaches(other, steps) {
      swim.reaches(end, steps)
        and (if bearing(start, other) < bearing(start, end) { swim.reaches(end, steps - 1) })
    }
  }
}

// A fish is stranded if no water leads from where it is to deep water.
pub spec fn is_stranded(terrain: Terrain, fish: Square) -> Bool {
  terrain[fish] != :deep and every next: Square {
    if shares_edge(fish, next) { not swim_of(terrain).ever_reaches(next) }
  }
}
