// What it means to be able to get somewhere, on foot or by water. The claims about walks, swims and
// pools are all worded in terms of `reaches`.
import ./grid { Square, shares_edge }
import ./terrain { Ground, Terrain }

pub type Travel = walk | swim

pub fn Travel.can_enter(self, ground: Ground) -> Bool {
  match self {
    :walk => ground.is_land
    :swim => ground.is_water
  }
}

// A journey may begin at any of its starts.
pub data Journey { terrain: Terrain, travel: Travel, starts: List<Square> }

// Whether the journey can get to `square` in at most `steps`, each of which crosses an edge.
pub spec fn Journey.reaches(self, square: Square, steps: Int) -> Bool {
  decreases max(steps + 1, 0)

  if steps < 0 { return false }
  if @starts.has(square) { return true }
  @travel.can_enter(@terrain[square])
    and any before: Square { shares_edge(before, square) and @reaches(before, steps - 1) }
}

pub spec fn Journey.ever_reaches(self, square: Square) -> Bool {
  any steps: Int { @reaches(square, steps) }
}
