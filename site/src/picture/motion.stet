// Plays out the change from one week to another. The water shrinks first, and then the animals
// move, each after the one that pushes it.
import ../rules/distances { measure, route_to }
import ../rules/grid { Square, square_count }
import ../rules/oasis { Oasis }
import ../rules/reach { Journey, Travel }
import ../rules/terrain { Terrain }
import ./backdrop { Backdrop }
import ./geometry { Point, center_of, ease, heading_along, heading_of }
import ./trip { Trip }

const drying_time = 0.55

// There's a walk for each animal and a swim for each fish, in the order of the oasis's lists.
pub data Motion { before: Oasis, after: Oasis, walks: List<Trip>, swims: List<Trip> }

// Both are weeks of one oasis. `after` may be the earlier, when a move is undone.
pub fn Motion.between(take before: Oasis, take after: Oasis) -> Motion {
  Motion { before, after, walks: plan_walks(before, after), swims: plan_swims(before, after) }
}

pub fn Motion.end(self) -> F64 {
  trips = (@walks + @swims).filter(trip => trip.route.size > 1)
  max(drying_time, trips.map(trip => trip.end()).max() else 0.0)
}

pub fn Motion.backdrop_at(self, time: F64) -> Backdrop {
  Backdrop.of(@before.terrain).toward(Backdrop.of(@after.terrain), ease(0.0, drying_time, time))
}

fn plan_walks(before: Oasis, after: Oasis) -> List<Trip> {
  ground = open_in_either(before.terrain, after.terrain, :walk)
  var walks = List<Trip>()
  for index, animal in before.animals {
    moved = after.animals[index]
    pusher = after.animals[..index].find_where(other => other.square == animal.square)
    walks.push(Trip {
      route: route(ground, :walk, animal.square, moved.square),
      first_heading: heading_of(animal.facing),
      last_heading: heading_of(moved.facing),
      start: if pusher is some(larger) { walks[larger].end() - 0.35 } else { 0.2 },
    })
  }

  walks
}

fn plan_swims(before: Oasis, after: Oasis) -> List<Trip> {
  water = open_in_either(before.terrain, after.terrain, :swim)
  var swims = List<Trip>()
  for index, start in before.fish {
    points = route(water, :swim, start, after.fish[index])
    heading = heading_along(points[points.size - 1] - points[0])
    swims.push(Trip { route: points, first_heading: heading, last_heading: heading, start: 0.0 })
  }

  swims
}

// A way that was open in either week will do, so that a creature can always retrace its steps.
fn open_in_either(before: Terrain, after: Terrain, travel: Travel) -> Terrain {
  var terrain = after
  for square in 0..square_count {
    if travel.can_enter(before[square]) { terrain[square] = before[square] }
  }

  terrain
}

fn route(terrain: Terrain, travel: Travel, from: Square, to: Square) -> List<Point> {
  route_to(measure(Journey { terrain, travel, starts: [from] }), to).map(center_of)
}
