// Marks the square that the player is considering, and what would come of drying it.
import browser
import ../rules/animals { Animal }
import ../rules/grid { Square }
import ../rules/oasis { Oasis, Refusal }
import ../rules/ways { dries_to }
import ./brush { Pen, dot, fill, line, oval, placed, stroke }
import ./figures { paint_face }
import ./geometry { Point, center_of, heading_along, muzzle_of }
import ./motion { Motion }

type Prospect = moves(Motion) | refused(Refusal)

pub type Forecast { pub readonly square: Square, prospect: Prospect }

// It's planned from just what drying the square would do to this oasis.
pub spec fn Forecast.is_true_of(self, oasis: Oasis) -> Bool {
  match @prospect {
    :moves(motion) => motion.before == oasis and dries_to(oasis, @square, motion.after)
    :refused(refusal) => oasis.dry(@square) == :refused(refusal)
  }
}

pub fn Forecast.of(oasis: Oasis, square: Square) -> Forecast {
  claim result.square == square and result.is_true_of(oasis)

  prospect: Prospect = match oasis.dry(square) {
    :dried(next) => :moves(Motion.between(oasis, next))
    :refused(refusal) => :refused(refusal)
  }

  Forecast { square, prospect }
}

const chalk = "#fffaf0"
const charcoal = "#3a2014"
const gold = "#ffd23f"
const alarm = "#d92b16"

const tile =
  "M-28 -45 H28 Q45 -45 45 -28 V28 Q45 45 28 45 H-28 Q-45 45 -45 28 V-28 Q-45 -45 -28 -45Z"

// The part that lies on the water, under the creatures.
pub fn Forecast.paint_below(self, pen: Pen) {
  (wash, rim) = match @prospect {
    :moves(_) => ("rgb(240 200 130 / 0.72)", chalk)
    :refused(:not_water) => return
    :refused(:not_at_edge) => ("transparent", "rgb(255 255 255 / 0.4)")
    :refused(_) => ("rgb(255 120 96 / 0.75)", alarm)
  }

  placed(pen, center_of(@square), 0.0, () => {
    fill(pen, tile, wash)
    line(pen, tile, rim, 3.5)
  })
}

pub fn Forecast.paint_above(self, pen: Pen, time: F64) {
  match @prospect {
    :moves(motion) => paint_moves(pen, motion)
    :refused(:strands_fish(fish)) => paint_harm(pen, @square, fish, time)
    :refused(:leaves_thirsty(animal)) => paint_harm(pen, @square, animal.square, time)
    :refused(:not_water | :not_at_edge) => return
  }
}

fn paint_moves(pen: Pen, motion: Motion) {
  for swim in motion.swims {
    [from, to] = swim.route else continue
    paint_arrow(pen, [from.mix(to, 0.35), from.mix(to, 0.85)], "#ffb067")
  }

  for index, moved in motion.after.animals {
    if moved == motion.before.animals[index] { continue }
    route = motion.walks[index].route
    if route.size > 1 { paint_arrow(pen, shortened(route), chalk) }
    paint_token(pen, moved)
  }
}

// Leaves a gap at each end, so that the arrows of a queue don't run together.
fn shortened(route: [Point]) -> List<Point> {
  last = route.size - 1
  [route[0].mix(route[1], 0.22)] + route[1..last] + [route[last].mix(route[last - 1], 0.22)]
}

fn paint_arrow(pen: Pen, points: [Point], color: Str) {
  shaft = Path2D()
  for point in points { shaft.line_to(point.x, point.y) }
  tip = points[points.size - 1]
  heading = heading_along(tip - points[points.size - 2])
  for (layer, width) in [(charcoal, 10.0), (color, 5.5)] {
    stroke(pen, shaft, layer, width)
    placed(pen, tip, heading, () => line(pen, "M-10 -11 L0 0 L10 -11", layer, width))
  }
}

// An animal's face, on the water that it would drink from.
fn paint_token(pen: Pen, animal: Animal) {
  placed(pen, muzzle_of(animal), 0.0, () => {
    dot(pen, 0.0, 0.0, 29.0, charcoal)
    dot(pen, 0.0, 0.0, 26.5, chalk)
    pen.clip(Path2D(oval(0.0, 0.0, 24.0, 24.0)), :nonzero)
    paint_face(pen, animal.species, 48.0)
  })
}

// Crosses out the square, and rings whoever would suffer.
fn paint_harm(pen: Pen, square: Square, victim: Square, time: F64) {
  radius = 46.0 + 3.0 * (time * 7.0).sin()
  for (color, width) in [(chalk, 10.0), (alarm, 5.5)] {
    placed(
      pen,
      center_of(square),
      0.0,
      () => line(pen, "M-16 -16 L16 16 M16 -16 L-16 16", color, width),
    )
    placed(
      pen,
      center_of(victim),
      0.0,
      () => line(pen, oval(0.0, 0.0, radius, radius), color, width),
    )
  }
}

// A golden beacon on the square that a hint names.
pub fn paint_hint(pen: Pen, square: Square, time: F64) {
  placed(pen, center_of(square), 0.0, () => {
    line(pen, tile, charcoal, 9.0)
    line(pen, tile, gold, 5.5)
    age = time.floor_mod(1.2) / 1.2
    pen.scale(1.0 + age * 0.45, 1.0 + age * 0.45)
    pen.global_alpha = 1.0 - age
    line(pen, tile, gold, 3.0)
  })
}
