// Shows how the animals are getting on: a jagged line joins rivals that share a pool, and lilies
// open on a pool that's at peace.
import browser
import math { tau }
import vectors { vec2 }
import ../rules/animals { Animal }
import ../rules/distances { measure, route_to }
import ../rules/grid { Square }
import ../rules/oasis { Oasis }
import ../rules/pools { calm_water, rivals_near, swim_from }
import ./brush { Pen, dot, fill, line, oval, placed, shape, stroke }
import ./geometry { Point, center_of, muzzle_of, scatter }

// A quarrel is the line that's drawn for it.
pub data Mood { quarrels: List<List<Point>>, calm: List<Square> }

// Each animal is joined only to its nearest rival, or a crowded pool would be a tangle.
pub fn Mood.of(oasis: Oasis) -> Mood {
  var pairs = List<(Animal, Animal)>()
  for animal in oasis.animals {
    rival = rivals_near(oasis, animal).min_by(it => channel(oasis, animal, it).size) else continue
    if not pairs.has((rival, animal)) { pairs.push((animal, rival)) }
  }

  quarrels = pairs.map(((a, b)) => rounded([muzzle_of(a)] + channel(oasis, a, b) + [muzzle_of(b)]))
  Mood { quarrels, calm: calm_water(oasis) }
}

// The shortest way through the water from one animal to another, which shows where a cut is needed.
fn channel(oasis: Oasis, from: Animal, to: Animal) -> List<Point> {
  (some(start), some(end)) =
    (from.drinks_at(), to.drinks_at()) else panic("every animal faces water")
  route_to(measure(swim_from(oasis.terrain, start)), end).map(center_of)
}

// Cuts the corners off a line twice over, and leaves its ends where they are.
fn rounded(line: [Point]) -> List<Point> { cut_corners(cut_corners(line)) }

fn cut_corners(line: [Point]) -> List<Point> {
  var points: List<Point> = [line[0]]
  for index in 1..line.size {
    for share in [0.25, 0.75] { points.push(line[index - 1].mix(line[index], share)) }
  }

  points + [line[line.size - 1]]
}

const anger = "#e5391f"

pub fn paint_quarrel(pen: Pen, points: [Point], time: F64) {
  zigzag = Path2D()
  for index in 1..points.size {
    (from, to) = (points[index - 1], points[index])
    bite = (to - from).perpendicular() * (0.2 + 0.1 * (time * 6.0 + F64(index)).sin())
    for point in [from.mix(to, 0.25) + bite, from.mix(to, 0.75) - bite] {
      zigzag.line_to(point.x, point.y)
    }
  }

  stroke(pen, zigzag, "rgb(255 244 220 / 0.6)", 6.0)
  stroke(pen, zigzag, anger, 2.8)
}

pub fn paint_spark(pen: Pen, position: Point, time: F64) {
  placed(pen, position, 0.0, () => {
    dot(pen, 0.0, 0.0, 13.5 + (time * 6.0).sin(), "#fff4dc")
    dot(pen, 0.0, 0.0, 11.5 + (time * 6.0).sin(), anger)
    fill(pen, "M2.5 -9 L-5.5 1.5 H-0.5 L-2.5 9 L5.5 -1.5 H0.5Z", "#fff4dc")
  })
}

// `bloom` goes from 0 to 1 as the lily opens.
pub fn paint_lily(pen: Pen, square: Square, bloom: F64, time: F64) {
  if bloom == 0.0 or scatter(square, 10) < 0.3 { return }
  angle = scatter(square, 11) * tau
  placed(
    pen,
    center_of(square) + vec2(angle.cos(), angle.sin()) * 20.0,
    angle + (time + angle).sin() * 0.15,
    () => {
      pen.scale(bloom, bloom)
      shape(pen, "M0 0 L15 -5 A16 16 0 1 0 15 5Z", "#62b356")
      if scatter(square, 12) < 0.35 { return }
      for petal in 0..7 {
        placed(
          pen,
          vec2(-2.0, 0.0),
          F64(petal) * tau / 7.0,
          () => fill(pen, oval(6.5, 0.0, 6.0, 3.2), "#ffd3e2"),
        )
      }

      dot(pen, -2.0, 0.0, 3.2, "#ffc93c")
    },
  )
}

// Sunlight comes and goes on each square of water.
pub fn paint_glint(pen: Pen, square: Square, time: F64) {
  phase = time * 0.9 + scatter(square, 13) * tau
  offset = vec2(scatter(square, 14) - 0.5, scatter(square, 15) - 0.5) * 40.0
    + vec2(phase.cos() * -5.0, 0.0)
  placed(pen, center_of(square) + offset, 0.0, () => {
    line(pen, "M-12 0 q6 -5 12 0 t12 0", "rgb(255 255 255 / {max(phase.sin(), 0.0) * 0.5})", 2.2)
  })
}
