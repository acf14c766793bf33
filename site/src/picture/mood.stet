// Shows how the animals are getting on: a jagged line joins rivals that share a pool, and lilies
// open on a pool that's at peace.
import browser
import math { tau }
import vectors { vec2 }
import ../rules/grid { Square }
import ../rules/oasis { Oasis }
import ../rules/pools { calm_water, rivals_near }
import ./brush { Pen, dot, fill, line, oval, placed, shape, stroke }
import ./geometry { Point, center_of, muzzle_of, scatter }

pub data Mood { quarrels: List<(Point, Point)>, calm: List<Square> }

// Each animal is joined only to its nearest rival, or a crowded pool would be a tangle.
pub fn Mood.of(oasis: Oasis) -> Mood {
  var quarrels = List<(Point, Point)>()
  for animal in oasis.animals {
    here = muzzle_of(animal)
    there =
      rivals_near(oasis, animal).map(muzzle_of).min_by(it => (it - here).length()) else continue
    if not quarrels.has((there, here)) { quarrels.push((here, there)) }
  }

  Mood { quarrels, calm: calm_water(oasis) }
}

const anger = "#e5391f"

pub fn paint_quarrel(pen: Pen, from: Point, to: Point, time: F64) {
  zigzag = Path2D()
  teeth = max(((to - from).length() / 13.0).to_int_clamped(), 2)
  sideways = (to - from).normalize_or_zero().perpendicular()
  for tooth in 0..=teeth {
    share = F64(tooth) / F64(teeth)
    bow = share * (1.0 - share) * F64(teeth) * 4.0
    bite = (if tooth % 2 == 0 { 1.0 } else { -1.0 })
      * (3.5 + 2.0 * (time * 6.0 + F64(tooth) * 0.5).sin())
    point = from.mix(to, share) + sideways * (bow + bite)
    zigzag.line_to(point.x, point.y)
  }

  stroke(pen, zigzag, "rgb(255 244 220 / 0.55)", 6.0)
  stroke(pen, zigzag, anger, 2.8)
  for end in [from, to] { paint_spark(pen, end, time) }
}

fn paint_spark(pen: Pen, position: Point, time: F64) {
  placed(pen, position, 0.0, () => {
    dot(pen, 0.0, 0.0, 13.5 + (time * 6.0).sin(), "#fff4dc")
    dot(pen, 0.0, 0.0, 11.5 + (time * 6.0).sin(), anger)
    fill(pen, "M2.5 -9 L-5.5 1.5 H-0.5 L-2.5 9 L5.5 -1.5 H0.5Z", "#fff4dc")
  })
}

// `bloom` goes from 0 to 1 as the lily opens.
pub fn paint_lily(pen: Pen, square: Square, bloom: F64, time: F64) {
  if bloom == 0.0 or scatter(square, 10) < 0.3 { return }
  angle = scatter(square, 11) * tau
  placed(
    pen,
    center_of(square) + vec2(angle.cos(), angle.sin()) * 20.0,
    angle + (time + angle).sin() * 0.15,
    () => {
      pen.scale(bloom, bloom)
      shape(pen, "M0 0 L15 -5 A16 16 0 1 0 15 5Z", "#62b356")
      if scatter(square, 12) < 0.35 { return }
      for petal in 0..7 {
        placed(
          pen,
          vec2(-2.0, 0.0),
          F64(petal) * tau / 7.0,
          () => fill(pen, oval(6.5, 0.0, 6.0, 3.2), "#ffd3e2"),
        )
      }

      dot(pen, -2.0, 0.0, 3.2, "#ffc93c")
    },
  )
}

// Sunlight comes and goes on each square of water.
pub fn paint_glint(pen: Pen, square: Square, time: F64) {
  phase = time * 0.9 + scatter(square, 13) * tau
  offset = vec2(scatter(square, 14) - 0.5, scatter(square, 15) - 0.5) * 40.0
    + vec2(phase.cos() * -5.0, 0.0)
  placed(pen, center_of(square) + offset, 0.0, () => {
    line(pen, "M-12 0 q6 -5 12 0 t12 0", "rgb(255 255 255 / {max(phase.sin(), 0.0) * 0.5})", 2.2)
  })
}
