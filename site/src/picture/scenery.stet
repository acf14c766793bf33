// Paints the rocks and palms that stand in the animals' way.
import browser
import math { tau }
import vectors { vec2 }
import ../rules/grid { Square }
import ./brush { Pen, dot, fill, line, placed, shape }
import ./geometry { Point, center_of, scatter }

const shade = "rgb(96 56 24 / 0.24)"
const boulder = "M-42 -8 L-30 -35 L2 -43 L33 -31 L43 0 L32 33 L0 43 L-31 31Z"
const frond = "M0 0 C14 -20 44 -19 62 2 L48 1 L50 9 L37 5 L37 13 L25 7 L22 14Z"

pub fn paint_rock(pen: Pen, square: Square) {
  angle = scatter(square, 1) * 1.2 - 0.6
  placed(pen, center_of(square) + vec2(6.0, 8.0), angle, () => fill(pen, boulder, shade))
  placed(pen, center_of(square), angle, () => {
    shape(pen, boulder, "#a0735a")
    fill(pen, "M43 0 L32 33 L0 43 L-31 31 L-16 16 L14 16 L24 -8Z", "#875d49")
    fill(pen, "M-28 -8 L-19 -26 L4 -30 L24 -8 L14 16 L-16 16Z", "#c19676")
    line(pen, "M-8 -18 l7 10 l-4 9", "#a0735a", 2.0)
  })

  placed(pen, center_of(square) + vec2(34.0, 33.0), angle * 3.0, () => {
    pen.scale(0.28, 0.24)
    shape(pen, boulder, "#b88c6e")
  })
}

pub fn paint_palm(pen: Pen, square: Square) {
  center = center_of(square)
  ring(pen, square, vec2(10.0, 13.0), 0.0, () => fill(pen, frond, shade))
  ring(pen, square, vec2(0.0, 0.0), 0.0, () => paint_frond(pen, "#3f7d3f"))
  ring(pen, square, vec2(0.0, 0.0), 0.5, () => {
    pen.scale(0.75, 0.75)
    paint_frond(pen, "#64a447")
  })

  for offset in [vec2(-5.0, -2.0), vec2(5.0, -3.0), vec2(0.0, 5.0)] {
    dot(pen, center.x + offset.x, center.y + offset.y, 5.5, "#7a4a26")
  }
}

const fronds_a_ring = 6

fn ring(pen: Pen, square: Square, offset: Point, twist: F64, draw: fn()) {
  for index in 0..fronds_a_ring {
    angle = scatter(square, 2) + (F64(index) + twist) * tau / F64(fronds_a_ring)
    placed(pen, center_of(square) + offset, angle, draw)
  }
}

fn paint_frond(pen: Pen, color: Str) {
  shape(pen, frond, color)
  line(pen, "M4 -1 Q32 -12 56 -1", "rgb(230 245 170 / 0.5)", 1.6)
}
