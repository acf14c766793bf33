// The rain that ends the summer, once every oasis is at peace.
import browser
import vectors { vec2 }
import ./brush { Pen, line, oval, placed }
import ./geometry { height, scatter, width }

const drop_count = 90

// How much of a drop's life it spends falling. It splashes for the rest.
const falling = 0.6

// `strength` goes from 0 to 1 as the clouds come over.
pub fn paint_rain(pen: Pen, strength: F64, time: F64) {
  pen.global_alpha = strength
  pen.fill_style = "rgb(30 90 170 / 0.2)"
  pen.fill_rect(0, 0, width, height)
  for drop in 0..drop_count {
    lives = time * 1.1 + scatter(drop, 16)
    seed = drop + lives.to_int_clamped() % 100 * drop_count
    landing = vec2(scatter(seed, 17) * width, scatter(seed, 18) * height)
    placed(pen, landing, 0.0, () => paint_drop(pen, lives.floor_mod(1.0)))
  }

  pen.global_alpha = 1
}

fn paint_drop(pen: Pen, age: F64) {
  if age < falling {
    above = (falling - age) * 520.0
    line(pen, "M{above * 0.25} {-above} l7 -28", "rgb(235 246 255 / {age})", 2.0)
  } else {
    spread = (age - falling) / (1.0 - falling)
    line(
      pen,
      oval(0.0, 0.0, 3.0 + spread * 15.0, 2.0 + spread * 10.0),
      "rgb(235 246 255 / {0.7 * (1.0 - spread)})",
      2.0,
    )
  }
}
