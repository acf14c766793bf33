// Paints the sand, the grass round the oasis, and the cracked bed that the water leaves behind.
import browser
import vectors { vec2 }
import ../rules/grid { columns, rows }
import ./brush { Pen, dot, line, placed, smooth_path, stroke }
import ./geometry { Point, height, scatter, side, width }
import ./outline { Cover, outlines }

pub fn paint_land(pen: Pen, cover: Cover) {
  bank = outlines(cover)
  basin = smooth_path(bank)
  paint_sand(pen)
  paint_grass(pen, bank, basin)
  paint_bed(pen, basin)
  stroke(pen, grid_lines(), "rgb(130 84 38 / 0.13)", 1.5)
}

fn paint_sand(pen: Pen) {
  light =
    pen.create_radial_gradient(width * 0.45, height * 0.4, 100, width / 2.0, height / 2.0, 760)
  light.add_color_stop(0, "#f7e0a8")
  light.add_color_stop(1, "#e6b672")
  pen.fill_style = light
  pen.fill_rect(0, 0, width, height)

  for seed in 0..46 {
    placed(pen, anywhere(seed), -0.2, () => {
      line(pen, "M-34 0 q17 -9 34 0 t34 0", "rgb(255 244 208 / 0.45)", 3.0)
      line(pen, "M-24 10 q17 -7 34 0", "rgb(190 130 66 / 0.2)", 2.5)
    })
  }

  for seed in 100..420 {
    grain = anywhere(seed)
    dot(pen, grain.x, grain.y, 0.8 + 1.4 * scatter(seed, 3), "rgb(160 106 52 / 0.22)")
  }
}

fn anywhere(seed: Int) -> Point { vec2(scatter(seed, 1) * width, scatter(seed, 2) * height) }

// `bank` is the line that the water came up to in the first week.
fn paint_grass(pen: Pen, bank: [List<Point>], basin: Path2D) {
  for reach in [150.0, 112.0, 74.0, 40.0] { stroke(pen, basin, "rgb(134 166 72 / 0.17)", reach) }
  for points in bank {
    for seed, point in points {
      if scatter(seed, 4) < 0.45 { continue }
      offset = vec2(scatter(seed, 5) - 0.5, scatter(seed, 6) - 0.5) * 96.0
      color = if seed % 3 == 0 { "#93a63f" } else { "#6c923c" }
      placed(
        pen,
        point + offset,
        0.0,
        () => line(pen, "M-3 0 l-4 -8 M0 0 v-11 M3 0 l4 -8", color, 2.2),
      )
    }
  }
}

fn paint_bed(pen: Pen, basin: Path2D) {
  stroke(pen, basin, "#b98d5a", 12.0)
  pen.fill_style = "#cfa26c"
  pen.fill(basin, :nonzero)
  pen.save()
  pen.clip(basin, :nonzero)
  stroke(pen, cracks(), "#9a6d42", 2.0)
  pen.restore()
}

const plate_size = 25.0

// The cracks are a brick wall whose corners have been pushed about.
fn cracks() -> Path2D {
  path = Path2D()
  for row in 0..rows * 4 {
    for column in 0..columns * 4 {
      (corner, right, below) =
        (crack_corner(column, row), crack_corner(column + 1, row), crack_corner(column, row + 1))
      path.move_to(right.x, right.y)
      path.line_to(corner.x, corner.y)
      if scatter(row * 100 + column, 9) < 0.62 { path.line_to(below.x, below.y) }
    }
  }

  path
}

fn crack_corner(column: Int, row: Int) -> Point {
  seed = row * 100 + column
  vec2(F64(column) + scatter(seed, 7) * 0.8, F64(row) + scatter(seed, 8) * 0.8) * plate_size
}

pub fn grid_lines() -> Path2D {
  path = Path2D()
  for column in 1..columns { path.add_path(Path2D("M{F64(column) * side} 0 V{height}")) }
  for row in 1..rows { path.add_path(Path2D("M0 {F64(row) * side} H{width}")) }
  path
}
