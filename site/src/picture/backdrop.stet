// Paints all that stands still between one week and the next.
import browser
import ../rules/grid { square_count }
import ../rules/terrain { Ground, Terrain }
import ./brush { Pen, smooth_path, stroke }
import ./land { grid_lines }
import ./outline { Cover, outlines }
import ./scenery { paint_palm, paint_rock }

pub data Backdrop { terrain: Terrain, water: Cover, deep: Cover }

pub fn Backdrop.of(terrain: Terrain) -> Backdrop {
  Backdrop {
    terrain,
    water: cover_of(terrain, ground => ground.is_water),
    deep: cover_of(terrain, ground => ground == :deep),
  }
}

// Part of the way from this backdrop to another of the same oasis.
pub fn Backdrop.toward(self, other: Backdrop, share: F64) -> Backdrop {
  var blend = other
  for square in 0..square_count {
    blend.water[square] += (@water[square] - other.water[square]) * (1.0 - share)
    blend.deep[square] += (@deep[square] - other.deep[square]) * (1.0 - share)
  }

  blend
}

fn cover_of(terrain: Terrain, is_covered: fn(Ground) -> Bool) -> Cover {
  var cover = [0.0; square_count]
  for square, ground in terrain {
    if is_covered(ground) { cover[square] = 1.0 }
  }

  cover
}

// The squares that have held water, which are the same in every week of an oasis.
pub fn Backdrop.basin(self) -> Cover {
  cover_of(@terrain, ground => ground.is_water or ground == :mud)
}

// Paints the water and the scenery, over land that `paint_land` has painted.
pub fn Backdrop.paint(self, pen: Pen) {
  paint_water(pen, smooth_path(outlines(@water)), smooth_path(outlines(@deep)))
  for square, ground in @terrain {
    if ground == :rock { paint_rock(pen, square) }
    if ground == :palm { paint_palm(pen, square) }
  }
}

fn paint_water(pen: Pen, water: Path2D, deep: Path2D) {
  stroke(pen, water, "rgb(104 70 40 / 0.3)", 20.0)
  pen.save()
  pen.clip(water, :nonzero)
  pen.fill_style = "#43b9c4"
  pen.fill(water, :nonzero)
  for reach in [58.0, 34.0, 16.0] { stroke(pen, water, "rgb(170 236 216 / 0.3)", reach) }
  stroke(pen, deep, "rgb(24 116 168 / 0.3)", 24.0)
  pen.fill_style = "#1a6fa6"
  pen.fill(deep, :nonzero)
  stroke(pen, deep, "#2489b5", 8.0)
  stroke(pen, grid_lines(), "rgb(255 255 255 / 0.3)", 1.5)
  pen.restore()
  stroke(pen, water, "#effcf0", 3.0)
}
