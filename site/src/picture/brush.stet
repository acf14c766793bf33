// Short ways to make the marks that the picture is built from.
import browser
import math { tau }
import ./geometry { Point }

pub type Pen = CanvasRenderingContext2D

// The soft dark line round creatures and scenery.
const ink = "rgb(56 32 20 / 0.6)"

// Paths are written as in SVG.
pub fn fill(pen: Pen, path: Str, color: Str) {
  pen.fill_style = color
  pen.fill(Path2D(path), :nonzero)
}

pub fn line(pen: Pen, path: Str, color: Str, width: F64) { stroke(pen, Path2D(path), color, width) }

pub fn stroke(pen: Pen, path: Path2D, color: Str, width: F64) {
  pen.stroke_style = color
  pen.line_width = width
  pen.line_cap = :round
  pen.line_join = :round
  pen.stroke(path)
}

// A filled shape with a line of ink round it.
pub fn shape(pen: Pen, path: Str, color: Str) {
  line(pen, path, ink, 3.0)
  fill(pen, path, color)
}

// The path of an ellipse.
pub fn oval(x: F64, y: F64, across: F64, down: F64) -> Text {
  "M{x - across} {y} a{across} {down} 0 1 0 {2.0 * across} 0 a{across} {down} 0 1 0 {-2.0 * across} 0Z"
}

pub fn dot(pen: Pen, x: F64, y: F64, radius: F64, color: Str) {
  pen.fill_style = color
  pen.begin_path()
  pen.arc(x, y, radius, 0, tau)
  pen.fill()
}

// Draws with the origin at `position`, and then puts the pen back as it was.
pub fn placed(pen: Pen, position: Point, angle: F64, draw: fn()) {
  pen.save()
  pen.translate(position.x, position.y)
  pen.rotate(angle)
  draw()
  pen.restore()
}

// Closed curves that pass smoothly by the points of each line.
pub fn smooth_path(lines: [List<Point>]) -> Path2D {
  path = Path2D()
  for points in lines {
    start = points[0].mix(points[points.size - 1], 0.5)
    path.move_to(start.x, start.y)
    for index, point in points {
      end = point.mix(points[(index + 1) % points.size], 0.5)
      path.quadratic_curve_to(point.x, point.y, end.x, end.y)
    }

    path.close_path()
  }

  path
}

// Draws the right half of something, and then the same again on the left.
pub fn mirrored(pen: Pen, draw: fn()) {
  draw()
  pen.save()
  pen.scale(-1, 1)
  draw()
  pen.restore()
}
