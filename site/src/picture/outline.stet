// Turns squares into a shoreline that looks natural. The squares are blurred a little, and the line
// is traced through the blur by marching squares.
import vectors { vec2 }
import ../rules/grid { columns, rows, square_count }
import ./geometry { Point, ease, side }

// How much of each square is covered, from 0 to 1. It's in between while a square is drying.
pub type Cover = [F64; square_count]

const samples_a_side = 5

// The rim of the board isn't a shore, so the samples go on past it by this many. That's far enough
// to keep the line out of sight there, and the pale water that's painted along it too.
const margin = 3
const samples_across = columns * samples_a_side + 1 + 2 * margin
const samples_down = rows * samples_a_side + 1 + 2 * margin

// Where two squares meet at a corner the blur is a half, so a level above that keeps them apart.
const level = 0.57

// A sample's column and row.
type Sample = (Int, Int)

// The line passes between two samples that are side by side, one covered and one not.
data Crossing { inside: Sample, outside: Sample }

// The closed lines round the covered squares.
pub fn outlines(cover: Cover) -> List<List<Point>> {
  blur = List.filled_by(
    samples_across * samples_down,
    index => blurred(cover, (index % samples_across, index / samples_across)),
  )
  var links = Map<Crossing, Crossing>()
  for row in 0..samples_down - 1 {
    for column in 0..samples_across - 1 { link_crossings(blur, column, row, edit links) }
  }

  var lines = List<List<Point>>()
  for start in links.keys() {
    var line = List<Point>(), crossing = start
    while links.swap_remove(crossing) is some(next) {
      line.push(position_of(blur, crossing))
      crossing = next
    }

    if not line.is_empty() { lines.push(line) }
  }

  lines
}

// The outermost samples count as uncovered, so that every line closes.
fn blurred(cover: Cover, sample: Sample) -> F64 {
  if not (0 < sample.0 < samples_across - 1 and 0 < sample.1 < samples_down - 1) { return 0.0 }
  (left, right, rightward) = straddled(sample.0, columns)
  (top, bottom, downward) = straddled(sample.1, rows)
  upper = cover[top * columns + left] * (1.0 - rightward) + cover[top * columns + right] * rightward
  lower =
    cover[bottom * columns + left] * (1.0 - rightward) + cover[bottom * columns + right] * rightward
  upper * (1.0 - downward) + lower * downward
}

// The two columns or rows whose centers a sample lies between, and the weight of the second.
// Beyond the rim, it's as it is at the rim.
fn straddled(sample: Int, count: Int) -> (Int, Int, F64) {
  position = F64((sample - margin).clamp(0, count * samples_a_side)) / F64(samples_a_side) - 0.5
  first = position.floor().to_int_clamped()
  (max(first, 0), min(first + 1, count - 1), ease(0.05, 0.95, position - F64(first)))
}

fn value_at(blur: [F64], sample: Sample) -> F64 { blur[sample.1 * samples_across + sample.0] }

// Goes round four samples, and joins each place where it enters the cover to where it next leaves.
fn link_crossings(blur: [F64], column: Int, row: Int, edit links: Map<Crossing, Crossing>) {
  corners = [(column, row), (column + 1, row), (column + 1, row + 1), (column, row + 1)]
  for first in 0..4 {
    if value_at(blur, corners[first]) <= level or value_at(blur, corners[(first + 3) % 4]) > level {
      continue
    }

    var last = first
    while value_at(blur, corners[(last + 1) % 4]) > level { last = (last + 1) % 4 }
    entry = Crossing { inside: corners[first], outside: corners[(first + 3) % 4] }
    links[entry] = Crossing { inside: corners[last], outside: corners[(last + 1) % 4] }
  }
}

fn position_of(blur: [F64], crossing: Crossing) -> Point {
  (high, low) = (value_at(blur, crossing.inside), value_at(blur, crossing.outside))
  wobbled(point_of(crossing.inside).mix(point_of(crossing.outside), (high - level) / (high - low)))
}

fn point_of(sample: Sample) -> Point {
  vec2(F64(sample.0 - margin), F64(sample.1 - margin)) * (side / F64(samples_a_side))
}

fn wobbled(point: Point) -> Point {
  across = (point.y * 0.041 + point.x * 0.013).sin() + 0.5 * (point.y * 0.093 + 2.0).sin()
  down = (point.x * 0.037 - point.y * 0.017).sin() + 0.5 * (point.x * 0.087 + 1.0).sin()
  point + vec2(across, down) * 3.0
}
