import ../rules/grid { Direction, Square, at, next_to }
import ./geometry { center_of }

fn covering(names: Str) -> Cover {
  var cover = [0.0; square_count]
  for name in names.words() { cover[at(name)] = 1.0 }
  cover
}

test "each pool has one outline, and so has each island" {
  expect outlines(covering("")).size == 0
  expect outlines(covering("B2 C2 C3")).size == 1
  expect outlines(covering("B2 D2")).size == 2
  expect outlines(covering("B2 C2 D2 B3 D3 B4 C4 D4")).size == 2
}

test "squares that meet at a corner are drawn apart" {
  expect outlines(covering(each("B2 C3", "C2 B3"))).size == 2
}

// A point is inside if a ray from it crosses the lines an odd number of times.
fn is_inside(lines: [List<Point>], point: Point) -> Bool {
  var crossings = 0
  for line in lines {
    for index, a in line {
      b = line[(index + 1) % line.size]
      if (a.y > point.y) == (b.y > point.y) { continue }
      if a.mix(b, (point.y - a.y) / (b.y - a.y)).x > point.x { crossings += 1 }
    }
  }

  crossings % 2 == 1
}

test "the outlines hold the middle of every covered square, and of no other" (
  squares: List<Square>,
) {
  var cover = [0.0; square_count]
  for square in squares { cover[square] = 1.0 }
  lines = outlines(cover)
  for square in 0..square_count {
    expect is_inside(lines, center_of(square)) == squares.has(square)
  }
}

test "a covered square at the rim runs well off the board, and no other does" (
  squares: List<Square>,
) {
  var cover = [0.0; square_count]
  for square in squares { cover[square] = 1.0 }
  lines = outlines(cover)
  for square in 0..square_count {
    for way in Direction.all.filter(it => next_to(square, it) is none) {
      for reach in [45.0, 50.0, 85.0] {
        point = center_of(square) + vec2(F64(way.across), F64(way.down)) * reach
        expect is_inside(lines, point) == squares.has(square)
      }
    }
  }
}
