// What covers each square of the oasis.
import ./grid { Direction, Square, next_to, shares_edge, square_count }

// Mud is a square that has dried. Rocks and palms are in the way of animals and fish alike.
pub table Ground | is_land: Bool | is_water: Bool | label: Str {
  sand           | true          | false          | "sand"
  mud            | true          | false          | "dried mud"
  rock           | false         | false          | "a rock"
  palm           | false         | false          | "a palm"
  shallow        | false         | true           | "shallow water"
  deep           | false         | true           | "deep water"
}

pub type Terrain = [Ground; square_count]

// Only water at the edge of a pool can dry.
pub fn is_edge(terrain: Terrain, square: Square) -> Bool {
  claim result
    == (terrain[square].is_water
      and any other: Square { shares_edge(square, other) and not terrain[other].is_water })

  terrain[square].is_water
    and Direction.all.any(
      direction => next_to(square, direction) is some(other) and not terrain[other].is_water
    )
}

pub fn squares_where(is_wanted: pure fn(Square) -> Bool) -> List<Square> {
  claim every square: Square { result.has(square) == is_wanted(square) }

  var squares = List<Square>()
  for square in 0..square_count {
    if is_wanted(square) { squares.push(square) }
  }

  squares
}
