// Positions in the picture, which is drawn in units of its own whatever its size on the screen.
import math { pi, tau }
import vectors { Vec2, vec2 }
import ../rules/animals { Animal }
import ../rules/grid { Direction, Square, column_of, columns, row_of, rows }

pub type Point = Vec2<F64>

// The length of a square's side.
pub const side = 100.0
pub const width = side * F64(columns)
pub const height = side * F64(rows)

pub fn center_of(square: Square) -> Point {
  vec2(F64(column_of(square)) + 0.5, F64(row_of(square)) + 0.5) * side
}

// A point on the water, just ahead of a drinking animal.
pub fn muzzle_of(animal: Animal) -> Point {
  center_of(animal.square) + vec2(F64(animal.facing.across), F64(animal.facing.down)) * 80.0
}

// Creatures are drawn facing south, and a heading is how far clockwise one has turned from that.
pub fn heading_along(way: Point) -> F64 { way.y.atan2(way.x) - pi / 2.0 }

pub fn heading_of(direction: Direction) -> F64 {
  heading_along(vec2(F64(direction.across), F64(direction.down)))
}

// Part of the way from one heading to another, by the shorter turn.
pub fn turned(from: F64, to: F64, share: F64) -> F64 {
  from + ((to - from + pi).floor_mod(tau) - pi) * share
}

// Goes from 0 to 1 as `value` goes from `start` to `end`, gently at both ends.
pub fn ease(start: F64, end: F64, value: F64) -> F64 {
  share = ((value - start) / (end - start)).clamp(0.0, 1.0)
  share * share * (3.0 - 2.0 * share)
}

// A number from 0 to 1 that looks random, and is always the same for the same seed and purpose.
pub fn scatter(seed: Int, purpose: Int) -> F64 {
  ((F64(seed) * 12.9898 + F64(purpose) * 78.233).sin() * 43758.5453).floor_mod(1.0)
}
