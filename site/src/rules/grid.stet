// The squares of the board, and which of them are next to each other.

pub const columns = 11
pub const rows = 8
pub const square_count = columns * rows

// Squares are numbered in reading order, from the top left.
pub type Square = Int where 0 <= it < square_count

pub table Direction | across: Int | down: Int {
  north             | 0           | -1
  east              | 1           | 0
  south             | 0           | 1
  west              | -1          | 0
}

pub fn column_of(square: Square) -> Int { square % columns }

pub fn row_of(square: Square) -> Int { square / columns }

// Squares that meet only at a corner don't share an edge.
pub spec fn shares_edge(a: Square, b: Square) -> Bool {
  (column_of(a) - column_of(b)).abs() + (row_of(a) - row_of(b)).abs() == 1
}

// Which way a square beside this one lies, in quarter turns clockwise from north.
pub spec fn bearing(from: Square, to: Square) -> Int {
  if row_of(to) < row_of(from) { return 0 }
  if column_of(to) > column_of(from) { return 1 }
  if row_of(to) > row_of(from) { 2 } else { 3 }
}

// The next square in a direction, or none at the rim of the board.
pub fn next_to(square: Square, direction: Direction) -> Square? {
  match direction {
    :north => Square.of(square - columns)
    :south => Square.of(square + columns)
    :west => if column_of(square) > 0 { square - 1 } else { none }
    :east => if column_of(square) < columns - 1 { square + 1 } else { none }
  }
}

// The four directions lead to the squares that share an edge, and to no others.
pub proof fn directions_cross_edges(a: Square, b: Square) {
  claim shares_edge(a, b) == any direction: Direction { next_to(a, direction) == some(b) }
}

pub table Direction.left(self) -> Direction {
  :north => :west
  :west  => :south
  :south => :east
  :east  => :north
}

pub fn Direction.opposite(self) -> Direction { @left().left() }

pub fn column_name(column: Int) -> Text { "{Char(u8('A' + column))}" }

// A square's name is its column's letter and its row's number, such as "C4".
pub fn name_of(square: Square) -> Text { "{column_name(column_of(square))}{row_of(square) + 1}" }

pub fn square_named(name: Str) -> Square? {
  for square in 0..square_count {
    if name_of(square) == name { return square }
  }

  none
}

// Reads a run of names such as "I5 F4", unless one of them isn't a square's.
pub fn squares_named(names: Str) -> List<Square>? {
  var squares = List<Square>()
  for name in names.words() { squares.push(try square_named(name)) }
  squares
}
