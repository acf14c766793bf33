// The square with this name, for tests.
pub fn at(name: Str) -> Square { square_named(name) else panic("no square is named {name}") }

// The squares with these names, as in "E4 E5".
pub fn squares_at(names: Str) -> List<Square> { names.words().list().map(at) }

expect name_of(0) == "A1" and name_of(12) == "B2" and name_of(87) == "K8"
expect square_named("C4") == some(35)
expect square_named("L1") is none and square_named("") is none
expect squares_named("C4 A1") == some([35, 0]) and squares_named("C4 L1") is none

test "each direction leads to the next square" {
  around = Direction.all.filter_map(direction => next_to(at("C4"), direction))
  expect around.map(name_of) == ["C3", "D4", "C5", "B4"]
}

test "the board doesn't wrap round" {
  expect next_to(at("K1"), :east) is none and next_to(at("A2"), :west) is none
  expect next_to(at("C1"), :north) is none and next_to(at("C8"), :south) is none
}

expect Direction.north.left() == :west and Direction.east.opposite() == :west
