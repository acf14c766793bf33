import ./grid { at, name_of }

// Sand, with shallow water on the named squares.
pub fn flooded(names: Str) -> Terrain {
  var terrain = [Ground.sand; square_count]
  for name in names.words() { terrain[at(name)] = :shallow }
  terrain
}

test "water is at the edge unless all four of its sides are wet" {
  terrain = flooded("C2 B3 C3 D3 C4")
  expect squares_where(square => is_edge(terrain, square)).map(name_of) == ["C2", "B3", "D3", "C4"]
}

test "water beside a rock is at the edge" {
  var terrain = flooded("C2 B3 C3 D3 C4")
  terrain[at("C2")] = :rock
  expect is_edge(terrain, at("C3")) and not is_edge(terrain, at("C2"))
}
