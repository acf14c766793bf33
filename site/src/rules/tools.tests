import ./grid { at }
import ./plan { twin_pools }

// The plan after using a tool on each of the named squares.
pub fn drawn(plan: Plan, tool: Tool, names: Str) -> Plan {
  var next = plan
  for name in names.words() { next = use_tool(next, tool, at(name)) }
  next
}

fn tile_after(tool: Tool, name: Str) -> Tile { drawn(twin_pools(), tool, name).tiles[at(name)] }

test "a fish or an animal stays just while the ground suits it" {
  expect tile_after(:deep, "D5") == :water(true, true)
  expect tile_after(:sand, "D5") == :sand and tile_after(:rock, "D5") == :rock
  expect tile_after(:sand, "B4") == :animal(:zebra, :east)
  expect tile_after(:shallow, "B4") == :water(false, false) and tile_after(:palm, "B4") == :palm
}

test "a new animal faces water if it can, and turns clockwise" {
  expect tile_after(:animal(:rhino), "D6") == :animal(:rhino, :north)
  expect tile_after(:animal(:rhino), "A1") == :animal(:rhino, :south)
  expect tile_after(:animal(:rhino), "H5") == :animal(:rhino, :west)
  expect tile_after(:turn, "H5") == :animal(:lion, :north)
  expect drawn(twin_pools(), :turn, "H5 H5 H5 H5") == twin_pools()
}

test "removing leaves the ground" {
  expect tile_after(:remove, "D5") == :water(false, false) and tile_after(:remove, "B4") == :sand
}

test "a tool objects to a square that doesn't suit it" {
  expect tile_after(:fish, each("A1", "B4")) fails Objection.needs_water
  expect tile_after(:animal(:lion), each("C4", "D5")) fails Objection.needs_sand
  expect tile_after(:turn, "D5") fails Objection.nobody_to_turn
  expect tile_after(:remove, each("A1", "C4")) fails Objection.nothing_to_remove
}

test "twelve of each is the most, and one of the twelve can still be replaced" {
  ponds = "A1 B1 C1 D1 E1 F1 G1 H1 I1 J1 K1"
  stocked = drawn(drawn(twin_pools(), :deep, ponds), :fish, ponds)
  full = drawn(stocked, :animal(:hyena), "A2 B2 C2 D2 E2 F2 G2 H2 I2 J2")
  expect full.fish().size == 12 and full.animals().size == 12
  expect drawn(full, :fish, "C4") fails Objection.too_many_fish
  expect drawn(full, :animal(:lion), "K2") fails Objection.too_many_animals
  expect drawn(full, :fish, "D5") == full and drawn(full, :animal(:lion), "A2").animals().size == 12
}
