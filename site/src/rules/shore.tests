import ./animals { animal, spelled }
import ./grid { at }
import ./terrain { flooded }

// Two rows of water, from which C3 has dried.
fn notched() -> Terrain { flooded("B3 D3 E3 F3 G3 B4 C4 D4 E4 F4 G4") }

fn settled(terrain: Terrain, animals: [Str]) -> List<Text> {
  settle(terrain, animals.map(animal)).map(spelled)
}

test "an animal that still has its place stays there" {
  expect settled(notched(), ["zebra E2 south"]) == ["zebra E2 south"]
}

test "an animal with water on another side only turns" {
  expect settled(flooded("D2 B2"), ["zebra C2 south"]) == ["zebra C2 east"]
  expect settled(flooded("C1 B2"), ["zebra C2 south"]) == ["zebra C2 west"]
  expect settled(flooded("C1"), ["zebra C2 south"]) == ["zebra C2 north"]
}

test "of the places that are equally near, an animal takes the one on its left" {
  expect settled(notched(), ["zebra C2 south"]) == ["zebra D2 south"]
}

test "a tie goes to the animal's own left, whichever way it faces" {
  corners = flooded("B2 D2 B4 D4")
  for (facing, place) in [
    ("north", "B3 north"), ("east", "C2 east"), ("south", "D3 south"), ("west", "C4 west"),
  ] {
    expect settled(corners, ["zebra C3 {facing}"]) == ["zebra {place}"]
  }
}

test "larger animals push smaller ones along the bank" {
  after = settled(notched(), ["elephant C2 south", "zebra D2 south", "gazelle E2 south"])
  expect after == ["elephant D2 south", "zebra E2 south", "gazelle F2 south"]
}

test "a smaller animal steps ahead onto the dried square, since it can't push" {
  after = settled(notched(), ["elephant D2 south", "zebra C2 south"])
  expect after == ["elephant D2 south", "zebra C3 south"]
}

test "an animal can't push one of its own size, whichever chooses first" {
  expect settled(notched(), ["zebra C2 south", "zebra D2 south"])
    == ["zebra C3 south", "zebra D2 south"]
  expect settled(notched(), ["zebra D2 south", "zebra C2 south"])
    == ["zebra D2 south", "zebra C3 south"]
}

test "the nearest place is the one with the shortest walk" {
  var terrain = flooded("D1 A6")
  expect settled(terrain, ["lion A1 south"]) == ["lion C1 east"]
  for name in ["B1", "B2", "B3"] { terrain[at(name)] = :rock }
  expect settled(terrain, ["lion A1 south"]) == ["lion A5 south"]
}

test "the choosing stops at an animal that has nowhere to drink" {
  expect settled(flooded("A1"), ["rhino B1 west", "lion A2 north", "hyena B2 west"]).size == 2
  expect settled(flooded(""), ["rhino B1 west"]).is_empty()
}
