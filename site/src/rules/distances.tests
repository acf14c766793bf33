import ./grid { at, name_of, squares_at }
import ./terrain { flooded }

test "a walk goes round the water" {
  distances = measure(Journey { terrain: flooded("C1 C2 C3"), travel: :walk, starts: [at("B1")] })
  expect distances[at("B1")] == some(0) and distances[at("D1")] == some(8)
  expect distances[at("C2")] is none
  expect route_to(distances, at("D2")).map(name_of).join(" ") == "B1 B2 B3 B4 C4 D4 D3 D2"
}

test "a rock can close the only way" {
  var terrain = flooded("B1")
  terrain[at("A2")] = :rock
  distances = measure(Journey { terrain, travel: :walk, starts: [at("A1")] })
  expect distances.count(distance => distance is not none) == 1
}

fn swims(water: Str, starts: Str) -> Distances {
  measure(Journey { terrain: flooded(water), travel: :swim, starts: squares_at(starts) })
}

test "water that meets only at a corner isn't joined" {
  distances = swims("B2 C2 D3", "B2")
  expect distances[at("C2")] == some(1) and distances[at("D3")] is none
}

test "a distance is to the nearest of several starts" {
  distances = swims("B2 C2 D2 E2 F2 G2", "B2 G2")
  expect distances[at("B2")..=at("G2")] == [some(0), some(1), some(2), some(2), some(1), some(0)]
}

expect swims("B2", "").all(distance => distance is none)
