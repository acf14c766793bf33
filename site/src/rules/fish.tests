import ./grid { at, name_of, squares_at }
import ./terrain { flooded }

fn swum(shallow: Str, deep: Str, fish: Str) -> List<Text> {
  var terrain = flooded(shallow)
  for name in deep.words() { terrain[at(name)] = :deep }
  retreat(terrain, squares_at(fish)).map(end => end.map(name_of) else "stranded")
}

test "each fish swims one square toward the nearest deep water, and stays once it's there" {
  expect swum("C2 D2 E2 F2", "B2 G2", "B2 C2 D2 E2") == ["B2", "B2", "C2", "F2"]
}

test "a fish follows the water round a bend" {
  expect swum("B2 B3 B4 C4 D4 D3", "D2", "B2") == ["B3"]
}

test "a fish on the square that has dried gets away on the deep side" {
  expect swum("B2 D2 E2", "F2", "C2") == ["D2"]
}

test "a fish is stranded if it's cut off from deep water, or has no water at all" {
  expect swum("B2 C2 E2", "F2", "B2 E2 H6") == ["stranded", "F2", "stranded"]
}

test "a fish can't slip through a corner" { expect swum("B2", "C3", "B2") == ["stranded"] }

test "of ways that are equally short, a fish takes the first of north, east, south and west" {
  expect swum("C3", "C2 D3 C4 B3", "C3") == ["C2"]
  expect swum("C3", "D3 C4 B3", "C3") == ["D3"]
  expect swum("C3", "C4 B3", "C3") == ["C4"]
  expect swum("C3 C2 D3 C4", "C1 E3 C5 B3", "C3") == ["B3"]
}

test "a fish on the square that has dried breaks a tie in the same way" {
  expect swum("D3 C4 B3", "E3 C5 A3", "C3") == ["D3"]
}
