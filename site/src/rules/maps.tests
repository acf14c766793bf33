import ./animals { spelled }
import ./grid { at }

pub fn oasis_of(map: Str) -> Oasis { read_map(map) else panic("the map is wrong") }

test "a map gives the ground, the fish, and the animals from the largest down" {
  oasis = oasis_of("""
    #  Lv T
    Z> f  =  F  E<
    """)
  expect oasis.animals.map(spelled) == ["elephant E2 west", "zebra A2 east", "lion B1 south"]
  expect oasis.fish == [at("B2"), at("D2")]
  expect oasis.terrain[at("A1")..=at("D1")] == [:rock, :sand, :palm, :sand]
  expect oasis.terrain[at("A2")..=at("E2")] == [:sand, :shallow, :deep, :deep, :sand]
}

test "a map is refused if it has a mistake, a thirsty animal or a stranded fish" {
  expect read_map(each("?", "Q> ~", "Z? ~", "Z< ~", "f ~", ". ".repeat(12), ".\n".repeat(9)))
    is none
}
