import ./animals { animal, spelled }
import ./grid { at, name_of, squares_at }
import ./maps { oasis_of }
import ./play { after }

fn hourglass() -> Oasis {
  oasis_of("""
    .  Ev Zv .  .  .  .  .
    .  ~  ~  ~  .  ~  ~  ~
    .  ~  =  ~  ~  ~  f  ~  L<
    .  ~  ~  ~  .  ~  ~  ~
    """)
}

test "a week dries one square, moves the fish and shuffles the animals" {
  next = after(hourglass(), "B2")
  expect next.terrain[at("B2")] == :mud and next.terrain.count(ground => ground.is_water) == 18
  expect next.fish.map(name_of) == ["F3"]
  expect next.animals.map(spelled) == ["elephant C1 south", "zebra D1 south", "lion I3 west"]
}

test "only water at the edge can dry" {
  expect hourglass().dry(at("A1")) == :refused(:not_water)
  expect hourglass().dry(at("G3")) == :refused(:not_at_edge)
  expect after(hourglass(), "B2").dry(at("B2")) == :refused(:not_water)
  expect after(hourglass(), "H3").dry(at("G3")) is :dried(_)
}

test "a neck can't dry until the fish has swum into it" {
  expect hourglass().dry(at("E3")) == :refused(:strands_fish(at("G3")))
  expect after(hourglass(), "B4").dry(at("E3")) == :refused(:strands_fish(at("F3")))
  expect after(hourglass(), "B4 D4 E3").fish.map(name_of) == ["D3"]
}

test "the way that a fish takes on a tie decides which square can dry next" {
  // Drying D1 leaves the fish two equal ways, and it takes the east one.
  oasis = after(oasis_of("= ~ ~ f ~ ~ ="), "D1")
  expect oasis.dry(at("F1")) == :refused(:strands_fish(at("E1")))
  expect oasis.dry(at("B1")) is :dried(_)
}

test "the last deep water can't dry while there's a fish" {
  expect oasis_of("~ F ~").dry(at("B1")) == :refused(:strands_fish(at("B1")))
  expect after(oasis_of("~ F ="), "B1").fish.map(name_of) == ["C1"]
}

test "a move is refused if it leaves an animal nowhere to drink" {
  expect oasis_of("Z> ~").dry(at("B1")) == :refused(:leaves_thirsty(animal("zebra A1 east")))
}

test "it's the smaller animal that would go thirsty when there's one place for two" {
  oasis = oasis_of("""
    #  #  #  #  #
    #  ~  Z< E> ~  #
    #  #  #  #  #
    """)
  expect oasis.dry(at("E2")) == :refused(:leaves_thirsty(animal("zebra C2 west")))
}

test "two animals can't start on one square" {
  terrain = oasis_of("~ . ~").terrain
  expect Oasis.of(terrain, ["zebra B1 west", "lion B1 east"].map(animal), []) is none
}

test "an oasis keeps what it's given, and animals of one size keep their order" {
  terrain = oasis_of("~ . ~ = . . ~ #").terrain
  animals = ["zebra E1 west", "lion F1 east", "zebra B1 west", "rhino C2 north"].map(animal)
  fish = squares_at("D1 C1 C1")
  oasis = Oasis.of(terrain, animals, fish) else panic("it was refused")
  expect oasis.terrain == terrain and oasis.fish == fish
  expect oasis.animals.map(spelled)
    == ["rhino C2 north", "zebra E1 west", "zebra B1 west", "lion F1 east"]
}
