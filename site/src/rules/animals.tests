import ./grid { at, name_of }

// Reads an animal that's written as "zebra C2 south".
pub fn animal(text: Str) -> Animal {
  [species, square, facing] = text.words().list() else panic("{text} isn't three words")
  Animal {
    species: Species.from_name(species) else panic("{species} isn't a species"),
    square: at(square),
    facing: Direction.from_name(facing) else panic("{facing} isn't a direction"),
  }
}

pub fn spelled(it: Animal) -> Text { "{it.species.name} {name_of(it.square)} {it.facing.name}" }

expect are_rivals(:lion, :zebra) and are_rivals(:zebra, :lion)
expect not are_rivals(:zebra, :hyena)

test "no species quarrels with itself, and giraffes and warthogs quarrel with nobody" {
  species = each(Species.all)
  expect not are_rivals(species, species)
  expect not are_rivals(species, :giraffe) and not are_rivals(species, :warthog)
}

test "the species are listed from the largest down, and no two are the same size" {
  for index in 1..Species.all.size {
    expect Species.all[index - 1].kilograms > Species.all[index].kilograms
  }
}

expect animal("zebra C2 south").drinks_at() == some(at("C3"))
