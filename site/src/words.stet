// The sentences in which the page tells what has happened, or what would.
import ./rules/animals { Animal }
import ./rules/grid { Square, name_of }
import ./rules/oasis { Oasis, Refusal }
import ./rules/pools { has_lost_pool, has_split, rivals_near }

// What a screen reader says for a square.
pub fn square_label(oasis: Oasis, square: Square) -> Text {
  var parts: List<Text> = [name_of(square), oasis.terrain[square].label]
  if oasis.animal_at(square) is some(animal) {
    parts.push("{animal.species.name} facing {animal.facing.name}")
  }

  fish = oasis.fish.count(it => it == square)
  if fish > 0 { parts.push("{fish} fish") }
  parts.join(", ")
}

pub fn reason_for(oasis: Oasis, square: Square, refusal: Refusal) -> Text {
  name = name_of(square)
  match refusal {
    :not_water => "{name} is {oasis.terrain[square].label}. Choose water at the edge of a pool."
    :not_at_edge => "{name} can't dry yet, because it has water on all four sides."
    :strands_fish(fish) =>
      "{name} can't dry: the fish at {name_of(fish)} would be stranded, with no way to deep water."
    :leaves_thirsty(animal) => "{name} can't dry: {located(animal)} would have nowhere to drink."
  }
}

// Each thing that changes when a square dries, as a clause such as "the lion steps to C4".
pub fn changes(before: Oasis, after: Oasis) -> List<Text> {
  var clauses = List<Text>()
  for index, animal in before.animals {
    moved = after.animals[index]
    if moved == animal { continue }
    article = if before.animals.count(it => it.species == animal.species) > 1 { "a" } else { "the" }
    clauses.push("{article} {animal.species.name} {motion(after, animal, moved)}")
  }

  if has_split(before.terrain, after.terrain) { clauses.push("the pool splits") }
  if has_lost_pool(before.terrain, after.terrain) { clauses.push("a pool is gone") }
  if after.fish != before.fish { clauses.push("fish swim toward the deep") }
  if clauses.is_empty() { clauses.push("nobody moves") }
  clauses
}

fn motion(after: Oasis, animal: Animal, moved: Animal) -> Text {
  if moved.square == animal.square { return "turns {moved.facing.name}" }
  verb = if after.animal_at(animal.square) is none { "steps" } else { "is pushed" }
  "{verb} to {name_of(moved.square)}"
}

pub fn about_animal(oasis: Oasis, animal: Animal) -> Text {
  rivals = rivals_near(oasis, animal).map(located)
  temper = if rivals.is_empty() { "drinks in peace" } else { "quarrels with {listed(rivals)}" }
  "The {animal.species.name} at {name_of(animal.square)} {temper}."
}

fn located(animal: Animal) -> Text { "the {animal.species.name} at {name_of(animal.square)}" }

// Joins phrases as in "this, that and the other".
pub fn listed(phrases: [Text]) -> Text {
  last = phrases.last() else return ""
  if phrases.size == 1 { last } else { "{phrases[..phrases.size - 1].join(", ")} and {last}" }
}
