// The sentences in which the page tells what has happened, or what would.
import ./rules/advice { Advice, Landmark, foresight }
import ./rules/animals { Animal }
import ./rules/design { Flaw, longest_name }
import ./rules/grid { Direction, Square, name_of, next_to }
import ./rules/levels { levels }
import ./rules/listing { Listing }
import ./rules/oasis { Oasis, Refusal }
import ./rules/plan { Plan, most_of_each }
import ./rules/pools { has_lost_pool, has_split, rivals_near }
import ./rules/stage { Stage }
import ./rules/terrain { Ground }
import ./rules/tools { Objection, Tool }

// The line under the title. `listing` is this oasis's entry in My oases, if it has one.
pub fn introduction(stage: Stage, listing: Listing?) -> Text {
  match (stage, listing) {
    (:level(index), _) => levels[index].advice
    (:own(_), _) => "Part every pair of rivals. Par is the shortest way that's known so far."
    (:draft_try(_), none) => "Win this try to put your draft in My oases."
    (:draft_try(_), some(entry)) => "This draft is in My oases, as “{entry.design().name}”."
    (:mirror_try(_), none) => "Ties go differently in a mirror, so the flipped way doesn't win. "
      + "Win this try to put it in My oases."
    (:mirror_try(_), some(_)) => "This mirror image is now in My oases."
  }
}

// What a screen reader says for a square.
pub fn square_label(oasis: Oasis, square: Square) -> Text {
  label(
    square,
    oasis.terrain[square],
    oasis.animal_at(square),
    oasis.fish.count(it => it == square),
  )
}

pub fn tile_label(plan: Plan, square: Square) -> Text {
  tile = plan.tiles[square]
  label(square, tile.ground(), tile.animal_on(square), if tile.has_fish() { 1 } else { 0 })
}

fn label(square: Square, ground: Ground, standing: Animal?, fish: Int) -> Text {
  var parts: List<Text> = [name_of(square), ground.label]
  if standing is some(animal) {
    parts.push("{animal.species.name} facing {animal.facing.name}")
  }

  if fish > 0 { parts.push("{fish} fish") }
  parts.join(", ")
}

pub fn reason_for(oasis: Oasis, square: Square, refusal: Refusal) -> Text {
  name = name_of(square)
  match refusal {
    :not_water => "{name} is {oasis.terrain[square].label}. Choose water at the edge of a pool."
    :not_at_edge if Direction.all.any(direction => next_to(square, direction) is none) =>
      "{name} can't dry yet, because it has only water beside it. The board's rim isn't a shore."
    :not_at_edge => "{name} can't dry yet, because it has water on all four sides."
    :strands_fish(fish) =>
      "{name} can't dry: the fish at {name_of(fish)} would be stranded, with no way to deep water."
    :leaves_thirsty(animal) => "{name} can't dry: {located(animal)} would have nowhere to drink."
  }
}

// Each thing that changes when a square dries, as a clause such as "the lion steps to C4".
pub fn changes(before: Oasis, after: Oasis) -> List<Text> {
  var clauses = List<Text>()
  for index, animal in before.animals {
    moved = after.animals[index]
    if moved == animal { continue }
    article = if before.animals.count(it => it.species == animal.species) > 1 { "a" } else { "the" }
    clauses.push("{article} {animal.species.name} {motion(after, animal, moved)}")
  }

  if has_split(before.terrain, after.terrain) { clauses.push("the pool splits") }
  if has_lost_pool(before.terrain, after.terrain) { clauses.push("a pool is gone") }
  if after.fish != before.fish { clauses.push("fish swim toward the deep") }
  if clauses.is_empty() { clauses.push("nobody moves") }
  clauses
}

fn motion(after: Oasis, animal: Animal, moved: Animal) -> Text {
  if moved.square == animal.square { return "turns {moved.facing.name}" }
  verb = if after.animal_at(animal.square) is none { "steps" } else { "is pushed" }
  "{verb} to {name_of(moved.square)}"
}

pub fn about_animal(oasis: Oasis, animal: Animal) -> Text {
  rivals = rivals_near(oasis, animal).map(located)
  temper = if rivals.is_empty() { "drinks in peace" } else { "quarrels with {listed(rivals)}" }
  "The {animal.species.name} at {name_of(animal.square)} {temper}."
}

fn located(animal: Animal) -> Text { "the {animal.species.name} at {name_of(animal.square)}" }

pub fn hint_for(advice: Advice) -> Text {
  match advice {
    :dry(next, 1) => "Dry {name_of(next)}, and there will be peace."
    :dry(next, weeks) => "Dry {name_of(next)}. Peace is {weeks} weeks away."
    :no_way(landmark) => "{no_way_within(foresight)}{ending_for(landmark)}"
    :out_of_time(weeks, landmark) =>
      "{no_way_within(weeks)} Looking further would take too long.{ending_for(landmark)}"
  }
}

fn no_way_within(weeks: Int) -> Text {
  "There's no way to peace within {weeks.with_noun("week", "weeks")} from here."
}

fn ending_for(landmark: Landmark?) -> Text {
  match landmark {
    some(:last_on_course(0)) => " Start over, and ask again."
    some(:last_on_course(week)) => " Undo to week {week}, and ask again."
    some(:parting(week)) => " The known way parts from yours in week {week}."
    none => ""
  }
}

pub fn tool_label(tool: Tool) -> Text {
  match tool {
    :sand => "Sand"
    :rock => "Rock"
    :palm => "Palm"
    :shallow => "Shallow water"
    :deep => "Deep water"
    :fish => "Fish"
    :animal(species) => species.name[..1].upper_ascii() + species.name[1..]
    :turn => "Turn"
    :remove => "Remove"
  }
}

pub fn objection_to(square: Square, objection: Objection) -> Text {
  name = name_of(square)
  match objection {
    :needs_water => "A fish needs water, and there's none at {name}."
    :needs_sand => "An animal needs sand to stand on, and there's none at {name}."
    :too_many_fish => "An oasis can't have more than {most_of_each} fish."
    :too_many_animals => "An oasis can't have more than {most_of_each} animals."
    :nobody_to_turn => "There's no animal at {name} to turn."
    :nothing_to_remove => "There's no fish or animal at {name} to remove."
  }
}

pub fn about_flaw(flaw: Flaw) -> Text {
  match flaw {
    :thirsty(animal) => "The {animal.species.name} at {name_of(animal.square)} doesn't face water."
    :stranded(fish) => "The fish at {name_of(fish)} can't reach deep water."
    :no_quarrel => "No rivals share a pool, so there's nobody to part."
    :bad_name => "The name has to have 1 to {longest_name} characters."
  }
}

// Joins phrases as in "this, that and the other".
pub fn listed(phrases: [Text]) -> Text {
  last = phrases.last() else return ""
  if phrases.size == 1 { last } else { "{phrases[..phrases.size - 1].join(", ")} and {last}" }
}
