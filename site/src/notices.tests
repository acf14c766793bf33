import ./rules/model { Week, every_square, random_oasis }

// What a player who compared the two weeks would say had happened.
fn seen_changes(before: Week, after: Week) -> List<Text> {
  var seen = List<Text>()
  for index, animal in before.animals {
    moved = after.animals[index]
    is_only_one = before.animals.count(it => it.species == animal.species) == 1
    who = "{if is_only_one { "the" } else { "a" }} {animal.species.name}"
    if after.animals.any(it => it.square == animal.square and it.size() > animal.size()) {
      seen.push("{who} is pushed to {name_of(moved.square)}")
    } else if moved.square != animal.square {
      seen.push("{who} steps to {name_of(moved.square)}")
    } else if moved.facing != animal.facing {
      seen.push("{who} turns {moved.facing.name}")
    }
  }

  if after.pools().size > before.pools().size { seen.push("the pool splits") }
  if after.pools().size < before.pools().size { seen.push("a pool is gone") }
  if after.fish != before.fish { seen.push("fish swim toward the deep") }
  if seen.is_empty() { ["nobody moves"] } else { seen }
}

fn ending_for(week: Week) -> Text {
  can_go_on = week.is_won() or every_square().any(it => week.dry(it) is :next(_))
  if can_go_on { "" } else { " No square can dry now. Undo, or start over." }
}

test "the forecast and the report both tell what the move does, and so does a refusal" (seed: u32) {
  oasis = random_oasis(seed)
  before = Week.of(oasis)
  for square in every_square().filter(it => oasis.terrain[it].is_water) {
    (name, forecast) = (name_of(square), about_square(oasis, square)?.text else "")
    var play = Play(oasis)
    if play.dry(square) is some(refusal) {
      expect forecast == about_refusal(oasis, square, refusal).text
      expect forecast.starts_with("{name} can't dry")
      continue
    }

    seen = seen_changes(before, Week.of(play.oasis))
    expect forecast == "If {name} dries, {listed(seen)}."
    expect about_move(oasis, square, play).text
      == "Week 1: {listed(["{name} dries"] + seen)}.{ending_for(Week.of(play.oasis))}"
  }
}

test "a game's last week says that play is stuck, unless it's won, and no earlier week does" (
  seed: u32,
) {
  var play = Play(random_oasis(seed))
  while every_square().first_where(it => play.oasis.dry(it) is :dried(_)) is some(square) {
    before = play.oasis
    expect play.dry(square) is none
    ending = ending_for(Week.of(play.oasis))
    expect about_week(play).text
      == "This is week {play.weeks()}, when {name_of(square)} dried.{ending}"
    expect about_move(before, square, play).text.ends_with("start over.") == (ending != "")
  }
}
