import json
import random
import test_tabs { BrowserTab, TestColor, wait }
import ./helpers {
  color_in, dry_in_turn, go_to_level, hint_from, let_settle, link_with, notice, open_game, play_on,
  square,
}
import ./rules/animals { Species }
import ./rules/design { Design }
import ./rules/grid { Direction, at }
import ./rules/model { Week }
import ./rules/plan { Plan, Tile, crowded_board }

with test_tabs

const gold = TestColor { r: 255, g: 210, b: 63, a: 255 }

test "a hint names the next square and marks it, until the oasis changes" {
  tab = open_game()
  go_to_level(tab, 3)
  expect hint_from(tab) == "Dry C2. Peace is 2 weeks away."
  let_settle()
  expect color_in(tab, "C2", across: 0.05) == gold
  dry_in_turn(tab, "C2")
  let_settle()
  expect color_in(tab, "C2", across: 0.05) != gold
  expect hint_from(tab) == "Dry E4, and there will be peace."
  dry_in_turn(tab, "E4")
  expect tab.is_disabled("Hint")
}

test "off course, a hint searches from where the player is" {
  tab = open_game()
  dry_in_turn(tab, "H2")
  expect hint_from(tab) == "Dry F4, and there will be peace."
}

test "when peace is too far off, a hint says which week to go back to" {
  set_time_limit(2m)
  tab = open_game()
  play_on(tab, 12, "G3 C2")
  expect hint_from(tab)
    == "There's no way to peace within 4 weeks from here. Undo to week 1, and ask again."
}

test "a search is dropped if the player moves on" {
  tab = open_game()
  play_on(tab, 12, "C2")
  tab.click("Hint")
  expect notice(tab) == "Looking for a way…"
  tab.click("Undo")
  wait(1m)
  expect notice(tab) == "Choose a square at the water's edge to dry."
}

test "a player who left the level's way at once is told to start over, and that helps" {
  set_time_limit(2m)
  tab = open_game()
  play_on(tab, 12, "C2")
  expect hint_from(tab)
    == "There's no way to peace within 4 weeks from here. Start over, and ask again."
  tab.click("Start over")
  expect hint_from(tab) == "Dry G3. Peace is 6 weeks away."
}

test "a player who opens well, but not as the level's own way does, is led on to par" {
  set_time_limit(3m)
  (number, opening) = each((11, "H4"), (11, "B4"), (11, "H3"), (12, "E5"), (12, "H4"))
  tab = open_game()
  play_on(tab, number, opening)
  for weeks in reverse 1..=5 {
    hint = hint_from(tab)
    expect hint.starts_with("Dry ")
    name = hint[4..6]
    promise = if weeks == 1 {
      ", and there will be peace."
    } else {
      ". Peace is {weeks} weeks away."
    }

    expect hint == "Dry {name}{promise}"
    if (number, opening, weeks) == (11, "H4", 5) { expect name is "B4" | "G6" | "H3" }
    dry_in_turn(tab, name)
  }

  expect notice(tab) == "Peace in 6 weeks"
}

test "a player who made one mistake is sent back only to the week before it" {
  set_time_limit(2m)
  tab = open_game()
  play_on(tab, 12, "H4 I4 G6")
  expect hint_from(tab)
    == "There's no way to peace within 4 weeks from here. Undo to week 2, and ask again."
  tab.click("Undo")
  dry_in_turn(tab, "C2")
  hint = hint_from(tab)
  expect hint.starts_with("Dry ") and hint.ends_with(". Peace is 4 weeks away.")
}

test "in The Gorge, an opening that can't make par is still sent back to the start" {
  set_time_limit(2m)
  tab = open_game()
  play_on(tab, 11, "C2")
  expect hint_from(tab)
    == "There's no way to peace within 4 weeks from here. Start over, and ask again."
}

test "a week in which nothing can dry says so, and still has its reasons and its hint" {
  set_time_limit(2m)
  stuck = "No square can dry now. Undo, or start over."
  tab = open_game()
  play_on(tab, 2, "J5 I3 I4 C3 G4 D6 E4 B4 I6 H6 J4 C4 H3 F4 C6 H5 D4 H4 D3 B5 C5 D5 G5")
  expect notice(tab).starts_with("Week 23: G5 dries") and notice(tab).ends_with(". {stuck}")
  tab.hover(square("I5"))
  expect notice(tab) == "I5 can't dry: the fish at I5 would be stranded, with no way to deep water."
  tab.click("Undo")
  expect notice(tab) == "This is week 22, when D5 dried."
  tab.click("Redo")
  expect notice(tab) == "This is week 23, when G5 dried. {stuck}"
  tab.click("Start over")
  tab.click("Undo")
  expect notice(tab) == "This is week 23, when G5 dried. {stuck}"
  tab.reload()
  expect notice(tab) == "This is week 23, when G5 dried. {stuck}"
  expect hint_from(tab)
    == "There's no way to peace within 4 weeks from here. Start over, and ask again."
}

test "a search is dropped if the player turns to the draft" {
  tab = open_game()
  play_on(tab, 12, "C2")
  tab.click("Hint")
  tab.click("Make an oasis")
  go_to_level(tab, 12)
  wait(10s)
  expect notice(tab) == "This is week 1, when C2 dried."
}

fn open_try(plan: Plan) -> BrowserTab {
  tab = open_game()
  tab.store(:local, "draft", "\{\"name\":\"Mine\",\"plan\":{json.encode(plan)}}")
  tab.click("Make an oasis")
  tab.click("Try it")
  tab
}

test "on the crowded board a hint stops in time, and names only the weeks that it has ruled out" {
  set_time_limit(3m)
  tab = open_try(crowded_board())
  expect hint_from(tab, within: 11s)
    == "There's no way to peace within 2 weeks from here. Looking further would take too long."
  tab.visit(link_with("G4 F4 E4 D4 E5"))
  dry_in_turn(tab, "E4")
  expect hint_from(tab, within: 11s) == "Dry D5, and there will be peace."
}

test "asking again during a search neither puts off its answer nor starts another" {
  set_time_limit(3m)
  tab = open_try(crowded_board())
  tab.press("h")
  wait(6s)
  tab.press("h")
  wait(3s)
  expect notice(tab) == "Looking for a way…" and tab.attribute("Hint", "aria-busy") == "true"
  for _ in 0..4 {
    wait(2s)
    expect notice(tab)
      == "There's no way to peace within 2 weeks from here. Looking further would take too long."
    expect tab.attribute("Hint", "aria-busy") != "true"
  }
}

// A narrower lake would seldom have rivals, and one with no columns never.
type Width = Int where 2 <= it <= 11

// A board that's fit to try, with a lake this many columns wide, and islands for up to 12 animals.
fn random_lake(seed: u32, width: Width) -> Design {
  var rng = random.new(seed)
  loop {
    var tiles = [Tile.rock; 88]
    for place in 0..88 {
      if place % 11 >= width { continue }
      tiles[place] = match rng.below(12) {
        0 | 1 => :sand
        2 => :animal(Species.all[rng.below(8)], Direction.all[rng.below(4)])
        else => :water(false, false)
      }
    }

    plan = Plan.of(tiles) else continue
    return Design.of("Mine", plan) catch _ { continue }
  }
}

test "on any board, however slowly the page runs, a hint comes in time and the model agrees" {
  set_time_limit(5m)
  (seed, width) = (u32(each(1, 2, 3)), each(2, 3, 5, 11))
  design = random_lake(seed, width)
  tab = open_try(design.plan)
  tab.set_frame_rate(1)
  hint = hint_from(tab, within: 11s)
  weeks = hint.words().list().filter_map(word => word.to_int()).first() else 1
  start = Week.of(design.start)
  if hint.starts_with("Dry ") {
    :next(next) = start.dry(at(hint[4..6])) else panic("the model refused the hint")
    expect start.fewest_weeks(weeks) == some(weeks)
    expect if weeks == 1 { next.is_won() } else { next.fewest_weeks(weeks - 1) == some(weeks - 1) }
  } else {
    expect 1 <= weeks <= 4 and start.fewest_weeks(weeks) is none
    expect hint
      == "There's no way to peace within {weeks.with_noun("week", "weeks")} from here."
        + if weeks < 4 { " Looking further would take too long." } else { "" }
  }
}

test "a search whose time runs out while the page is hidden answers as soon as it shows" {
  set_time_limit(2m)
  tab = open_try(crowded_board())
  tab.click("Hint")
  tab.hide()
  wait(1m)
  expect notice(tab) == "Looking for a way…"
  tab.show()
  wait(1s)
  expect notice(tab)
    == "There's no way to peace within 2 weeks from here. Looking further would take too long."
}
