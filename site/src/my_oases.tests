import json
import test_tabs { css }
import ./helpers {
  copy_into_draft, draw_twin_pools, dry_in_turn, from_list, go_to_level, hint_from, link_with,
  listed, make_oasis, notice, open_game, play_on, standing, try_out, verdict,
}
import ./rules/levels { levels }

with test_tabs

test "a try that's won is listed with its way, and then plays and reloads like a level" {
  set_time_limit(2m)
  tab = open_game()
  draw_twin_pools(tab)
  try_out(tab, "G4 F4 E4 D4 E5")
  expect verdict(tab) == ["Peace in 5 weeks", "No shorter way is known."]
  expect listed(tab) == ["Twin Pools, Par 5, 3 stars"] and tab.count(css("nav .earned")) == 0
  from_list(tab, "Play Twin Pools")
  dry_in_turn(tab, "G4")
  tab.reload()
  expect standing(tab) == "Twin Pools, week 1, par 5, best 5"
  expect hint_from(tab) == "Dry F4. Peace is 4 weeks away."
}

test "a copy of a level is separate from it, and its hints never send the player back" {
  set_time_limit(5m)
  tab = open_game()
  copy_into_draft(tab, "11. The Gorge", "The Gorge")
  try_out(tab, "G6 H4 H5 G3 B4 C4")
  expect tab.is_visible("Oasis 11, The Gorge, 0 stars")
  from_list(tab, "Play The Gorge")
  dry_in_turn(tab, "G6 C2")

  // This search is too long for the few frames that the tests run at, but not for a real page.
  expect hint_from(tab)
    == "There's no way to peace within 3 weeks from here. Looking further would take too long. "
      + "The known way parts from yours in week 2."
  tab.set_frame_rate(30)
  expect hint_from(tab)
    == "There's no way to peace within 4 weeks from here. The known way parts from yours in week 2."
  tab.click("Undo")
  dry_in_turn(tab, "H4 C2")
  hint = hint_from(tab)
  expect hint.starts_with("Dry ") and hint.ends_with(". Peace is 4 weeks away.")
  go_to_level(tab, 11)
  expect standing(tab) == "The Gorge, week 0, par 6, best –"
}

test "the same oasis is listed once, under its first name, and a shorter win sets its par" {
  set_time_limit(2m)
  tab = open_game()
  make_oasis(tab, "First", "A1", "H2 I2 F4")
  make_oasis(tab, "Second", "B1", "F4")
  from_list(tab, "Play First")
  dry_in_turn(tab, "J3")
  make_oasis(tab, "Renamed", "A1", "H2 I2 J3 F4")
  expect verdict(tab) == ["Peace in 4 weeks", "It can be done in 3."]
  expect tab.has_text(css(".intro p"), "This draft is in My oases, as “First”.")
  expect listed(tab) == ["Second, Par 1, 3 stars", "First, Par 3, 3 stars"]

  // The try left its game alone.
  from_list(tab, "Play First")
  expect standing(tab) == "First, week 1, par 3, best 3"
  dry_in_turn(tab, "F4")
  expect verdict(tab) == ["Peace in 2 weeks", "No shorter way is known."]
  from_list(tab, "Play First")
  expect standing(tab) == "First, week 2, par 2, best 2"
  tab.click("Start over")
  expect hint_from(tab) == "Dry J3. Peace is 2 weeks away."
}

test "a try has no known way, even if its oasis is listed" {
  tab = open_game()
  make_oasis(tab, "First", "A1", "H2 I2 F4")
  tab.click("Start over")
  expect hint_from(tab) == "Dry F4, and there will be peace."
}

test "two oases of one name keep their own games" {
  set_time_limit(2m)
  tab = open_game()
  make_oasis(tab, "Twin", "A1", "H2 F4")
  make_oasis(tab, "Twin", "B1", "F4")
  from_list(tab, css(".list li:last-child .primary"))
  dry_in_turn(tab, "J3")
  from_list(tab, css(".list li:first-child .primary"))
  expect standing(tab) == "Twin, week 0, par 1, best 1"
  dry_in_turn(tab, "J3 J4")
  tab.reload()
  expect standing(tab) == "Twin, week 2, par 1, best 1"
  from_list(tab, css(".list li:last-child .primary"))
  expect standing(tab) == "Twin, week 1, par 2, best 2"
}

test "an oasis of one's own brings no rain, and adds nothing to the total of stars" {
  set_time_limit(2m)
  tab = open_game()
  best = Map.of(levels, level => (level.name, level.par() + 1))
  tab.store(:local, "scores", "\{\"best\":{json.encode(best)}}")
  make_oasis(tab, "The Narrow Neck", "A1", "F4")
  expect verdict(tab)[1] == "No shorter way is known." and not tab.is_visible("Next oasis")
  play_on(tab, 1, "H2 F4")
  expect verdict(tab)[1] == "It can be done in 1. The rains have come, and you have 24 of 36 stars."
}

test "a spoiled oasis is dropped alone" {
  set_time_limit(2m)
  tab = open_game()
  make_oasis(tab, "Spoiled", "A1", "F4")
  [key] = tab.stored_keys(:local).filter(it => it.starts_with("oasis/")) else panic("one is saved")
  make_oasis(tab, "Sound", "B1", "F4")
  from_list(tab, "Play Spoiled")
  dry_in_turn(tab, "H2")
  tab.store(:local, key, `{"code":`, is_heard: false)
  tab.reload()
  expect listed(tab) == ["Sound, Par 1, 3 stars"]
  expect standing(tab) == "The Narrow Neck, week 0, par 1, best –"
}

test "an oasis is removed only after a yes, with its result and its game, in every tab" {
  set_time_limit(2m)
  tab = open_game()
  make_oasis(tab, "Stays", "A1", "F4")
  make_oasis(tab, "Goes", "B1", "F4")
  from_list(tab, "Play Goes")
  dry_in_turn(tab, "H2")
  other = open_game()
  expect standing(other) == "Goes, week 1, par 1, best 1"
  from_list(tab, "Remove Goes")
  tab.click("Cancel")
  expect tab.count(css(".list li")) == 2
  tab.click("Remove Goes")
  tab.click("Remove")
  expect tab.is_focused(css("#my-oases"))
  tab.click("Close")
  for each_tab in [tab, other] {
    expect standing(each_tab) == "The Narrow Neck, week 0, par 1, best –"
    expect listed(each_tab) == ["Stays, Par 1, 3 stars"]
  }

  make_oasis(tab, "Back", "B1", "H2 I2 F4")
  from_list(tab, "Play Back")
  expect standing(tab) == "Back, week 0, par 3, best 3"
}

test "removing the oasis that's behind the draft leaves the draft open" {
  tab = open_game()
  make_oasis(tab, "Goes", "B1", "F4")
  from_list(tab, "Play Goes")
  tab.click("Make an oasis")
  from_list(tab, "Remove Goes")
  tab.click("Remove")
  tab.click("Close")
  expect tab.is_visible("Try it")
}

test "the second half of a double click doesn't act on the screen that the first has brought" {
  set_time_limit(2m)
  tab = open_game()
  make_oasis(tab, "Mine", "A1", "F4")
  tab.click("Make an oasis")
  tab.click("Copy…")
  tab.double_click("5. Split Rock")
  expect notice(tab) == "This is a copy of Split Rock."
  tab.point_at("Try it", 250.0, 15.0)
  tab.double_click("Try it")
  expect notice(tab) == "Choose a square at the water's edge to dry."
  tab.click("My oases")
  tab.double_click("Play Mine")
  expect standing(tab) == "Mine, week 0, par 1, best 1"
}

test "no run of clicks and keys breaks the draft, a try or the list" {
  set_time_limit(3m)
  tab = open_game()
  make_oasis(tab, "Mine", "A1", "H2 F4")
  tab.click(each("Make an oasis", "Share", "My oases"))
  tab.run_random_steps(50)
}

test "a try and the list take the spaces off the draft's name, and the draft keeps them" {
  set_time_limit(2m)
  tab = open_game()
  copy_into_draft(tab, "3. Make Way", "  Mine  ")
  tab.click("Try it")
  expect tab.texts(css(".intro h2, .intro p"))
    == ["Mine", "Win this try to put your draft in My oases. Back to drawing"]
  dry_in_turn(tab, "C2 E4")
  tab.reload()
  tab.click("Make an oasis")
  expect tab.value("Name") == "  Mine  " and tab.is_disabled("Undo")
  from_list(tab, "Play Mine")
  expect tab.texts(css(".intro h2, .intro p"))
    == ["Mine", "Part every pair of rivals. Par is the shortest way that's known so far."]
}

test "an empty list says how to fill it" {
  invitation = "There are none yet. Make an oasis and win it, or open a link to someone else's."
  tab = open_game()
  tab.click("My oases")
  expect tab.is_visible(invitation)
  tab.visit(link_with("E4 E5"))
  tab.click("My oases")
  expect not tab.is_visible(invitation)
}
