// What two tabs of one browser share. Those that find storage full are in saving.tests.
import test_tabs { css }
import ./helpers {
  copy_into_draft, draw, dry_in_turn, features, from_list, go_to_level, hint_from, link_with,
  listed, make_oasis, notice, open_game, play_on, standing, title, try_out,
}

with test_tabs

test "two tabs don't lose each other's results" {
  (first, second) = (open_game(), open_game())
  go_to_level(second, 2)
  dry_in_turn(first, "F4")
  dry_in_turn(second, "D5 D4")
  first.reload()
  expect title(first) == "Make Way" and first.count(css("nav .earned")) == 6
}

test "two tabs don't lose each other's games, and each reopens its own" {
  set_time_limit(2m)
  (first, second) = (open_game(), open_game())
  play_on(first, 5, "I5")
  play_on(second, 9, "E4")
  dry_in_turn(first, "F4")
  dry_in_turn(second, "C6 D5")
  for tab in [first, second] { tab.reload() }
  expect standing(first) == "Split Rock, week 2, par 3, best –"
  expect standing(second) == "The Horseshoe, week 3, par 5, best –"

  go_to_level(second, 5)
  expect standing(second) == "Split Rock, week 2, par 3, best –"
  expect standing(open_game()) == "Split Rock, week 2, par 3, best –"
}

test "the button of the oasis that's showing brings another tab's game, and loses nothing" {
  (first, second) = (open_game(), open_game())
  dry_in_turn(second, "C3 J5")
  second.close()
  go_to_level(first, 1)
  expect notice(first) == "This is week 2, when J5 dried."
  first.click("Undo")
  go_to_level(first, 1)
  first.click("Redo")
  expect notice(first) == "This is week 2, when J5 dried."
  dry_in_turn(first, "F4")
  go_to_level(first, 1)
  expect notice(first) == "Peace in 3 weeks"
}

test "a link, Play and Flip each bring another tab's game of the oasis that's showing" {
  set_time_limit(2m)
  link = link_with("G4 F4 E4 D4 E5")
  (first, second) = (open_game(address: link), open_game(address: link))
  dry_in_turn(second, "G4 F4 E4")
  first.visit(link)
  expect standing(first) == "Twin Pools, week 3, par 5, best –"
  dry_in_turn(second, "D4")
  from_list(first, "Play Twin Pools")
  expect standing(first) == "Twin Pools, week 4, par 5, best –"

  for tab in [first, second] { from_list(tab, "Flip Twin Pools") }
  dry_in_turn(second, "E4 F4 G4")
  second.close()
  from_list(first, "Flip Twin Pools")
  expect standing(first) == "Twin Pools (flipped), week 3, par 5, best –"
  from_list(first, "Play Twin Pools")
  expect standing(first) == "Twin Pools, week 4, par 5, best –"
}

test "two tabs draw on one draft, and Undo doesn't erase the other's work" {
  (first, second) = (open_game(), open_game())
  for tab in [first, second] { tab.click("Make an oasis") }
  draw(first, "Rock", "A1")
  draw(second, "Palm", "B1")
  expect features(first) == ["A1, a rock", "B1, a palm"] and first.is_disabled("Undo")
}

test "two tabs lose neither each other's oases nor a shorter way" {
  set_time_limit(2m)
  (first, second) = (open_game(), open_game())
  make_oasis(first, "One", "A1", "H2 I2 J3 F4")
  make_oasis(second, "Two", "B1", "F4")
  for tab in [first, second] { from_list(tab, "Play One") }
  expect hint_from(first) == "Dry H2. Peace is 4 weeks away."
  dry_in_turn(second, "F4")
  expect notice(first) == "Choose a square at the water's edge to dry."
  dry_in_turn(first, "H2 F4")
  for tab in [first, second] {
    expect listed(tab) == ["Two, Par 1, 3 stars", "One, Par 1, 3 stars"]
  }
}

test "a hint stays while another tab lists some other oasis" {
  (first, second) = (open_game(), open_game())
  make_oasis(first, "One", "A1", "H2 F4")
  from_list(first, "Play One")
  hint = hint_from(first)
  make_oasis(second, "Two", "B1", "F4")
  expect notice(first) == hint and listed(first).size == 2
}

test "two tabs that flip one oasis share one mirror image, with its result and its game" {
  set_time_limit(2m)
  (first, second) = (open_game(), open_game())
  copy_into_draft(first, "1. The Narrow Neck", "Mine")
  try_out(first, "F4")
  for tab in [first, second] { tab.click("My oases") }
  first.click("Flip Mine")
  dry_in_turn(first, "D2 F4")
  first.click("Undo")
  second.click("Flip Mine")
  expect standing(second) == "Mine (flipped), week 1, par 1, best 2"
  for tab in [first, second] {
    expect listed(tab) == ["Mine (flipped), Par 1, 2 stars", "Mine, Par 1, 3 stars"]
  }
}
