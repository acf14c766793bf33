import test_tabs { css }
import ./helpers {
  color_in, dry_in_turn, from_list, go_to_level, is_watery, let_settle, link_with, notice,
  open_game, play_on, square, standing,
}

with test_tabs

test "each oasis keeps its own game through a reload, until it's won" {
  tab = open_game()
  play_on(tab, 5, "I5 F4")
  play_on(tab, 9, "E4")
  tab.reload()
  expect standing(tab) == "The Horseshoe, week 1, par 5, best –"
  expect notice(tab) == "This is week 1, when E4 dried."
  go_to_level(tab, 5)
  expect standing(tab) == "Split Rock, week 2, par 3, best –"
  dry_in_turn(tab, "G4")
  expect notice(tab) == "Peace in 3 weeks" and tab.count(css(".victory .earned")) == 3
  go_to_level(tab, 9)
  go_to_level(tab, 5)
  expect standing(tab) == "Split Rock, week 0, par 3, best 3" and tab.is_disabled("Undo")
}

test "a game comes back at the week last shown, and Undo steps back from there to the start" {
  tab = open_game()
  play_on(tab, 5, "I5 F4")
  tab.click("Undo")
  tab.reload()
  let_settle()
  expect standing(tab) == "Split Rock, week 1, par 3, best –"
  expect tab.name_of(square("I5")).starts_with("I5, dried mud")
  expect tab.name_of(square("F4")) == "F4, shallow water"
    and is_watery(color_in(tab, "F4", across: 0.9, down: 0.8))
  expect not is_watery(color_in(tab, "I5", down: 0.8))
  tab.click("Undo")
  expect standing(tab) == "Split Rock, week 0, par 3, best –" and tab.is_disabled("Undo")
}

test "a reload opens the first oasis to win, if the one that was showing has no game" {
  tab = open_game()
  dry_in_turn(tab, "H2")
  play_on(tab, 5, "I5 F4")
  each(tab.click("Start over"), dry_in_turn(tab, "G4"), go_to_level(tab, 9))
  tab.reload()
  expect standing(tab) == "The Narrow Neck, week 1, par 1, best –"
}

test "a spoiled game is dropped, and the other games and the results stay" {
  set_time_limit(2m)
  tab = open_game()
  dry_in_turn(tab, "F4")
  play_on(tab, 9, "E4")
  play_on(tab, 5, "I5 F4")
  expect tab.stored(:local, "game/Split Rock") == some("I5 F4")
  tab.store(:local, "game/Split Rock", each("I5 I5", `{"dried":`, "I5 F4 G4"))
  tab.reload()
  expect standing(tab) == "A Turn of the Head, week 0, par 2, best –"
  go_to_level(tab, 5)
  expect standing(tab) == "Split Rock, week 0, par 3, best –" and tab.is_disabled("Undo")
  go_to_level(tab, 9)
  expect standing(tab) == "The Horseshoe, week 1, par 5, best –"
  expect tab.stored(:local, "scores") == some(`{"best":{"The Narrow Neck":1}}`)
  expect tab.is_visible("Oasis 1, The Narrow Neck, 3 stars")
}

test "when saving fails, play goes on, and a game outlasts a visit to another oasis" {
  tab = open_game()
  play_on(tab, 5, "I5")
  tab.set_storage_full(true)
  dry_in_turn(tab, "F4")
  play_on(tab, 9, "E4")
  go_to_level(tab, 5)
  expect standing(tab) == "Split Rock, week 2, par 3, best –"

  tab.set_storage_full(false)
  tab.click("Undo")
  go_to_level(tab, 9)
  expect standing(tab) == "The Horseshoe, week 1, par 5, best –"
  go_to_level(tab, 5)
  expect standing(tab) == "Split Rock, week 1, par 3, best –"
}

test "two tabs don't lose each other's games, and each reopens its own" {
  set_time_limit(2m)
  (first, second) = (open_game(), open_game())
  play_on(first, 5, "I5")
  play_on(second, 9, "E4")
  dry_in_turn(first, "F4")
  dry_in_turn(second, "C6 D5")
  for tab in [first, second] { tab.reload() }
  expect standing(first) == "Split Rock, week 2, par 3, best –"
  expect standing(second) == "The Horseshoe, week 3, par 5, best –"

  go_to_level(second, 5)
  expect standing(second) == "Split Rock, week 2, par 3, best –"
  expect standing(open_game()) == "Split Rock, week 2, par 3, best –"
}

test "the button of the oasis that's showing brings another tab's game, and loses nothing" {
  (first, second) = (open_game(), open_game())
  dry_in_turn(second, "C3 J5")
  second.close()
  go_to_level(first, 1)
  expect notice(first) == "This is week 2, when J5 dried."
  first.click("Undo")
  go_to_level(first, 1)
  first.click("Redo")
  expect notice(first) == "This is week 2, when J5 dried."
  dry_in_turn(first, "F4")
  go_to_level(first, 1)
  expect notice(first) == "Peace in 3 weeks"
}

test "a link, Play and Flip each bring another tab's game of the oasis that's showing" {
  set_time_limit(2m)
  link = link_with("G4 F4 E4 D4 E5")
  (first, second) = (open_game(address: link), open_game(address: link))
  dry_in_turn(second, "G4 F4 E4")
  first.visit(link)
  expect standing(first) == "Twin Pools, week 3, par 5, best –"
  dry_in_turn(second, "D4")
  from_list(first, "Play Twin Pools")
  expect standing(first) == "Twin Pools, week 4, par 5, best –"

  for tab in [first, second] { from_list(tab, "Flip Twin Pools") }
  dry_in_turn(second, "E4 F4 G4")
  second.close()
  from_list(first, "Flip Twin Pools")
  expect standing(first) == "Twin Pools (flipped), week 3, par 5, best –"
  from_list(first, "Play Twin Pools")
  expect standing(first) == "Twin Pools, week 4, par 5, best –"
}

test "a tab that missed another's save still finds that game, and not one that it couldn't save" {
  tab = open_game()
  tab.set_storage_full(true)
  dry_in_turn(tab, "H2")
  tab.set_storage_full(false)
  tab.store(:local, "game/The Narrow Neck", "C3 J5", is_heard: false)
  go_to_level(tab, 1)
  expect notice(tab) == "This is week 2, when J5 dried."
}

test "a game that couldn't be saved stays replaced when another tab comes back to the kept week" {
  (first, second) = (open_game(), open_game())
  dry_in_turn(second, "C3")
  first.set_storage_full(true)
  dry_in_turn(first, "H2")
  first.set_storage_full(false)
  dry_in_turn(second, "J5")
  second.click("Undo")
  go_to_level(first, 1)
  expect notice(first) == "This is week 1, when C3 dried."
}

test "a game that couldn't be saved doesn't hide one that another tab has kept since" {
  (first, second) = (open_game(), open_game())
  first.set_storage_full(true)
  dry_in_turn(first, "H2")
  first.set_storage_full(false)
  go_to_level(first, each(1, 2))
  dry_in_turn(second, "C3 J5")
  go_to_level(first, 1)
  expect notice(first) == "This is week 2, when J5 dried."
}
