import test_tabs { css }
import ./helpers {
  color_in, dry_in_turn, go_to_level, is_watery, let_settle, notice, open_game, play_on, square,
  standing,
}

with test_tabs

test "each oasis keeps its own game through a reload, until it's won" {
  tab = open_game()
  play_on(tab, 5, "I5 F4")
  play_on(tab, 9, "E4")
  tab.reload()
  expect standing(tab) == "The Horseshoe, week 1, par 5, best –"
  expect notice(tab) == "This is week 1, when E4 dried."
  go_to_level(tab, 5)
  expect standing(tab) == "Split Rock, week 2, par 3, best –"
  dry_in_turn(tab, "G4")
  expect notice(tab) == "Peace in 3 weeks" and tab.count(css(".victory .earned")) == 3
  go_to_level(tab, 9)
  go_to_level(tab, 5)
  expect standing(tab) == "Split Rock, week 0, par 3, best 3" and tab.is_disabled("Undo")
}

test "a game comes back at the week last shown, and Undo steps back from there to the start" {
  tab = open_game()
  play_on(tab, 5, "I5 F4")
  tab.click("Undo")
  tab.reload()
  let_settle()
  expect standing(tab) == "Split Rock, week 1, par 3, best –"
  expect tab.name_of(square("I5")).starts_with("I5, dried mud")
  expect tab.name_of(square("F4")) == "F4, shallow water"
    and is_watery(color_in(tab, "F4", across: 0.9, down: 0.8))
  expect not is_watery(color_in(tab, "I5", down: 0.8))
  tab.click("Undo")
  expect standing(tab) == "Split Rock, week 0, par 3, best –" and tab.is_disabled("Undo")
}

test "a spoiled game is dropped, and the other games and the results stay" {
  set_time_limit(2m)
  tab = open_game()
  dry_in_turn(tab, "F4")
  play_on(tab, 9, "E4")
  play_on(tab, 5, "I5 F4")
  expect tab.stored(:local, "game/Split Rock") == some("I5 F4")
  tab.store(:local, "game/Split Rock", each("I5 I5", `{"dried":`, "I5 F4 G4"))
  tab.reload()
  expect standing(tab) == "A Turn of the Head, week 0, par 2, best –"
  go_to_level(tab, 5)
  expect standing(tab) == "Split Rock, week 0, par 3, best –" and tab.is_disabled("Undo")
  go_to_level(tab, 9)
  expect standing(tab) == "The Horseshoe, week 1, par 5, best –"
  expect tab.stored(:local, "scores") == some(`{"best":{"The Narrow Neck":1}}`)
  expect tab.is_visible("Oasis 1, The Narrow Neck, 3 stars")
}
