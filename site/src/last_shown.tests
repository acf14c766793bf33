import test_tabs
import ./helpers { dry_in_turn, go_to_level, notice, open_game, play_on, standing }

with test_tabs

test "a reload opens the first oasis to win, if the one that was showing has no game" {
  tab = open_game()
  dry_in_turn(tab, "H2")
  play_on(tab, 5, "I5 F4")
  each(tab.click("Start over"), dry_in_turn(tab, "G4"), go_to_level(tab, 9))
  tab.reload()
  expect standing(tab) == "The Narrow Neck, week 1, par 1, best –"
}

// Players' browsers hold entries like these, so their keys and their texts can't change.
test "an oasis of one's own that was saved earlier reopens with its game and its result" {
  id = "AAAAAAAAAAAAAAAAAAAAAAAAAAAAAAAAAAAAAAAAAAAAABQFAwMDAwAAAAAAAAMEAwMFGgAAAAAAAAAAAAAAAAAA"
    + "AAAAAAAAAAAAAAAAAAAAAAAAAAAAAA"
  code = "e7nqEAAAAAAAAAAAAAAAAAAAAAAAAAAAAAAAAAAAAAAAAAAAAAAUBQMDAwMAAAAAAAADBAMDBRoAAAAAAAAAAAAA"
    + "AAAAAAAAAAAAAAAAAAAAAAAAAAAAAAAAAAAmJTD_VHdpbiBQb29scw"
  earlier = open_game()
  earlier.store(:local, "showing", "oasis/{id}")
  earlier.store(:local, "own-game/{id}", "G4")
  earlier.store(:local, "oasis/{id}", `{"code":"` + code + `","best":3,"number":1}`)
  tab = open_game()
  expect standing(tab) == "Twin Pools, week 1, par 3, best 3"
  expect notice(tab) == "This is week 1, when G4 dried."
}
