import test_tabs
import ./helpers { notice, open_game, standing }

with test_tabs

// Players' browsers hold entries like these, so their keys and their texts can't change.
test "an oasis of one's own that was saved earlier reopens with its game and its result" {
  id = "AAAAAAAAAAAAAAAAAAAAAAAAAAAAAAAAAAAAAAAAAAAAABQFAwMDAwAAAAAAAAMEAwMFGgAAAAAAAAAAAAAAAAAA"
    + "AAAAAAAAAAAAAAAAAAAAAAAAAAAAAA"
  code = "e7nqEAAAAAAAAAAAAAAAAAAAAAAAAAAAAAAAAAAAAAAAAAAAAAAUBQMDAwMAAAAAAAADBAMDBRoAAAAAAAAAAAAA"
    + "AAAAAAAAAAAAAAAAAAAAAAAAAAAAAAAAAAAmJTD_VHdpbiBQb29scw"
  earlier = open_game()
  earlier.store(:local, "showing", "oasis/{id}")
  earlier.store(:local, "own-game/{id}", "G4")
  earlier.store(:local, "oasis/{id}", `{"code":"` + code + `","best":3,"number":1}`)
  tab = open_game()
  expect standing(tab) == "Twin Pools, week 1, par 3, best 3"
  expect notice(tab) == "This is week 1, when G4 dried."
}
