// What the page does while storage is full, and once there's room again.
import test_tabs { css }
import ./helpers { dry_in_turn, from_list, link_with, listed, open_game, play_on, standing }

with test_tabs

const unsaved = "That couldn't be saved, so it lasts only until you leave the page."

test "a mirror image that couldn't be saved is saved when another oasis is removed" {
  set_time_limit(2m)
  tab = open_game(address: link_with("E4 E5"))
  tab.set_storage_full(true)
  from_list(tab, "Flip Twin Pools")
  expect tab.count(css(".toast"), showing: unsaved) == 1
  tab.set_storage_full(false)
  from_list(tab, "Remove Twin Pools")
  tab.click("Remove")
  tab.reload()
  expect listed(tab) == ["Twin Pools (flipped), Par 2, 0 stars"]
}

test "one move with room to save also saves the link and the win that were waiting" {
  set_time_limit(2m)
  tab = open_game()
  tab.set_storage_full(true)
  tab.visit(link_with("E4 E5"))
  play_on(tab, 1, "F4")
  tab.set_storage_full(false)
  play_on(tab, 2, "D5")
  tab.reload()
  expect standing(tab) == "A Turn of the Head, week 1, par 2, best –"
  expect tab.is_visible("Oasis 1, The Narrow Neck, 3 stars")
  expect listed(tab) == ["Twin Pools, Par 2, 0 stars"]
}

test "a game that can't be saved warns once until it has been, and only on an oasis of one's own" {
  set_time_limit(2m)
  tab = open_game(address: link_with("E4 E5"))
  for (names, is_full, warnings) in [
    ("G4", true, 1), ("F4", true, 0), ("E4", false, 0), ("D4", true, 1),
  ] {
    tab.set_storage_full(is_full)
    dry_in_turn(tab, names)
    expect tab.count(css(".toast"), showing: unsaved) == warnings
    if warnings > 0 { tab.click("Dismiss") }
  }

  play_on(tab, 1, "H2")
  expect tab.count(css(".toast")) == 0
}
