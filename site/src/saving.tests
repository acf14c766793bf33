// What the page does while storage is full, and once there's room again.
import test_tabs { BrowserTab, css }
import ./helpers {
  copy_into_draft, draw, dry_in_turn, features, from_list, go_to_level, link_with, listed,
  make_oasis, notice, open_game, play_on, share_win, standing, stars_of, try_out, win,
}

with test_tabs

const unsaved = "That couldn't be saved, so it lasts only until you leave the page."

// Takes these steps while storage is full, and dismisses the warning.
fn while_full(tab: BrowserTab, steps: fn()) {
  tab.set_storage_full(true)
  steps()
  expect tab.is_visible("Your changes couldn't be saved on this device.")
  tab.click("Dismiss")
  tab.set_storage_full(false)
}

test "after a failed save and another tab's win, later wins are saved, and the first with them" {
  set_time_limit(2m)
  (first, second) = (open_game(), open_game())
  while_full(first, () => win(first, 1))
  win(second, 2)
  second.close()
  for number in [3, 4] { win(first, number) }
  expect stars_of(first) == [3, 3, 3, 3, 0, 0, 0, 0, 0, 0, 0, 0]
  first.reload()
  expect stars_of(first) == [3, 3, 3, 3, 0, 0, 0, 0, 0, 0, 0, 0]
}

test "a win that couldn't be saved is saved by Undo too, and the page warns of the next failure" {
  tab = open_game()
  while_full(tab, () => win(tab, 1))
  tab.click("Undo")
  expect tab.stored(:local, "scores") == some(`{"best":{"The Narrow Neck":1}}`)
  while_full(tab, () => win(tab, 2))
}

test "results that were spoiled after a failed save are set aside, and don't stop the next" {
  tab = open_game()
  while_full(tab, () => win(tab, 1))
  tab.store(:local, "scores", `{"best":`)
  win(tab, 2)
  expect tab.stored(:local, "scores.unread") == some(`{"best":`)
  tab.reload()
  expect stars_of(tab)[..3] == [3, 3, 0]
}

test "drawing goes on when the draft can't be saved, and the page says so" {
  tab = open_game()
  tab.click("Make an oasis")
  tab.set_storage_full(true)
  draw(tab, "Palm", "B1 C1")
  expect features(tab) == ["B1, a palm", "C1, a palm"]
  expect tab.is_visible("Your changes couldn't be saved on this device.")
}

test "after a failed save and another tab's drawing, the draft is saved just as it shows" {
  set_time_limit(2m)
  (first, second) = (open_game(), open_game())
  for tab in [first, second] { tab.click("Make an oasis") }
  while_full(first, () => draw(first, "Shallow water", "A1"))
  draw(second, "Shallow water", "K8")
  second.close()
  draw(first, "Shallow water", "B1 C1")
  drawn = features(first)
  expect drawn == ["A1, shallow water", "B1, shallow water", "C1, shallow water"]
  first.reload()
  first.click("Make an oasis")
  expect features(first) == drawn
}

test "when saving fails, play goes on, and a game outlasts a visit to another oasis" {
  tab = open_game()
  play_on(tab, 5, "I5")
  tab.set_storage_full(true)
  dry_in_turn(tab, "F4")
  play_on(tab, 9, "E4")
  go_to_level(tab, 5)
  expect standing(tab) == "Split Rock, week 2, par 3, best –"

  tab.set_storage_full(false)
  tab.click("Undo")
  go_to_level(tab, 9)
  expect standing(tab) == "The Horseshoe, week 1, par 5, best –"
  go_to_level(tab, 5)
  expect standing(tab) == "Split Rock, week 1, par 3, best –"
}

test "a tab that missed another's save still finds that game, and not one that it couldn't save" {
  tab = open_game()
  tab.set_storage_full(true)
  dry_in_turn(tab, "H2")
  tab.set_storage_full(false)
  tab.store(:local, "game/The Narrow Neck", "C3 J5", is_heard: false)
  go_to_level(tab, 1)
  expect notice(tab) == "This is week 2, when J5 dried."
}

test "a game that couldn't be saved stays replaced when another tab comes back to the kept week" {
  (first, second) = (open_game(), open_game())
  dry_in_turn(second, "C3")
  first.set_storage_full(true)
  dry_in_turn(first, "H2")
  first.set_storage_full(false)
  dry_in_turn(second, "J5")
  second.click("Undo")
  go_to_level(first, 1)
  expect notice(first) == "This is week 1, when C3 dried."
}

test "a game that couldn't be saved doesn't hide one that another tab has kept since" {
  (first, second) = (open_game(), open_game())
  first.set_storage_full(true)
  dry_in_turn(first, "H2")
  first.set_storage_full(false)
  go_to_level(first, each(1, 2))
  dry_in_turn(second, "C3 J5")
  go_to_level(first, 1)
  expect notice(first) == "This is week 2, when J5 dried."
}

test "when saving fails the page says so, play goes on, and the next save makes up for it" {
  set_time_limit(2m)
  tab = open_game()
  copy_into_draft(tab, "1. The Narrow Neck", "Unsaved")
  tab.set_storage_full(true)
  try_out(tab, "H2 F4")
  expect tab.count(css(".toast"), showing: unsaved) == 1
  from_list(tab, "Play Unsaved")
  dry_in_turn(tab, "J3")
  go_to_level(tab, 2)
  tab.click("My oases")
  expect tab.has_text(css("dialog [role=alert]"), "Some of this couldn't be saved")
  tab.click("Play Unsaved")
  expect standing(tab) == "Unsaved, week 1, par 2, best 2"

  tab.set_storage_full(false)
  make_oasis(tab, "Saved", "A1", "F4")
  tab.reload()
  expect listed(tab) == ["Saved, Par 1, 3 stars", "Unsaved, Par 2, 3 stars"]
}

test "the page says so too when only a game of one's own can't be saved" {
  tab = open_game()
  make_oasis(tab, "Mine", "A1", "F4")
  from_list(tab, "Play Mine")
  tab.set_storage_full(true)
  dry_in_turn(tab, "H2 I2")
  expect tab.count(css(".toast"), showing: unsaved) == 1
}

test "when saving fails, a link can still be opened, won and shared" {
  tab = open_game()
  tab.set_storage_full(true)
  tab.visit(link_with("G4 F4 E4 D4 E5"))
  expect tab.has_text(css(".toast"), "couldn't be saved")
  dry_in_turn(tab, "E4 E5")
  expect share_win(tab) == link_with("E4 E5")
}

test "when saving fails, the page says so, and the mirror image can still be played" {
  set_time_limit(2m)
  tab = open_game()
  copy_into_draft(tab, "1. The Narrow Neck", "Mine")
  try_out(tab, "F4")
  tab.set_storage_full(true)
  from_list(tab, "Flip Mine")
  expect tab.has_text(css(".toast"), "couldn't be saved")
  dry_in_turn(tab, "F4")
  expect standing(tab) == "Mine (flipped), week 1, par 1, best 1"
}

test "a mirror image that couldn't be saved is saved when another oasis is removed" {
  set_time_limit(2m)
  tab = open_game(address: link_with("E4 E5"))
  tab.set_storage_full(true)
  from_list(tab, "Flip Twin Pools")
  expect tab.count(css(".toast"), showing: unsaved) == 1
  tab.set_storage_full(false)
  from_list(tab, "Remove Twin Pools")
  tab.click("Remove")
  tab.reload()
  expect listed(tab) == ["Twin Pools (flipped), Par 2, 0 stars"]
}

test "one move with room to save also saves the link and the win that were waiting" {
  set_time_limit(2m)
  tab = open_game()
  tab.set_storage_full(true)
  tab.visit(link_with("E4 E5"))
  play_on(tab, 1, "F4")
  tab.set_storage_full(false)
  play_on(tab, 2, "D5")
  tab.reload()
  expect standing(tab) == "A Turn of the Head, week 1, par 2, best –"
  expect tab.is_visible("Oasis 1, The Narrow Neck, 3 stars")
  expect listed(tab) == ["Twin Pools, Par 2, 0 stars"]
}

test "a game that can't be saved warns once until it has been, and only on an oasis of one's own" {
  set_time_limit(2m)
  tab = open_game(address: link_with("E4 E5"))
  for (names, is_full, warnings) in [
    ("G4", true, 1), ("F4", true, 0), ("E4", false, 0), ("D4", true, 1),
  ] {
    tab.set_storage_full(is_full)
    dry_in_turn(tab, names)
    expect tab.count(css(".toast"), showing: unsaved) == warnings
    if warnings > 0 { tab.click("Dismiss") }
  }

  play_on(tab, 1, "H2")
  expect tab.count(css(".toast")) == 0
}
