import test_tabs { BrowserTab, TestColor, becomes_true, wait }
import ./helpers { color_in, dry_in_turn, go_to_level, let_settle, notice, open_game }

with test_tabs

const gold = TestColor { r: 255, g: 210, b: 63, a: 255 }

fn hint_from(tab: BrowserTab) -> Text {
  tab.click("Hint")
  expect becomes_true(2m, () => notice(tab) != "Looking for a way…")
  notice(tab)
}

test "a hint names the next square and marks it, until the oasis changes" {
  tab = open_game()
  go_to_level(tab, 3)
  expect hint_from(tab) == "Dry C2. Peace is 2 weeks away."
  let_settle()
  expect color_in(tab, "C2", across: 0.05) == gold
  dry_in_turn(tab, "C2")
  let_settle()
  expect color_in(tab, "C2", across: 0.05) != gold
  expect hint_from(tab) == "Dry E4, and there will be peace."
  dry_in_turn(tab, "E4")
  expect tab.is_disabled("Hint")
}

test "off the level's own way, a hint searches from where the player is" {
  tab = open_game()
  dry_in_turn(tab, "H2")
  expect hint_from(tab) == "Dry F4, and there will be peace."
}

test "when peace is too far off, a hint says which week to go back to" {
  set_time_limit(2m)
  tab = open_game()
  go_to_level(tab, 12)
  dry_in_turn(tab, "G3 C2")
  expect hint_from(tab)
    == "There's no way to peace within 4 weeks from here. Undo to week 1, and ask again."
}

test "a search is dropped if the player moves on" {
  tab = open_game()
  go_to_level(tab, 12)
  dry_in_turn(tab, "C2")
  tab.click("Hint")
  expect notice(tab) == "Looking for a way…"
  tab.click("Undo")
  wait(1m)
  expect notice(tab) == "Choose a square at the water's edge to dry."
}

test "a player who left the level's way at once is told to start over, and that helps" {
  set_time_limit(2m)
  tab = open_game()
  go_to_level(tab, 12)
  dry_in_turn(tab, "C2")
  expect hint_from(tab)
    == "There's no way to peace within 4 weeks from here. Start over, and ask again."
  tab.click("Start over")
  expect hint_from(tab) == "Dry G3. Peace is 6 weeks away."
}
