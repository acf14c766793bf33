import test_tabs { css, role }
import ./helpers { dry_in_turn, open_game, weeks_played }

with test_tabs

test "the rules open by their button or their key, and keys do nothing behind them" {
  tab = open_game()
  dry_in_turn(tab, "H2")
  tab.click("How to play")
  expect tab.is_visible(role(:dialog, "How to play"))
  tab.press("z")
  tab.click("Back to the oasis")
  expect not tab.is_visible(role(:dialog)) and weeks_played(tab) == "1"
  tab.press("?")
  expect tab.is_visible(role(:dialog))
  tab.press("escape")
  expect not tab.is_visible(role(:dialog))
}

test "the rules list the game's keys, or the tools' while the draft is open" {
  tab = open_game()
  tab.click("How to play")
  expect tab.is_visible("The arrow keys choose a square and Enter dries it.")
  expect tab.texts(css(".help dt")) == ["Undo", "Redo", "Start over", "Hint", "How to play"]
  tab.press("escape")
  tab.click("Make an oasis")
  tab.click("How to play")
  expect tab.is_visible("The arrow keys choose a square and Enter uses the tool on it.")
  expect tab.texts(css(".help dt")) == [
    "Undo", "Redo", "How to play", "Sand", "Rock", "Palm", "Shallow water", "Deep water", "Fish",
    "Turn", "Remove", "Elephant", "Rhino", "Giraffe", "Zebra", "Lion", "Warthog", "Hyena",
    "Gazelle",
  ]
  expect tab.texts(css(".help dd")).join(" ") == "Z Y ? S O P W D F T X 1 2 3 4 5 6 7 8"
}
