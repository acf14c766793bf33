import random
import test_tabs { css }
import ./helpers { dry_in_turn, notice, open_game, square, weeks_played }

with test_tabs

test "the arrow keys move between squares, and Enter dries one" {
  tab = open_game()
  tab.focus(square("E3"))
  for key in ["up", "up", "up", "right", "down", "down", "down", "enter"] { tab.press(key) }
  expect notice(tab) == "Peace in 1 week"
}

test "an arrow key brings the focus to the board from anywhere, and dries nothing" {
  set_time_limit(2m)
  tab = open_game()
  key = each("up", "right", "down", "left")
  tab.press(key)
  expect tab.is_focused(square("F5")) and tab.is_disabled("Undo")

  // The focus goes back to the player's square. Undo and Redo are disabled by their clicks.
  dry_in_turn(tab, "H2")
  for control in ["Sound", "Hint", "Oasis 1, The Narrow Neck, 0 stars", "Undo", "Redo"] {
    tab.click(control)
    weeks = weeks_played(tab)
    tab.press(key)
    expect tab.is_focused(square("H2")) and weeks_played(tab) == weeks
  }

  dry_in_turn(tab, "F4")
  expect tab.is_focused("Next oasis")
  tab.press(key)
  expect tab.is_focused(square("F4")) and notice(tab) == "Peace in 2 weeks"
}

test "an arrow key is left alone while the rules are open, or with Alt held" {
  tab = open_game()
  tab.focus("Sound")
  tab.press("alt+up")
  expect tab.is_focused("Sound")
  tab.click("How to play")
  tab.press("down")
  expect tab.is_focused(css(".help h2"))
  tab.press("escape")
  tab.press("down")
  expect tab.is_focused(square("F5"))
}

test "the keyboard goes from a win straight to the next oasis's squares" {
  tab = open_game()
  tab.press_in(square("F4"), "enter")
  tab.press("enter")
  expect tab.is_visible("A Turn of the Head") and tab.is_focused(square("F4"))
}

test "after starting over from a win, the arrow keys still work" {
  tab = open_game()
  tab.press_in(square("F4"), "enter")
  tab.press("r")
  tab.press("left")
  expect tab.is_focused(square("E4"))
}

test "whatever keys are pressed, the focus is on the player's square, or else on the way onward" {
  set_time_limit(2m)
  tab = open_game()
  tab.focus(square("F4"))
  var rng = random.new(1)
  keys = ["enter", "z", "y", "r", "h", "ctrl+z", "ctrl+shift+z"]
  for _ in 0..80 {
    key = keys[rng.below(keys.size)]

    // Enter would leave a won oasis for the next.
    if key == "enter" and tab.is_visible("Next oasis") { continue }
    tab.press(key)
    expect tab.is_focused(if tab.is_visible("Next oasis") { "Next oasis" } else { square("F4") })
  }
}
