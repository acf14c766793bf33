import random
import test_tabs { BrowserTab, css, role, wait }
import ./helpers { dry_in_turn, notice, open_game, square, weeks_played }

with test_tabs

test "the rules open by their button or their key, and keys do nothing behind them" {
  tab = open_game()
  dry_in_turn(tab, "H2")
  tab.click("How to play")
  expect tab.is_visible(role(:dialog, "How to play"))
  tab.press("z")
  tab.click("Back to the oasis")
  expect not tab.is_visible(role(:dialog)) and weeks_played(tab) == "1"
  tab.press("?")
  expect tab.is_visible(role(:dialog))
  tab.press("escape")
  expect not tab.is_visible(role(:dialog))
}

test "the rules list the game's keys, or the tools' while the draft is open" {
  tab = open_game()
  tab.click("How to play")
  expect tab.is_visible("The arrow keys choose a square and Enter dries it.")
  expect tab.texts(css(".help dt")) == ["Undo", "Redo", "Start over", "Hint", "How to play"]
  tab.press("escape")
  tab.click("Make an oasis")
  tab.click("How to play")
  expect tab.is_visible("The arrow keys choose a square and Enter uses the tool on it.")
  expect tab.texts(css(".help dt")) == [
    "Undo", "Redo", "How to play", "Sand", "Rock", "Palm", "Shallow water", "Deep water", "Fish",
    "Turn", "Remove", "Elephant", "Rhino", "Giraffe", "Zebra", "Lion", "Warthog", "Hyena",
    "Gazelle",
  ]
  expect tab.texts(css(".help dd")).join(" ") == "Z Y ? S O P W D F T X 1 2 3 4 5 6 7 8"
}

test "an arrow key brings the focus to the board from anywhere, and dries nothing" {
  set_time_limit(2m)
  tab = open_game()
  key = each("up", "right", "down", "left")
  tab.press(key)
  expect tab.is_focused(square("F5")) and tab.is_disabled("Undo")

  // The focus goes back to the player's square. Undo and Redo are disabled by their clicks.
  dry_in_turn(tab, "H2")
  for control in ["Sound", "Hint", "Oasis 1, The Narrow Neck, 0 stars", "Undo", "Redo"] {
    tab.click(control)
    weeks = weeks_played(tab)
    tab.press(key)
    expect tab.is_focused(square("H2")) and weeks_played(tab) == weeks
  }

  dry_in_turn(tab, "F4")
  expect tab.is_focused("Next oasis")
  tab.press(key)
  expect tab.is_focused(square("F4")) and notice(tab) == "Peace in 2 weeks"
}

test "an arrow key is left alone while the rules are open, or with Alt held" {
  tab = open_game()
  tab.focus("Sound")
  tab.press("alt+up")
  expect tab.is_focused("Sound")
  tab.click("How to play")
  tab.press("down")
  expect tab.is_focused(css(".help h2"))
  tab.press("escape")
  tab.press("down")
  expect tab.is_focused(square("F5"))
}

test "each key does what the rules say" {
  tab = open_game()
  dry_in_turn(tab, "H2 I2")
  for (key, weeks) in [
    ("z", "1"), ("y", "2"), ("y", "2"), ("r", "0"), ("r", "0"), ("ctrl+z", "2"), ("r", "0"),
  ] {
    tab.press(key)
    expect weeks_played(tab) == weeks
  }

  tab.press("h")
  expect notice(tab) == "Dry F4, and there will be peace."
}

test "the keyboard goes from a win straight to the next oasis's squares" {
  tab = open_game()
  tab.press_in(square("F4"), "enter")
  tab.press("enter")
  expect tab.is_visible("A Turn of the Head") and tab.is_focused(square("F4"))
}

test "after starting over from a win, the arrow keys still work" {
  tab = open_game()
  tab.press_in(square("F4"), "enter")
  tab.press("r")
  tab.press("left")
  expect tab.is_focused(square("E4"))
}

test "whatever keys are pressed, the focus is on the player's square, or else on the way onward" {
  set_time_limit(2m)
  tab = open_game()
  tab.focus(square("F4"))
  var rng = random.new(1)
  keys = ["enter", "z", "y", "r", "h", "ctrl+z", "ctrl+shift+z"]
  for _ in 0..80 {
    key = keys[rng.below(keys.size)]

    // Enter would leave a won oasis for the next.
    if key == "enter" and tab.is_visible("Next oasis") { continue }
    tab.press(key)
    expect tab.is_focused(if tab.is_visible("Next oasis") { "Next oasis" } else { square("F4") })
  }
}

fn hold(tab: BrowserTab, key: Str, repeats: Int) {
  tab.key_down(key)
  for _ in 0..repeats {
    wait(300ms)
    tab.key_repeat(key)
  }

  tab.key_up(key)
}

test "a held arrow goes on moving, but a held Enter presses only once" {
  tab = open_game()
  tab.focus(square("C4"))
  hold(tab, "right", 2)
  hold(tab, "enter", 4)
  expect tab.is_visible("The Narrow Neck") and notice(tab) == "Peace in 1 week"

  // A new press moves on, and holding it doesn't dry the square that the focus lands on.
  hold(tab, "enter", 4)
  expect tab.is_visible("A Turn of the Head") and tab.is_focused(square("F4"))
  expect weeks_played(tab) == "0"
  tab.press("enter")
  expect weeks_played(tab) == "1"
}
