import test_tabs { BrowserTab, wait }
import ./helpers { dry_in_turn, notice, open_game, square, weeks_played }

with test_tabs

test "each key does what the rules say" {
  tab = open_game()
  dry_in_turn(tab, "H2 I2")
  for (key, weeks) in [
    ("z", "1"), ("y", "2"), ("y", "2"), ("r", "0"), ("r", "0"), ("ctrl+z", "2"), ("r", "0"),
  ] {
    tab.press(key)
    expect weeks_played(tab) == weeks
  }

  tab.press("h")
  expect notice(tab) == "Dry F4, and there will be peace."
}

fn hold(tab: BrowserTab, key: Str, repeats: Int) {
  tab.key_down(key)
  for _ in 0..repeats {
    wait(300ms)
    tab.key_repeat(key)
  }

  tab.key_up(key)
}

test "a held arrow goes on moving, but a held Enter presses only once" {
  tab = open_game()
  tab.focus(square("C4"))
  hold(tab, "right", 2)
  hold(tab, "enter", 4)
  expect tab.is_visible("The Narrow Neck") and notice(tab) == "Peace in 1 week"

  // A new press moves on, and holding it doesn't dry the square that the focus lands on.
  hold(tab, "enter", 4)
  expect tab.is_visible("A Turn of the Head") and tab.is_focused(square("F4"))
  expect weeks_played(tab) == "0"
  tab.press("enter")
  expect weeks_played(tab) == "1"
}
