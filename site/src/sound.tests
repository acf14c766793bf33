import test_tabs
import ./helpers { dry_in_turn, notice, open_game }

test "sound can be turned off, stays off, and the game plays either way" with test_tabs {
  tab = open_game()
  expect tab.attribute("Sound", "aria-pressed") == some("true")
  dry_in_turn(tab, "H4 H2")
  tab.click("Sound")
  tab.reload()
  expect tab.attribute("Sound", "aria-pressed") == some("false")
  dry_in_turn(tab, "F4")
  expect notice(tab) == "Peace in 2 weeks"
}
