import test_tabs { css }
import ./helpers {
  color_in, dry_in_turn, go_to_level, is_watery, let_settle, notice, open_game, open_on_phone,
  square, weeks_played,
}

with test_tabs

const invitation = "Choose a square at the water's edge to dry."
const elephant_forecast = "If D6 dries, the elephant steps to C7 and fish swim toward the deep."

test "pointing at a square shows what would happen, until the pointer leaves" {
  tab = open_game()
  tab.hover(square("D6"))
  let_settle()
  expect notice(tab) == elephant_forecast and tab.is_disabled("Undo")
  expect not is_watery(color_in(tab, "D6", across: 0.2, down: 0.2))
  token = color_in(tab, "C6", across: 0.25, down: 0.7)
  expect (token.r, token.g, token.b) == (255, 250, 240)

  tab.hover(css("h1"))
  let_settle()
  expect notice(tab) == invitation
  expect is_watery(color_in(tab, "D6", across: 0.2, down: 0.2))
  expect is_watery(color_in(tab, "C6", across: 0.25, down: 0.7))
}

test "a square that would strand a fish is crossed out before it's chosen" {
  tab = open_game()
  tab.set_reduced_motion(true)
  dry_in_turn(tab, "E5 D5 D4")
  tab.hover(square("F4"))
  let_settle()
  expect notice(tab) == "F4 can't dry: the fish at E4 would be stranded, with no way to deep water."
  cross = color_in(tab, "F4")
  expect (cross.r, cross.g, cross.b) == (217, 43, 22)

  // The fish has a ring round it.
  expect color_in(tab, "E4", across: 0.04) == cross
}

test "the keyboard's square has a forecast too" {
  tab = open_game()
  tab.focus(square("C6"))
  tab.press("right")
  expect notice(tab) == elephant_forecast
  tab.press("shift+tab")
  expect notice(tab) == invitation
}

test "Enter doesn't dry the focused square while the mouse shows another's forecast" {
  tab = open_game()
  tab.focus(square("C3"))
  tab.hover(square("F4"))
  expect notice(tab).starts_with("If F4 dries")
  tab.press("enter")
  expect notice(tab) == "If C3 dries, fish swim toward the deep." and tab.is_disabled("Undo")
  tab.press("enter")
  expect notice(tab) == "Week 1: C3 dries and fish swim toward the deep."
}

test "wherever the mouse is, a key dries nothing while the line speaks of another square" {
  set_time_limit(3m)
  tab = open_game()
  dry_in_turn(tab, "E5 D5 D4")
  key = each("enter", "space")

  // Two that can dry, then a fish's way out, open water, an animal, sand and the square just dried.
  names = ["J3", "H2", "F4", "H4", "K4", "B8", "D4"]
  for focused in names {
    for pointed in names {
      tab.hover(css("h1"))
      tab.focus("Hint")
      tab.focus(square(focused))
      own_line = notice(tab)
      tab.hover(square(pointed))
      if pointed != focused and notice(tab).contains(pointed) {
        tab.press(key)
        expect notice(tab) == own_line and weeks_played(tab) == "3"
      }

      tab.press(key)
      can_dry = focused is "J3" | "H2"
      expect tab.name_of(square(focused)).contains("dried mud") == (can_dry or focused == "D4")
      expect weeks_played(tab) == if can_dry { "4" } else { "3" }
      if can_dry { tab.press("z") }
    }
  }
}

test "nor does Enter dry the focused square while a hint names the one that the mouse is on" {
  tab = open_game()
  pointed = each("F4", "H2")
  tab.focus(square("C3"))
  tab.hover(square(pointed))
  tab.press("h")
  expect notice(tab) == "Dry F4, and there will be peace."
  tab.press("enter")
  expect notice(tab).starts_with(if pointed == "F4" { "If C3 dries" } else { "Week 1: C3 dries" })
}

test "an animal tells of its rivals, and clicking it is no mistake" {
  tab = open_game()
  tab.click(square("K4"))
  expect notice(tab) == "The lion at K4 quarrels with the zebra at B4."
  tab.hover(css("h1"))
  expect notice(tab) == invitation
}

test "a finger has to tap the same square twice running" {
  tab = open_on_phone()
  for name in ["D6", "F4", "D6"] { tab.tap(square(name)) }
  expect notice(tab) == "{elephant_forecast} Tap again to dry it." and tab.is_disabled("Undo")
  tab.tap(square("D6"))
  expect notice(tab).starts_with("Week 1: D6 dries")
  expect not tab.overflows_horizontally(css("html"))
}

test "a finger can look at an animal that has stepped onto the square that it dried" {
  tab = open_on_phone()
  go_to_level(tab, 12)
  for _ in 0..3 { tab.tap(square("J4")) }
  expect notice(tab).starts_with("The lion at J4 quarrels with")
}

test "a touch that's interrupted dries nothing, and leaves the keyboard working" {
  tab = open_on_phone()
  tab.finger_down(square("F4"), 10.0, 10.0)
  tab.cancel_touch()
  expect tab.is_disabled("Undo")
  tab.press_in(square("D6"), "enter")
  expect notice(tab).starts_with("Week 1: D6 dries")
}
