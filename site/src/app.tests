import test_tabs { TestColor, css, wait }
import ./helpers { color_in, dry_in_turn, is_watery, let_settle, notice, open_game, square }

with test_tabs

const elephant_gray = TestColor { r: 148, g: 154, b: 172, a: 255 }

test "drying the neck parts the rivals, and then nothing more can dry" {
  tab = open_game()
  dry_in_turn(tab, "F4")
  expect notice(tab) == "Peace in 1 week"
  dry_in_turn(tab, "H2")
  expect tab.name_of(square("C3")) == "C3, shallow water"
}

test "a week dries the square and moves the animal, in the words and in the picture" {
  tab = open_game()
  let_settle()
  expect is_watery(color_in(tab, "D6", down: 0.2))
    and color_in(tab, "D7", down: 0.55) == elephant_gray

  dry_in_turn(tab, "D6")
  expect notice(tab) == "Week 1: D6 dries, the elephant steps to C7 and fish swim toward the deep."
  tab.hover(css("h1"))
  let_settle()
  expect not is_watery(color_in(tab, "D6", down: 0.3))
  expect color_in(tab, "C7", down: 0.55) == elephant_gray
    and color_in(tab, "D7", down: 0.55) != elephant_gray
  expect tab.name_of(square("C7")) == "C7, sand, elephant facing north"
}

test "a move that would strand a fish is refused with the reason, and takes no time" {
  tab = open_game()
  dry_in_turn(tab, "E5 D5 D4 F4")
  expect notice(tab) == "F4 can't dry: the fish at E4 would be stranded, with no way to deep water."
  expect tab.name_of(square("F4")) == "F4, shallow water"
  dry_in_turn(tab, "H2")
  expect notice(tab) == "Week 4: H2 dries and fish swim toward the deep."
}

test "open water and dry land can't be chosen" {
  tab = open_game()
  dry_in_turn(tab, "H4")
  expect notice(tab) == "H4 can't dry yet, because it has water on all four sides."
  dry_in_turn(tab, "B8")
  expect notice(tab) == "B8 is sand. Choose water at the edge of a pool."
  expect tab.is_disabled("Undo")
}

test "a double click plays one week" {
  tab = open_game()
  tab.double_click(square("C3"))
  expect notice(tab) == "Week 1: C3 dries and fish swim toward the deep."
}

test "Undo and Redo go through the weeks, and Undo takes back starting over" {
  tab = open_game()
  dry_in_turn(tab, "C3 D6")
  tab.click("Undo")
  expect notice(tab) == "This is week 1, when C3 dried."
  expect tab.name_of(square("D7")) == "D7, sand, elephant facing north"
  tab.click("Redo")
  tab.click("Start over")
  expect tab.name_of(square("C3")) == "C3, shallow water" and tab.is_disabled("Start over")
  tab.click("Undo")
  expect notice(tab) == "This is week 2, when D6 dried."
}

test "the arrow keys move between squares, and Enter dries one" {
  tab = open_game()
  tab.focus(square("E3"))
  for key in ["up", "up", "up", "right", "down", "down", "down", "enter"] { tab.press(key) }
  expect notice(tab) == "Peace in 1 week"
}

test "an animal takes a moment to walk, unless the device asks for less motion" {
  tab = open_game()
  is_still = each(false, true)
  tab.set_reduced_motion(is_still)
  let_settle()
  dry_in_turn(tab, "D6")
  wait(260ms)
  expect (color_in(tab, "C7", down: 0.55) == elephant_gray) == is_still
}
