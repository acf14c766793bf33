import test_tabs { BrowserTab, TestColor, css, wait }
import ./helpers {
  color_in, dry_in_turn, go_to_level, is_watery, let_settle, notice, open_game, square, title,
  weeks_played,
}
import ./notices { about_move }
import ./rules/grid { name_of }
import ./rules/levels { levels }
import ./rules/play { Play }
import ./rules/pools { is_peaceful }
import ./rules/terrain { squares_where }

with test_tabs

const elephant_gray = TestColor { r: 148, g: 154, b: 172, a: 255 }

test "the first oasis is won as README.md shows" {
  tab = open_game()
  expect title(tab) == "The Narrow Neck"
  tab.hover(square("F4"))
  expect notice(tab) == "If F4 dries, the pool splits and fish swim toward the deep."
  tab.click(square("F4"))
  expect notice(tab) == "Peace in 1 week" and tab.count(css(".victory .earned")) == 3
  tab.click("Next oasis")
  expect title(tab) == "A Turn of the Head"
}

test "drying the neck parts the rivals, and then nothing more can dry" {
  tab = open_game()
  dry_in_turn(tab, "F4")
  expect notice(tab) == "Peace in 1 week"
  dry_in_turn(tab, "H2")
  expect tab.name_of(square("C3")) == "C3, shallow water"
}

test "a week dries the square and moves the animal, in the words and in the picture" {
  tab = open_game()
  let_settle()
  expect is_watery(color_in(tab, "D6", down: 0.2))
    and color_in(tab, "D7", down: 0.55) == elephant_gray

  dry_in_turn(tab, "D6")
  expect notice(tab) == "Week 1: D6 dries, the elephant steps to C7 and fish swim toward the deep."
  tab.hover(css("h1"))
  let_settle()
  expect not is_watery(color_in(tab, "D6", down: 0.3))
  expect color_in(tab, "C7", down: 0.55) == elephant_gray
    and color_in(tab, "D7", down: 0.55) != elephant_gray
  expect tab.name_of(square("C7")) == "C7, sand, elephant facing north"
}

test "a move that would strand a fish is refused with the reason, and takes no time" {
  tab = open_game()
  dry_in_turn(tab, "E5 D5 D4 F4")
  expect notice(tab) == "F4 can't dry: the fish at E4 would be stranded, with no way to deep water."
  expect tab.name_of(square("F4")) == "F4, shallow water"
  dry_in_turn(tab, "H2")
  expect notice(tab) == "Week 4: H2 dries and fish swim toward the deep."
}

test "open water and dry land can't be chosen" {
  tab = open_game()
  dry_in_turn(tab, "H4")
  expect notice(tab) == "H4 can't dry yet, because it has water on all four sides."
  dry_in_turn(tab, "B8")
  expect notice(tab) == "B8 is sand. Choose water at the edge of a pool."
  expect tab.is_disabled("Undo")
}

test "a double click plays one week" {
  tab = open_game()
  tab.double_click(square("C3"))
  expect notice(tab) == "Week 1: C3 dries and fish swim toward the deep."
}

test "a double click still reports its week when an animal steps onto that square" {
  tab = open_game()
  go_to_level(tab, 12)
  tab.double_click(square("J4"))
  expect notice(tab) == "Week 1: J4 dries, the lion steps to J4 and fish swim toward the deep."
}

test "all through a long game, a double click plays one week and leaves its report showing" {
  set_time_limit(3m)
  tab = open_game()
  var play = Play(levels[0].start)
  loop {
    before = play.oasis
    choices = squares_where(it => before.dry(it) is :dried(next) and not is_peaceful(next))
    choice = choices.first() else break
    expect play.dry(choice) is none
    tab.double_click(square(name_of(choice)))
    expect notice(tab) == about_move(before, choice, play).text
  }

  expect play.weeks() > 20
}

test "Undo and Redo go through the weeks, and Undo takes back starting over" {
  tab = open_game()
  dry_in_turn(tab, "C3 D6")
  tab.click("Undo")
  expect notice(tab) == "This is week 1, when C3 dried."
  expect tab.name_of(square("D7")) == "D7, sand, elephant facing north"
  tab.click("Redo")
  tab.click("Start over")
  expect tab.name_of(square("C3")) == "C3, shallow water" and tab.is_disabled("Start over")
  tab.click("Undo")
  expect notice(tab) == "This is week 2, when D6 dried."
}

test "an animal takes a moment to walk, unless the device asks for less motion" {
  tab = open_game()
  is_still = each(false, true)
  tab.set_reduced_motion(is_still)
  let_settle()
  dry_in_turn(tab, "D6")
  wait(260ms)
  expect (color_in(tab, "C7", down: 0.55) == elephant_gray) == is_still
}

test "a move that would leave an animal thirsty is refused with the reason" {
  set_time_limit(2m)
  tab = open_game()

  // This leaves C4 and D4. One square has only four sides, and there are five animals.
  dry_in_turn(tab, "J3 J4 J5 I2 I3 I6 I5 I4 H2 H3 H6 H5 H4 G3 G5 G4 F4 E3 E5 E4 C6 D6 C5 D5 C3 D3")
  dry_in_turn(tab, "C4")
  expect notice(tab).starts_with("C4 can't dry: the warthog at ")
  expect notice(tab).ends_with(" would have nowhere to drink.")
  expect weeks_played(tab) == "26"
}

// What's painted near the corner of each square of a row: = for deep water and ~ for shallow.
fn painted_row(tab: BrowserTab, row: Int) -> Text {
  var marks = ""
  for column in "CDEFGHIJ".chars {
    color = color_in(tab, "{column}{row}", across: 0.5, down: 0.22)
    marks.add(if not is_watery(color) { "." } else if color.g < 150 { "=" } else { "~" })
  }

  marks
}

test "the picture has the water and the fish where the game does" {
  set_time_limit(2m)
  tab = open_game()
  tab.set_reduced_motion(true)
  dry_in_turn(tab, "G5 H5")
  tab.hover(css("h1"))
  let_settle()
  expect [4, 5].map(row => painted_row(tab, row)) == ["~=~~~==~", "~=~...~~"]

  // With the clock stopped, the first fish is always at the same point of its circle.
  fish = color_in(tab, "I4", across: 0.67, down: 0.62)
  expect fish.r > 230 and fish.b < 100
  expect is_watery(color_in(tab, "I3", across: 0.67, down: 0.62))
}

test "another oasis is painted afresh, with each species in its own coat" {
  tab = open_game()
  tab.set_reduced_motion(true)
  let_settle()
  go_to_level(tab, 12)
  let_settle()
  expect is_watery(color_in(tab, "G6")) and not is_watery(color_in(tab, "H5"))
  expect color_in(tab, "D8", down: 0.55) == elephant_gray
  expect color_in(tab, "F5", across: 0.6) == TestColor { r: 168, g: 155, b: 143, a: 255 }
  expect color_in(tab, "K4", across: 0.7) == TestColor { r: 210, g: 149, b: 64, a: 255 }
}

test "no run of clicks and keys breaks the page" {
  set_time_limit(2m)
  open_game().run_random_steps(80)
}
