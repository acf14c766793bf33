import json
import test_tabs { BrowserTab, css }
import ./helpers {
  color_in, dry_in_turn, go_to_level, let_settle, open_game, play_on, stars_of, tally, title,
  weeks_played, win,
}
import ./rules/grid { name_of }

with test_tabs

test "the stars go by the weeks over par, and the best result is kept" {
  tab = open_game()
  expect tally(tab) == ["0", "1", "–"]
  for (moves, stars, weeks, best) in [
    ("H2 I2 J3 F4", 1, "4", "4"), ("F4", 3, "1", "1"), ("H2 I2 F4", 2, "3", "1"),
  ] {
    dry_in_turn(tab, moves)
    expect tally(tab) == [weeks, "1", best] and tab.count(css(".victory .earned")) == stars
    expect tab.is_visible(
      if stars == 3 { "It can't be done in fewer." } else { "It can be done in 1." }
    )
    tab.click("Start over")
  }

  expect tab.is_visible("Oasis 1, The Narrow Neck, 3 stars") and tab.count(css("nav .earned")) == 3
}

test "a later visit keeps the stars, and opens the first oasis that's still to win" {
  tab = open_game()
  dry_in_turn(tab, "H2 F4")
  tab.reload()
  expect title(tab) == "A Turn of the Head" and tally(tab) == ["0", "2", "–"]
  expect tab.is_visible("Oasis 1, The Narrow Neck, 2 stars")
}

// Results are saved under the levels' names, so renaming a level would lose its players' stars.
test "the results that players have saved already still count, for every level" {
  tab = open_game()
  tab.store(
    :local,
    "scores",
    `{"best":{"The Narrow Neck":1,"A Turn of the Head":3,"Make Way":5,`
      + `"Slow Swimmers":3,"Split Rock":5,"Heavyweights":7,"The Island":4,"Three's a Crowd":6,`
      + `"The Horseshoe":8,"The Loop":5,"The Gorge":8,"The Last Water Hole":9}}`,
  )
  tab.reload()
  expect stars_of(tab) == [3, 2, 1, 3, 2, 1, 3, 2, 1, 3, 2, 1]
}

test "saved scores that make no sense are ignored" {
  tab = open_game()
  tab.store(:local, "scores", `{"best":{"The Narrow Neck":-4}}`)
  tab.reload()
  expect title(tab) == "The Narrow Neck" and tally(tab) == ["0", "1", "–"]
}

test "an oasis with no kept game starts afresh, and choosing the open one loses nothing" {
  tab = open_game()
  dry_in_turn(tab, "H2")
  go_to_level(tab, 1)
  expect weeks_played(tab) == "1"
  go_to_level(tab, 12)
  expect tally(tab) == ["0", "6", "–"] and tab.is_disabled("Undo")
  expect tab.count(css(".feuds li")) == 5
}

test "the last oasis leads back to one that was skipped" {
  tab = open_game()
  play_on(tab, 12, "G3 E5 H4 F4 F6 I4")
  tab.click("Next oasis")
  expect title(tab) == "The Narrow Neck"
}

// Opens the game for a player who has matched the par of every level but these.
fn open_having_skipped(numbers: [Int]) -> BrowserTab {
  var best = Map<Text, Int>()
  for index, level in levels {
    if not numbers.has(index + 1) { best[level.name] = level.par() }
  }

  tab = open_game()
  tab.store(:local, "scores", "\{\"best\":{json.encode(best)}}")
  tab
}

test "a player who goes back to an oasis that was skipped still sees the rains" {
  tab = open_having_skipped([3, 12])
  win(tab, 12)
  tab.click("Next oasis")
  dry_in_turn(tab, "C2 E4")
  expect tab.texts(css(".verdict p"))
    == ["It can't be done in fewer. The rains have come, and you have 36 of 36 stars."]
}

test "the rains come with the win that leaves no oasis to win, whichever that is" {
  set_time_limit(2m)
  last = each(1..=12)
  last_but_one = last % 12 + 1
  tab = open_having_skipped([last, last_but_one])
  for number in [last_but_one, last] {
    win(tab, number)
    expect tab.has_text(css(".verdict p"), "The rains have come") == (number == last)
  }
}

test "the whole summer can be played to the end" {
  set_time_limit(2m)
  tab = open_game()
  for index, level in levels {
    expect title(tab) == level.name
    dry_in_turn(tab, level.way.map(name_of).join(" "))
    if index < levels.size - 1 { tab.press("enter") }
  }

  expect tab.texts(css(".verdict p"))
    == ["It can't be done in fewer. The rains have come, and you have 36 of 36 stars."]
  expect not tab.is_visible("Next oasis")

  // The clouds darken the sand, and lift if the win is taken back.
  let_settle()
  clouded = color_in(tab, "F8")
  tab.click("Undo")
  let_settle()
  expect color_in(tab, "F8").r > clouded.r + 30
}
