import test_tabs { BrowserTab, TestColor, css, wait }
import ./helpers {
  color_in, copy_into_draft, draw, draw_twin_pools, dry_in_turn, features, from_list, go_to_level,
  hint_from, is_watery, let_settle, listed, notice, open_game, open_on_phone, press_by_keys,
  shared_link, square, standing, tab_to, twin_pools_features, twin_pools_strokes,
}
import ./rules/grid { at, column_of, row_of }

with test_tabs

test "a draft shows in words and in the picture, and outlasts a reload" {
  set_time_limit(2m)
  tab = open_game()
  draw_twin_pools(tab)
  tab.reload()
  tab.click("Make an oasis")
  let_settle()
  expect features(tab) == twin_pools_features and tab.value("Name") == "Twin Pools"
  expect is_watery(color_in(tab, "E4")) and not is_watery(color_in(tab, "E3"))
  expect color_in(tab, "C4").g < 150 and color_in(tab, "D5").r > 230
  expect color_in(tab, "H5", across: 0.7) == TestColor { r: 210, g: 149, b: 64, a: 255 }
}

test "each change to the board is a step of Undo, and so are clearing and copying" {
  set_time_limit(2m)
  tab = open_game()
  tab.click("Make an oasis")
  draw(tab, "Rock", "A1 A1")
  draw(tab, "Hyena", "B1")
  draw(tab, "Turn", "B1")
  tab.click("Clear")
  tab.click("Copy…")
  tab.click("11. The Gorge")
  gorge = features(tab)
  expect gorge.has("C1, sand, rhino facing south") and tab.value("Name") == "My oasis"

  steps: List<List<Text>> = [
    [],
    ["A1, a rock", "B1, sand, hyena facing west"],
    ["A1, a rock", "B1, sand, hyena facing south"],
    ["A1, a rock"],
    [],
  ]
  for step in steps {
    tab.click("Undo")
    expect features(tab) == step
  }

  expect tab.is_disabled("Undo")
  for _ in steps { tab.press("y") }
  expect features(tab) == gorge and tab.is_disabled("Redo")
}

test "a tool that can't be used says why, and changes nothing" {
  tab = open_game()
  tab.click("Make an oasis")
  draw(tab, "Fish", "B2")
  expect notice(tab) == "A fish needs water, and there's none at B2." and tab.is_disabled("Undo")
  draw(tab, "Gazelle", "A1 B1 C1 D1 E1 F1 G1 H1 I1 J1 K1 A2 B2")
  expect notice(tab) == "An oasis can't have more than 12 animals." and features(tab).size == 12
}

test "each other objection has its sentence too, and Undo takes back the last fish that fitted" {
  set_time_limit(2m)
  tab = open_game()
  copy_into_draft(tab, "1. The Narrow Neck", "Mine")
  for (tool, names, objection) in [
    ("Turn", "A1", "There's no animal at A1 to turn."),
    ("Remove", "A1", "There's no fish or animal at A1 to remove."),
    ("Lion", "C4", "An animal needs sand to stand on, and there's none at C4."),
    ("Fish", "C3 D3 E3 G3 H3 J3 C4 D4 E4 F4 G4", "An oasis can't have more than 12 fish."),
  ] {
    draw(tab, tool, names)
    expect notice(tab) == objection
  }

  tab.click("Undo")
  expect notice(tab) == "Undone." and features(tab).count(it => it.ends_with("fish")) == 11
}

test "the keys leave the game alone while the draft covers it, and leave the name its letters" {
  tab = open_game()
  dry_in_turn(tab, "H2")
  tab.click("Make an oasis")
  for key in ["z", "r", "h", "ctrl+z"] { tab.press(key) }
  tab.type("Name", "zf 5?")
  tab.press("left")
  expect tab.is_focused("Name") and tab.value("Name") == "zf 5?"
  expect notice(tab) == "Shallow water: choose a square to lay it on."
  go_to_level(tab, 1)
  expect notice(tab).starts_with("Week 1: H2 dries")
}

test "a spoiled draft gives way to an empty one" {
  tab = open_game()
  tab.store(:local, "draft", `{"name":"Ours","plan":{"tiles":["rock"]}}`)
  tab.reload()
  tab.click("Make an oasis")
  draw(tab, "Palm", "B1")
  expect features(tab) == ["B1, a palm"]
}

test "Try it gives each reason in turn, until the draft is fit" {
  set_time_limit(2m)
  tab = open_game()
  draw_twin_pools(tab)
  for (tool, names, reason) in [
    ("Turn", "H5", "The lion at H5 doesn't face water."),
    ("Shallow water", "A8", "The lion at H5 doesn't face water."),
    ("Fish", "A8", "The lion at H5 doesn't face water."),
    ("Turn", "H5 H5 H5", "The fish at A8 can't reach deep water."),
    ("Remove", "B4", "The fish at A8 can't reach deep water."),
  ] {
    draw(tab, tool, names)
    tab.click("Try it")
    expect notice(tab) == reason
  }

  tab.click("Undo")
  draw(tab, "Sand", "A8")
  draw(tab, "Remove", "B4")
  tab.click("Try it")
  expect notice(tab) == "No rivals share a pool, so there's nobody to part."
  tab.click("Undo")
  tab.reload()
  tab.click("Make an oasis")
  expect features(tab) == twin_pools_features and listed(tab).is_empty()
  tab.click("Try it")
  expect standing(tab) == "Twin Pools, week 0, par –, best –"
  expect features(tab) == twin_pools_features
}

test "a draft can't be tried without a name that fits" {
  tab = open_game()
  copy_into_draft(tab, "1. The Narrow Neck", each("", "   ", "x".repeat(31)))
  tab.click("Try it")
  expect notice(tab) == "The name has to have 1 to 30 characters."
}

test "a try isn't kept, and leaves alone the game of a level that has its name and its start" {
  tab = open_game()
  dry_in_turn(tab, "H2")
  copy_into_draft(tab, "1. The Narrow Neck", "The Narrow Neck")
  tab.click("Try it")
  dry_in_turn(tab, "C3 D6")
  tab.click("Back to drawing")
  tab.click("Try it")
  expect standing(tab) == "The Narrow Neck, week 0, par –, best –" and tab.is_disabled("Undo")
  dry_in_turn(tab, "C3 D6")
  tab.reload()
  expect notice(tab) == "This is week 1, when H2 dried."
}

test "water at the rim can't dry until something else is beside it" {
  tab = open_game()
  copy_into_draft(tab, "1. The Narrow Neck", "Rim")
  draw(tab, "Shallow water", "A1 B1 A2")
  tab.click("Try it")
  dry_in_turn(tab, "A1")
  expect notice(tab)
    == "A1 can't dry yet, because it has only water beside it. The board's rim isn't a shore."
  dry_in_turn(tab, "B1 A1")
  expect notice(tab).starts_with("Week 2: A1 dries")
}

// The water is A7, B7, A8 and B8.
fn expect_water_to_run_off(tab: BrowserTab) {
  let_settle()
  open_water = color_in(tab, "A8", across: 0.8, down: 0.2)
  expect is_watery(open_water)
  for name in ["A7", "A8"] {
    expect color_in(tab, name, across: 0.01, down: 0.6) == open_water
  }

  for name in ["A8", "B8"] {
    expect color_in(tab, name, across: 0.4, down: 0.99) == open_water
  }

  // The bank is still there along the top and the right, all the way to the rim.
  expect not is_watery(color_in(tab, "A6", across: 0.01, down: 0.9))
  expect not is_watery(color_in(tab, "C8", across: 0.1, down: 0.99))
  expect color_in(tab, "A7", across: 0.01, down: 0.12).r > open_water.r + 20
  expect color_in(tab, "B8", across: 0.88, down: 0.99).r > open_water.r + 20
}

test "water at the rim is drawn running off the board, in the draft and in a try" {
  set_time_limit(2m)
  tab = open_game()
  draw_twin_pools(tab)
  draw(tab, "Shallow water", "A7 B7 A8 B8")
  expect_water_to_run_off(tab)
  tab.click("Try it")
  expect_water_to_run_off(tab)
  dry_in_turn(tab, "A8")
  expect notice(tab).starts_with("A8 can't dry yet")
  dry_in_turn(tab, "A7")
  expect notice(tab).starts_with("Week 1: A7 dries")
}

test "a hint in a try searches, and a move stops it" {
  set_time_limit(2m)
  tab = open_game()
  copy_into_draft(tab, "11. The Gorge", "Gorge")
  tab.click("Try it")
  tab.click("Hint")
  expect notice(tab) == "Looking for a way…"
  dry_in_turn(tab, "C2")
  wait(10s)
  expect notice(tab).starts_with("Week 1: C2 dries")
    and tab.attribute("Hint", "aria-busy") != "true"

  // The search needs more frames than the tests run at, to finish in its ten seconds.
  tab.set_frame_rate(30)
  expect hint_from(tab) == "There's no way to peace within 4 weeks from here."
}

fn expect_all_in_view(tab: BrowserTab, width: Int, height: Int) {
  expect tab.bounding_box(css(".page")).y == 0.0 and not tab.overflows_horizontally(css("html"))
  board = tab.bounding_box(css(".board"))
  others = tab.bounding_boxes(css(".name, .tools button, .report, .controls button"))
  expect others.size == 23 and not others.any(box => box.overlaps(board))
  for box in others + [board] {
    expect box.x >= 0.0 and box.x + box.width <= F64(width) and box.y + box.height <= F64(height)
    expect box.width >= 30.0 and box.height >= 30.0
  }
}

// Goes from the square that has the focus to each of these by the arrows, and presses Enter there.
fn choose_by_keys(tab: BrowserTab, names: Str) {
  for name in names.words() {
    (from, to) = (at(tab.name_of(css(".squares :focus"))[..2]), at(name))
    for _ in column_of(from)..column_of(to) { tab.press("right") }
    for _ in column_of(to)..column_of(from) { tab.press("left") }
    for _ in row_of(from)..row_of(to) { tab.press("down") }
    for _ in row_of(to)..row_of(from) { tab.press("up") }
    tab.press("enter")
  }
}

test "on a small phone, either way up, a finger can draw Twin Pools, and so can the keys alone" {
  set_time_limit(5m)
  (width, height) = each((360, 640), (844, 390))
  tab = open_on_phone()
  tab.resize(width, height)
  tab.tap("Make an oasis")
  for (tool, names) in twin_pools_strokes {
    tab.tap(tool)
    for name in names.words() { tab.tap(square(name)) }
    expect_all_in_view(tab, width, height)
  }

  expect features(tab) == twin_pools_features
  press_by_keys(tab, "Clear")
  expect features(tab).is_empty()
  tab_to(tab, "Name")
  tab.press("ctrl+a")
  for key in "shift+t w i n space shift+p o o l s".words() { tab.press(key) }

  // The first tool is reached by Tab, and the rest by their own keys.
  press_by_keys(tab, "Deep water")
  tab.press("down")
  choose_by_keys(tab, twin_pools_strokes[0].1)
  for index, key in ["w", "f", "4", "5"] {
    tab.press(key)
    choose_by_keys(tab, twin_pools_strokes[index + 1].1)
  }

  expect features(tab) == twin_pools_features
  press_by_keys(tab, "Try it")
  choose_by_keys(tab, "E4 E5")
  expect notice(tab) == "Peace in 2 weeks" and tab.is_focused("Share")
  tab.press("enter")
  expect shared_link(tab).size <= "/".size + 300
  press_by_keys(tab, "My oases")
  press_by_keys(tab, "Play Twin Pools")
  choose_by_keys(tab, "G4")
  expect standing(tab) == "Twin Pools, week 1, par 2, best 2"
}

test "on a small phone, the longest name leaves room for the board and its line" {
  set_time_limit(2m)
  (width, height) = each((360, 640), (844, 390))
  tab = open_on_phone()
  tab.resize(width, height)
  copy_into_draft(tab, "1. The Narrow Neck", "W".repeat(30))
  tab.click("Try it")
  dry_in_turn(tab, "F4")
  tab.click("Start over")
  for is_try in [true, false] {
    if not is_try { from_list(tab, "Play {"W".repeat(30)}") }
    (intro, line) = (tab.bounding_box(css(".intro")), tab.bounding_box(css(".report")))
    expect line.y + line.height - tab.bounding_box(css(".page")).y <= F64(height)
    expect intro.x + intro.width <= F64(width) and not tab.overflows_horizontally(css("html"))
  }
}
