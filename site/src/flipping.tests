import test_tabs { BrowserTab, css }
import ./helpers {
  copy_into_draft, draw, draw_twin_pools, dry_in_turn, features, from_list, hint_from, listed,
  notice, open_game, open_on_phone, press_by_keys, shared_link, standing, try_out,
  twin_pools_features,
}

with test_tabs

const flipped_features: List<Text> = [
  "E4, shallow water", "F4, shallow water", "G4, shallow water", "H4, shallow water",
  "I4, deep water", "J4, sand, zebra facing west", "D5, sand, lion facing east", "E5, deep water",
  "F5, shallow water", "G5, shallow water", "H5, shallow water, 1 fish", "I5, shallow water",
]

test "Twin Pools and its mirror image keep their own results and games, and trade shorter ways" {
  set_time_limit(3m)
  tab = open_game()
  draw_twin_pools(tab)
  try_out(tab, "G4 F4 E4 D4 E5")
  from_list(tab, "Flip Twin Pools")
  expect standing(tab) == "Twin Pools (flipped), week 0, par 5, best –"
  expect features(tab) == flipped_features
  expect hint_from(tab) == "Dry E4. Peace is 5 weeks away."
  expect listed(tab) == ["Twin Pools (flipped), Par 5, 0 stars", "Twin Pools, Par 5, 3 stars"]

  dry_in_turn(tab, "E4")
  tab.reload()
  expect standing(tab) == "Twin Pools (flipped), week 1, par 5, best –"
  expect hint_from(tab) == "Dry F4. Peace is 4 weeks away."
  from_list(tab, "Play Twin Pools")
  expect standing(tab) == "Twin Pools, week 0, par 5, best 5"
  from_list(tab, "Flip Twin Pools")
  expect standing(tab) == "Twin Pools (flipped), week 1, par 5, best –"
  expect features(tab).has("E4, dried mud") and listed(tab).size == 2

  tab.click("Start over")
  dry_in_turn(tab, "G4 G5")
  expect standing(tab) == "Twin Pools (flipped), week 2, par 2, best 2"
  expect listed(tab) == ["Twin Pools (flipped), Par 2, 3 stars", "Twin Pools, Par 5, 3 stars"]
  from_list(tab, "Flip Twin Pools (flipped)")
  expect standing(tab) == "Twin Pools, week 0, par 2, best 5"
  expect hint_from(tab) == "Dry E4. Peace is 2 weeks away."
  expect listed(tab) == ["Twin Pools (flipped), Par 2, 3 stars", "Twin Pools, Par 2, 1 star"]

  from_list(tab, "Remove Twin Pools")
  tab.click("Remove")
  tab.click("Close")
  expect listed(tab) == ["Twin Pools (flipped), Par 2, 3 stars"]
  from_list(tab, "Share Twin Pools (flipped)")
  other = open_game(address: shared_link(tab), browser: "other")
  expect standing(other) == "Twin Pools (flipped), week 0, par 2, best –"
  from_list(other, "Flip Twin Pools (flipped)")
  expect standing(other) == "Twin Pools (flipped) (flipped), week 0, par 2, best –"
  expect features(other) == twin_pools_features
}

test "an oasis that's its own mirror image is simply shown" {
  set_time_limit(2m)
  tab = open_game()
  tab.click("Make an oasis")
  draw(tab, "Shallow water", "D4 E4 F4 G4 H4")
  draw(tab, "Lion", "F3")
  draw(tab, "Zebra", "C4 I4")
  try_out(tab, "E4 G4")
  from_list(tab, "Flip My oasis")
  expect standing(tab) == "My oasis, week 0, par 2, best 2"
  expect listed(tab) == ["My oasis, Par 2, 3 stars"]
  expect hint_from(tab) == "Dry E4. Peace is 2 weeks away."
}

test "its own mirror image keeps its way, even if the flipped one would bring peace sooner" {
  set_time_limit(2m)
  tab = open_game()
  tab.click("Make an oasis")
  draw(tab, "Shallow water", "E4 F4 G4 F5 F6")
  draw(tab, "Lion", "F3")
  draw(tab, "Zebra", "F7")
  try_out(tab, "G4 F4 F5")
  from_list(tab, "Flip My oasis")
  expect standing(tab) == "My oasis, week 0, par 3, best 3"
  dry_in_turn(tab, "E4 F4")
  expect notice(tab) == "Peace in 2 weeks"
}

test "a flipped way that brings peace early ends there" {
  set_time_limit(2m)
  tab = open_game()
  draw_twin_pools(tab)
  try_out(tab, "F4 G5 E5")
  from_list(tab, "Flip Twin Pools")
  expect listed(tab) == ["Twin Pools (flipped), Par 2, 0 stars", "Twin Pools, Par 3, 3 stars"]
  dry_in_turn(tab, "F4 E5")
  expect notice(tab) == "Peace in 2 weeks"
}

test "if the flipped way doesn't win, the mirror image is a try, and is listed once it's won" {
  set_time_limit(2m)
  tab = open_game()
  copy_into_draft(tab, "3. Make Way", "Mine")
  drawn = features(tab)
  try_out(tab, "C2 E4")
  from_list(tab, "Flip Mine")
  expect standing(tab) == "Mine (flipped), week 0, par –, best –"
  expect tab.has_text(css(".intro p"), "the flipped way doesn't win. Win this try")
  expect features(tab).has("I1, sand, elephant facing south")
  dry_in_turn(tab, "I2 G4")
  expect notice(tab).starts_with("Week 2") and listed(tab) == ["Mine, Par 2, 3 stars"]
  tab.click("Start over")
  dry_in_turn(tab, "H2 H3 G4")
  expect tab.texts(css(".intro p")) == ["This mirror image is now in My oases."]
  expect listed(tab) == ["Mine (flipped), Par 3, 3 stars", "Mine, Par 2, 3 stars"]

  // Now that it's listed, it's shown with its own way, which the shorter one doesn't replace.
  from_list(tab, "Play Mine (flipped)")
  dry_in_turn(tab, "H2")
  tab.click("Make an oasis")
  expect features(tab) == drawn and tab.value("Name") == "Mine"
  from_list(tab, "Flip Mine")
  expect standing(tab) == "Mine (flipped), week 1, par 3, best 3"
  expect hint_from(tab) == "Dry H3. Peace is 2 weeks away."
}

fn expect_side_by_side(tab: BrowserTab) {
  (panel, buttons) = (tab.bounding_box(css("dialog")), tab.bounding_boxes(css(".actions button")))
  expect tab.texts(css(".actions button")) == ["Play", "Flip", "Share", "Remove"]
  expect not tab.overflows_horizontally(css("dialog"))
  var left = panel.x
  for box in buttons {
    expect box.y == buttons[0].y and box.x >= left and box.width >= 44.0 and box.height >= 44.0
    left = box.x + box.width
  }

  expect left <= panel.x + panel.width
}

test "on a small phone a row's four buttons fit, and a finger can flip, and so can the keys alone" {
  set_time_limit(3m)
  name = "The Long Dry Summer of the Zoo"
  tab = open_on_phone()
  draw_twin_pools(tab)
  draw(tab, "Palm", "A1")
  draw(tab, "Rock", "C8")
  tab.type("Name", name)
  try_out(tab, "E4 E5")
  press_by_keys(tab, "My oases")
  for width in [320, 360] {
    tab.resize(width, 640)
    expect_side_by_side(tab)
  }

  if each(true, false) {
    tab.tap("Flip {name}")
  } else {
    press_by_keys(tab, "Flip {name}")
    expect tab.count(css(".squares :focus")) == 1
  }

  expect standing(tab) == "The Long Dry Summer (flipped), week 0, par 2, best –"
  expect features(tab) == ["K1, a palm"] + flipped_features + ["I8, a rock"]
}

// The second click would land on the mirror image's water, and add a week to its game.
test "a double click on Flip dries nothing" {
  set_time_limit(2m)
  tab = open_game()
  draw_twin_pools(tab)
  try_out(tab, "E4 E5")
  tab.click("My oases")
  tab.double_click("Flip Twin Pools")
  expect standing(tab) == "Twin Pools (flipped), week 0, par 2, best –"
}

test "a mirror image's try starts afresh at each flip, and doesn't outlast a reload" {
  set_time_limit(2m)
  tab = open_game()
  copy_into_draft(tab, "3. Make Way", "Mine")
  try_out(tab, "C2 E4")
  from_list(tab, "Flip Mine")
  dry_in_turn(tab, "H2 H3")
  expect standing(tab) == "Mine (flipped), week 2, par –, best –"
  expect tab.texts(css(".intro p")) == [
    "Ties go differently in a mirror, so the flipped way doesn't win. "
      + "Win this try to put it in My oases.",
  ]
  from_list(tab, "Flip Mine")
  expect standing(tab) == "Mine (flipped), week 0, par –, best –" and tab.is_disabled("Undo")
  dry_in_turn(tab, "H2")
  tab.reload()
  expect standing(tab) == "The Narrow Neck, week 0, par 1, best –"
  expect listed(tab) == ["Mine, Par 2, 3 stars"]
}
