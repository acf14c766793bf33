import test_tabs { css }
import ./helpers { color_in, dry_in_turn, is_watery, let_settle, open_game }

with test_tabs

test "the rivals are listed, and are marked as parted only while they are" {
  tab = open_game()
  expect tab.texts(css(".feuds .names")) == ["Zebra and lion"]
  expect tab.texts(css(".feuds small")) == ["Sharing a pool"]
  dry_in_turn(tab, "F4")
  expect tab.texts(css(".feuds small")) == ["Parted"]
  tab.click("Undo")
  expect tab.texts(css(".feuds small")) == ["Sharing a pool"]
}

test "the species are listed from the largest down" {
  expect open_game().texts(css(".sizes li")) == ["elephant", "giraffe", "zebra", "lion", "warthog"]
}

test "a red spark is drawn at a rival's muzzle until the quarrel is over" {
  tab = open_game()
  let_settle()
  spark = color_in(tab, "C4", across: 0.22)
  expect (spark.r, spark.g, spark.b) == (229, 57, 31)
  dry_in_turn(tab, "F4")
  let_settle()
  expect color_in(tab, "C4", across: 0.22) != spark
}

test "lilies open once a pool is at peace" {
  tab = open_game()
  tab.set_reduced_motion(true)
  let_settle()
  expect is_watery(color_in(tab, "G5", across: 0.5, down: 0.3))
  dry_in_turn(tab, "F4")
  let_settle()
  pad = color_in(tab, "G5", across: 0.5, down: 0.3)
  expect (pad.r, pad.g, pad.b) == (98, 179, 86)
}

test "each rival has its own portrait" {
  tab = open_game()
  foreheads = [1, 2].map(it => tab.color_at(css(".feuds canvas:nth-of-type({it})"), 19.0, 8.0))

  // A zebra's is dark with its mane, and a lion's is tawny.
  expect foreheads[0].r < 80 and foreheads[1].r > 150
}
