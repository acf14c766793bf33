import test_tabs { css }
import ./helpers { color_in, dry_in_turn, let_settle, open_game }

with test_tabs

test "the rivals are listed, and are marked as parted only while they are" {
  tab = open_game()
  expect tab.texts(css(".feuds .names")) == ["Zebra and lion"]
  expect tab.texts(css(".feuds small")) == ["Sharing a pool"]
  dry_in_turn(tab, "F4")
  expect tab.texts(css(".feuds small")) == ["Parted"]
  tab.click("Undo")
  expect tab.texts(css(".feuds small")) == ["Sharing a pool"]
}

test "the species are listed from the largest down" {
  expect open_game().texts(css(".sizes li")) == ["elephant", "giraffe", "zebra", "lion", "warthog"]
}

test "a red spark is drawn at a rival's muzzle until the quarrel is over" {
  tab = open_game()
  let_settle()
  spark = color_in(tab, "C4", across: 0.22)
  expect (spark.r, spark.g, spark.b) == (229, 57, 31)
  dry_in_turn(tab, "F4")
  let_settle()
  expect color_in(tab, "C4", across: 0.22) != spark
}
