import test_tabs { css, open_tab, wait }

test "the oasis is drawn" with test_tabs {
  tab = open_tab("/")
  wait(100ms)
  box = tab.bounding_box(css("canvas"))
  neck = tab.color_at(css("canvas"), box.width * 0.5, box.height * 0.44)
  sand = tab.color_at(css("canvas"), box.width * 0.5, box.height * 0.1)
  expect neck.b > neck.r and sand.r > sand.b
}
