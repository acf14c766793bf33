import test_tabs { TestColor, css, open_tab, wait }

test "the oasis is drawn, with its animals" with test_tabs {
  tab = open_tab("/")
  wait(100ms)
  box = tab.bounding_box(css("canvas"))
  neck = tab.color_at(css("canvas"), box.width * 0.5, box.height * 0.44)
  sand = tab.color_at(css("canvas"), box.width * 0.5, box.height * 0.1)
  elephant = tab.color_at(css("canvas"), box.width * 3.5 / 11.0, box.height * 6.55 / 8.0)
  expect neck.b > neck.r and sand.r > sand.b
  expect elephant == TestColor { r: 148, g: 154, b: 172, a: 255 }
}
