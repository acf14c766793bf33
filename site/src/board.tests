import test_tabs { BrowserTab, css }
import ./helpers { go_to_level, notice, open_on_phone, square }

with test_tabs

// Whether the window, scrolled to the right place, shows all of the board and the line under it.
fn fits_with_its_line(tab: BrowserTab, window_height: Int) -> Bool {
  (board, line) = (tab.bounding_box(css(".board")), tab.bounding_box(css(".report")))
  line.y + line.height - board.y <= F64(window_height)
}

test "a phone on its side can show the board together with a refusal's reason" {
  tab = open_on_phone()
  tab.resize(844, 390)
  for name in ["E5", "E5", "D5", "D5", "D4", "D4", "F4"] { tab.tap(square(name)) }
  expect notice(tab).starts_with("F4 can't dry: the fish") and fits_with_its_line(tab, 390)
}

test "in any window, the board fits with its line, and its squares are big enough to tap" {
  set_time_limit(3m)
  tab = open_on_phone()

  // The first has the longest advice, and the second has the most rivals.
  go_to_level(tab, each(3, 12))
  for width in [320, 667, 844, 932, 1280] {
    for height in [320, 430, 520, 580, 800] {
      tab.resize(width, height)
      expect fits_with_its_line(tab, height) and not tab.overflows_horizontally(css("html"))
      expect tab.bounding_box(square("A1")).height >= 24.0
    }
  }
}

test "on a small phone, either way up, the advice, the board and a long forecast all show at once" {
  set_time_limit(3m)
  (width, height) = each((360, 640), (844, 390))
  tab = open_on_phone()
  tab.resize(width, height)
  tab.tap(css("nav button:nth-child(3)"))
  tab.tap(square("C2"))
  expect notice(tab)
    == "If C2 dries, the elephant steps to D1, the zebra is pushed to E2, the lion is pushed to F3, "
      + "the warthog is pushed to G3 and fish swim toward the deep. Tap again to dry it."
  line = tab.bounding_box(css(".report"))
  expect not tab.overflows_horizontally(css(".report"))

  // Each oasis has to leave room for a line as tall as that one, with the page still at its top.
  for number in [3, 1, 2, 4, 5, 6, 7, 8, 9, 10, 11, 12] {
    if number != 3 { tab.tap(css("nav button:nth-child({number})")) }
    intro = tab.bounding_box(css(".intro"))
    (board, report) = (tab.bounding_box(css(".board")), tab.bounding_box(css(".report")))
    expect tab.bounding_box(css(".page")).y == 0.0 and report.y + line.height <= F64(height)
    for box in [intro, board, report] {
      expect box.x >= 0.0 and box.x + box.width <= F64(width) and box.y + box.height <= F64(height)
    }

    expect not board.overlaps(intro) and not board.overlaps(report)
  }
}

test "the letters and numbers are large, line up with their squares, and are clear of the picture" {
  set_time_limit(2m)
  tab = open_on_phone()
  go_to_level(tab, 3)
  expect tab.texts(css(".letters span")).join("") == "ABCDEFGHIJK"
  expect tab.texts(css(".numbers span")).join("") == "12345678"
  for (width, height) in [(320, 568), (360, 640), (844, 390), (1280, 800)] {
    tab.resize(width, height)
    picture = tab.bounding_box(css(".board canvas"))
    side = picture.width / 11.0
    for column, box in tab.bounding_boxes(css(".letters span")) {
      expect box.height >= 14.0 and box.y + box.height <= picture.y
      expect (box.x + box.width / 2.0 - picture.x - (F64(column) + 0.5) * side).abs() < 1.0
    }

    for row, box in tab.bounding_boxes(css(".numbers span")) {
      expect box.height >= 14.0 and 0.0 <= box.x and box.x + box.width <= picture.x
      expect (box.y + box.height / 2.0 - picture.y - (F64(row) + 0.5) * side).abs() < 1.0
    }
  }
}
