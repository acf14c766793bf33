// What the page tests share.
import test_tabs { BrowserTab, TestColor, css, open_blank_tab, wait }
import ./rules/grid { at, column_of, row_of }

// Opens the page with few frames a second, since each has to be painted.
pub fn open_game() -> BrowserTab {
  tab = open_blank_tab()
  tab.set_frame_rate(4)
  tab.visit("/")
  tab
}

// Levels are numbered from 1, as on the page.
pub fn go_to_level(tab: BrowserTab, number: Int) {
  tab.click(css("nav button:nth-child({number})"))
}

pub fn square(name: Str) -> Text { css("#square-{name}") }

pub fn dry_in_turn(tab: BrowserTab, names: Str) {
  for name in names.words() { tab.click(square(name)) }
}

pub fn notice(tab: BrowserTab) -> Text { tab.texts(css(".report [role=status]")).join("") }

// The color that's painted in a square, `across` and `down` it as shares of its side.
pub fn color_in(tab: BrowserTab, name: Str, across: F64 = 0.5, down: F64 = 0.5) -> TestColor {
  canvas = css(".board canvas")
  side = tab.bounding_box(canvas).width / 11.0
  tab.color_at(
    canvas,
    (F64(column_of(at(name))) + across) * side,
    (F64(row_of(at(name))) + down) * side,
  )
}

pub fn is_watery(color: TestColor) -> Bool { color.b > color.r + 40 }

// Waits for the picture to catch up with the game.
pub fn let_settle() { wait(3s) }
