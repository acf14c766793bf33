// What the page tests share.
import test_tabs { BrowserTab, TestColor, becomes_true, css, open_blank_tab, wait }
import ./rules/grid { at, column_of, name_of, row_of }
import ./rules/levels { levels }
import ./rules/packing { forged }
import ./rules/plan { twin_pools }

// Opens the page with few frames a second, since each has to be painted.
pub fn open_game(address: Str = "/", browser: Str = "tab") -> BrowserTab {
  tab = open_blank_tab(browser: browser)
  tab.set_frame_rate(4)
  tab.visit(address)
  tab
}

// Levels are numbered from 1, as on the page.
pub fn go_to_level(tab: BrowserTab, number: Int) {
  tab.click(css("nav button:nth-child({number})"))
}

pub fn square(name: Str) -> Text { css("#square-{name}") }

pub fn dry_in_turn(tab: BrowserTab, names: Str) {
  for name in names.words() { tab.click(square(name)) }
}

pub fn play_on(tab: BrowserTab, number: Int, names: Str) {
  go_to_level(tab, number)
  dry_in_turn(tab, names)
}

// Wins a level in its par.
pub fn win(tab: BrowserTab, number: Int) {
  play_on(tab, number, levels[number - 1].way.map(name_of).join(" "))
}

pub fn notice(tab: BrowserTab) -> Text { tab.texts(css(".report [role=status]")).join("") }

// The color that's painted in a square, `across` and `down` it as shares of its side.
pub fn color_in(tab: BrowserTab, name: Str, across: F64 = 0.5, down: F64 = 0.5) -> TestColor {
  canvas = css(".board canvas")
  side = tab.bounding_box(canvas).width / 11.0
  tab.color_at(
    canvas,
    (F64(column_of(at(name))) + across) * side,
    (F64(row_of(at(name))) + down) * side,
  )
}

pub fn is_watery(color: TestColor) -> Bool { color.b > color.r + 40 }

// Waits for the picture to catch up with the game.
pub fn let_settle() { wait(3s) }

pub fn draw(tab: BrowserTab, tool: Str, names: Str) {
  tab.click(tool)
  for name in names.words() { tab.click(square(name)) }
}

// The tools and the squares that draw Twin Pools, whose map is in rules/plan.tests.
pub const twin_pools_strokes: List<(Text, Text)> = [
  ("Deep water", "C4 G5"),
  ("Shallow water", "D4 E4 F4 G4 C5 D5 E5 F5"),
  ("Fish", "D5"),
  ("Zebra", "B4"),
  ("Lion", "H5"),
]

pub fn draw_twin_pools(tab: BrowserTab) {
  tab.click("Make an oasis")
  tab.type("Name", "Twin Pools")
  for (tool, names) in twin_pools_strokes { draw(tab, tool, names) }
}

// A link to Twin Pools, whose way and name needn't keep the rules.
pub fn link_with(way: Str, name: Str = "Twin Pools") -> Text {
  "/#oasis={forged(twin_pools().tiles, way, name: name)}"
}

// What a screen reader says for each square that isn't bare sand.
pub fn features(tab: BrowserTab) -> List<Text> {
  featured = ".squares button:not([aria-label$=', sand'])"
  List.filled_by(
    tab.count(css(featured)),
    index => tab.name_of(
      css(".squares button:nth-child({index + 1} of :not([aria-label$=', sand']))")
    ),
  )
}

pub const twin_pools_features: List<Text> = [
  "B4, sand, zebra facing east", "C4, deep water", "D4, shallow water", "E4, shallow water",
  "F4, shallow water", "G4, shallow water", "C5, shallow water", "D5, shallow water, 1 fish",
  "E5, shallow water", "F5, shallow water", "G5, deep water", "H5, sand, lion facing west",
]

pub fn hint_from(tab: BrowserTab, within: Duration = 2m) -> Text {
  tab.click("Hint")
  expect becomes_true(within, () => notice(tab) != "Looking for a way…")
  notice(tab)
}

pub fn title(tab: BrowserTab) -> Text {
  [name] = tab.texts(css(".intro h2")) else panic("one oasis is showing")
  name
}

// The weeks so far, the par and the best result.
pub fn tally(tab: BrowserTab) -> List<Text> { tab.texts(css(".tally dd")) }

pub fn weeks_played(tab: BrowserTab) -> Text { tally(tab)[0] }

// The oasis that's showing, and its tally.
pub fn standing(tab: BrowserTab) -> Text {
  [weeks, par, best] = tally(tab) else panic("a tally has three figures")
  "{title(tab)}, week {weeks}, par {par}, best {best}"
}

// The stars under each level's button.
pub fn stars_of(tab: BrowserTab) -> List<Int> {
  List.filled_by(12, index => tab.count(css("nav button:nth-child({index + 1}) .earned")))
}

pub fn copy_into_draft(tab: BrowserTab, source: Str, name: Str) {
  tab.click("Make an oasis")
  tab.click("Copy…")
  tab.click(source)
  tab.type("Name", name)
}

// Each row of My oases, as in "Twin Pools, Par 5, 3 stars".
pub fn listed(tab: BrowserTab) -> List<Text> {
  tab.click("My oases")
  rows = List.filled_by(tab.count(css(".list li")), index => {
    row = ".list li:nth-child({index + 1})"
    words = tab.texts(css("{row} b, {row} small")).join(", ")
    "{words}, {tab.name_of(css("{row} [role=img]"))}"
  })

  tab.click("Close")
  rows
}

// Presses a button such as "Play Twin Pools" in My oases.
pub fn from_list(tab: BrowserTab, button: Str) {
  tab.click("My oases")
  tab.click(button)
}

pub fn try_out(tab: BrowserTab, names: Str) {
  tab.click("Try it")
  dry_in_turn(tab, names)
}

// Makes an oasis from the first level and a rock, and wins it by these moves.
pub fn make_oasis(tab: BrowserTab, name: Str, rock: Str, way: Str) {
  copy_into_draft(tab, "1. The Narrow Neck", name)
  draw(tab, "Rock", rock)
  try_out(tab, way)
}

pub fn verdict(tab: BrowserTab) -> List<Text> { tab.texts(css(".verdict h2, .verdict p")) }

// Gives the path and fragment of the link that Share has just shown and copied.
pub fn shared_link(tab: BrowserTab) -> Text {
  link = tab.value("Link")
  expect tab.copied() == link and link.starts_with("http")
  tab.press("escape")
  "/{link.cut_text("//").1?.cut('/').1 else panic("{link} has no path")}"
}

pub fn share_win(tab: BrowserTab) -> Text {
  tab.click("Share")
  shared_link(tab)
}

pub fn open_on_phone() -> BrowserTab {
  tab = open_blank_tab()
  tab.set_frame_rate(4)
  tab.add_touch_screen()
  tab.resize(390, 800)
  tab.visit("/")
  tab
}

pub fn tab_to(tab: BrowserTab, label: Str) {
  for _ in 0..50 {
    if tab.is_focused(label) { return }
    tab.press("tab")
  }

  panic("Tab never gets to {label}")
}

pub fn press_by_keys(tab: BrowserTab, label: Str) {
  tab_to(tab, label)
  tab.press("enter")
}
