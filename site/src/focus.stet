// Which square has the focus, and how the arrow keys move it there from anywhere on the page.
import ./rules/grid { Direction, Square, columns, name_of, next_to, rows }

// Tab stops at just this one square, and the arrow keys lead from it to the others. It starts in
// the middle.
pub var cursor: Square = rows / 2 * columns + columns / 2

pub fn set_cursor(square: Square) { @cursor = square }

pub fn element_id(square: Square) -> HtmlName { "square-{name_of(square)}" }

fn go_to(square: Square) { Window.focus(element_id(square)) }

pub fn go_to_board() { go_to(@cursor) }

// After a button that changes the oasis, someone at the keyboard is put on the board.
pub fn go_to_board_after(event: PointerEvent) {
  if event.click_count == 0 { go_to_board() }
}

table direction_of(key: Str) -> Direction? {
  "ArrowUp"    => :north
  "ArrowRight" => :east
  "ArrowDown"  => :south
  "ArrowLeft"  => :west
  else         => none
}

pub fn follow_arrow(square: Square, event: KeyEvent) {
  direction = direction_of(event.key) else return
  event.prevent_default()
  event.stop_propagation()
  if next_to(square, direction) is some(next) { go_to(next) }
}

// An arrow that's pressed off the board only brings the focus to it. The browser keeps its own
// shortcuts, such as Alt and Left for going back, and a field keeps its arrows.
pub fn enter_by_arrow(event: KeyEvent) {
  if direction_of(event.key) is none or event.alt or event.ctrl or event.meta { return }
  if event.in_text_field { return }
  event.prevent_default()
  go_to_board()
}
