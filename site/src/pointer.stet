// What a mouse or a finger means on a square of the game. A square is dried only once the player
// has had the chance to read its forecast, so some clicks only show that.
import ./game
import ./rules/grid { Square }

// A finger was used more lately than the mouse, so a forecast has to ask for another tap.
pub var is_by_touch = false

// A finger can't hover, so its first tap on a square only looks. That's noted as the finger comes
// down, since by the time of its click the square has the focus, and so has the aim too.
var is_first_tap = false

// The square that the mouse is on, which needn't be the one that has the focus.
var under_mouse: Square? = none

// `square` is none when the pointer leaves the board.
pub fn hover(square: Square?, event: PointerEvent) {
  if event.touch { return }
  @is_by_touch = false
  @under_mouse = square
  game.aim_at(square)
}

pub fn press(square: Square, event: PointerEvent) {
  @is_by_touch = event.touch
  @is_first_tap = event.touch and game.aim != some(square)
}

// No click follows a touch that's interrupted, and the next one may come from a key.
pub fn cancel_press() { @is_first_tap = false }

// It's for any click, whether by the mouse, a finger, Enter or Space.
pub fn choose(square: Square) {
  if @is_first_tap or is_reading_elsewhere(square) {
    @is_first_tap = false
    game.aim_at(square)
    return
  }

  // The second half of a double click shouldn't talk over the first.
  if game.play.dried.last() == some(square) { return }
  if game.play.oasis.animal_at(square) is none { game.dry(square) } else { game.aim_at(square) }
}

// Enter or Space would dry the focused square, while the player reads about the mouse's.
fn is_reading_elsewhere(square: Square) -> Bool {
  game.aim != some(square)
    and @under_mouse is some(other)
    and other != square
    and game.notice.subject == some(other)
}
