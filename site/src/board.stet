// The oasis: a canvas that shows it, under an invisible button for each square.
import browser
import ./draft
import ./game
import ./hint
import ./picture/backdrop { Backdrop }
import ./picture/easel { Easel }
import ./picture/scene { Scene }
import ./picture/sketch { paint_creatures }
import ./rules/grid {
  Direction, Square, column_name, columns, name_of, next_to, rows, square_count,
}
import ./rules/terrain { is_edge }
import ./words

// Tab stops at just this one square, and the arrow keys lead from it to the others. It starts in
// the middle.
var cursor: Square = rows / 2 * columns + columns / 2

// A finger can't hover, so its first tap on a square shows the forecast, and its second dries it.
pub var is_by_touch = false
var is_first_tap = false

// The square that the mouse is on, which needn't be the one that has the focus.
var under_mouse: Square? = none

fn press(square: Square, event: PointerEvent) {
  @is_by_touch = event.touch
  @is_first_tap = event.touch and game.aim != some(square)
}

// Enter or Space would dry the focused square, while the player reads about the mouse's.
fn is_reading_elsewhere(square: Square) -> Bool {
  game.aim != some(square)
    and @under_mouse is some(other)
    and other != square
    and game.notice.subject == some(other)
}

fn choose(square: Square) {
  if @is_first_tap or is_reading_elsewhere(square) {
    @is_first_tap = false
    game.aim_at(square)
    return
  }

  // The second half of a double click shouldn't talk over the first.
  if game.play.dried.last() == some(square) { return }
  if game.play.oasis.animal_at(square) is none { game.dry(square) } else { game.aim_at(square) }
}

fn hover(square: Square?, event: PointerEvent) {
  if event.touch { return }
  @is_by_touch = false
  @under_mouse = square
  game.aim_at(square)
}

pub view Board() {
  <Frame>
    <canvas aria-hidden="true" on.mount={await animate(element)}></canvas>
    <div
      class="squares"
      role="group"
      aria-label="The oasis"
      on.pointerleave={hover(none, event)}
      on.focusout={game.aim_at(none)}
    >
      for square in 0..square_count {
        <SquareButton
          square={square}
          class.edge={not game.is_won and is_edge(game.play.oasis.terrain, square)}
          aria-label={words.square_label(game.play.oasis, square)}
          on.focus={game.aim_at(square)}
          on.pointerenter={hover(square, event)}
          on.pointerdown={press(square, event)}
          on.pointercancel={@is_first_tap = false}
          on.click={choose(square)}
        />
      }
    </div>
  </Frame>
}

// There's nothing to forecast in a draft, so one tap is enough.
pub view DraftBoard() {
  <Frame>
    <canvas aria-hidden="true" on.mount={await sketch(element)}></canvas>
    <div class="squares drawn" role="group" aria-label="The draft">
      for square in 0..square_count {
        <SquareButton
          square={square}
          aria-label={words.tile_label(draft.plan, square)}
          on.click={draft.use_tool_on(square)}
        />
      }
    </div>
  </Frame>
}

view Frame(children: view()) {
  <div class="board">
    // These are outside the picture, so that nothing in it can cover them, or shrink them.
    <div class="letters" aria-hidden="true">
      for column in 0..columns { <span>{column_name(column)}</span> }
    </div>
    <div class="numbers" aria-hidden="true">
      for row in 0..rows { <span>"{row + 1}"</span> }
    </div>
    <div class="picture">children()</div>
  </div>
}

view SquareButton(square: Square, ...button) {
  <button
    id="square-{name_of(square)}"
    class="plain"
    tabindex={if square == @cursor { 0 } else { -1 }}
    on.focus={@cursor = square}
    on.keydown={follow_arrow(square, event)}
    ...
  ></button>
}

table direction_of(key: Str) -> Direction? {
  "ArrowUp"    => :north
  "ArrowRight" => :east
  "ArrowDown"  => :south
  "ArrowLeft"  => :west
  else         => none
}

pub fn take_focus() { focus_on(@cursor) }

// After a button that changes the oasis, someone at the keyboard is put on the board.
pub fn focus_after(event: PointerEvent) {
  if event.click_count == 0 { take_focus() }
}

fn focus_on(square: Square) { Window.focus("square-{name_of(square)}") }

fn follow_arrow(square: Square, event: KeyEvent) {
  direction = direction_of(event.key) else return
  event.prevent_default()
  event.stop_propagation()
  if next_to(square, direction) is some(next) { focus_on(next) }
}

// An arrow that's pressed off the board only brings the focus to it. The browser keeps its own
// shortcuts, such as Alt and Left for going back, and a field keeps its arrows.
pub fn enter_by_arrow(event: KeyEvent) {
  if direction_of(event.key) is none or event.alt or event.ctrl or event.meta { return }
  if event.in_text_field { return }
  event.prevent_default()
  take_focus()
}

// The game changes at once, and the picture follows it over the next second or so.
fn animate(canvas: HTMLCanvasElement) {
  var easel = Easel.on(canvas) else return
  var scene = Scene(game.play.oasis), stage = game.stage
  loop {
    now = await Window.next_frame()
    if stage != game.stage {
      stage = game.stage
      scene = Scene(game.play.oasis)
    }

    scene.follow(
      game.play.oasis,
      now / 1000.0,
      is_still: Window.matches_media("(prefers-reduced-motion: reduce)"),
    )
    scene.aim_at(game.aim)
    scene.paint(edit easel, hint.square, is_raining: game.is_summer_over)
  }
}

fn sketch(canvas: HTMLCanvasElement) {
  var easel = Easel.on(canvas) else return
  loop {
    _ = await Window.next_frame()
    paint_creatures(easel.begin_frame(Backdrop.of(draft.plan.terrain())), draft.plan)
  }
}
