// The two boards, the game's and the draft's. Each is a canvas, under an invisible button for each
// square.
import browser
import ./draft
import ./focus
import ./game
import ./painting
import ./pointer
import ./rules/grid { Square, column_name, columns, rows, square_count }
import ./rules/terrain { is_edge }
import ./words

pub view Board() {
  <Frame>
    <canvas aria-hidden="true" on.mount={await painting.animate_game(element)}></canvas>
    <div
      class="squares"
      role="group"
      aria-label="The oasis"
      on.pointerleave={pointer.hover(none, event)}
      on.focusout={game.aim_at(none)}
    >
      for square in 0..square_count {
        <SquareButton
          square={square}
          class.edge={not game.is_won and is_edge(game.play.oasis.terrain, square)}
          aria-label={words.square_label(game.play.oasis, square)}
          on.focus={game.aim_at(square)}
          on.pointerenter={pointer.hover(square, event)}
          on.pointerdown={pointer.press(square, event)}
          on.pointercancel={pointer.cancel_press()}
          on.click={pointer.choose(square)}
        />
      }
    </div>
  </Frame>
}

// There's nothing to forecast in a draft, so one tap is enough.
pub view DraftBoard() {
  <Frame>
    <canvas aria-hidden="true" on.mount={await painting.sketch_draft(element)}></canvas>
    <div class="squares drawn" role="group" aria-label="The draft">
      for square in 0..square_count {
        <SquareButton
          square={square}
          aria-label={words.tile_label(draft.plan, square)}
          on.click={draft.use_tool_on(square)}
        />
      }
    </div>
  </Frame>
}

view Frame(children: view()) {
  <div class="board">
    // These are outside the picture, so that nothing in it can cover them, or shrink them.
    <div class="letters" aria-hidden="true">
      for column in 0..columns { <span>{column_name(column)}</span> }
    </div>
    <div class="numbers" aria-hidden="true">
      for row in 0..rows { <span>"{row + 1}"</span> }
    </div>
    <div class="picture">children()</div>
  </div>
}

view SquareButton(square: Square, ...button) {
  <button
    id={focus.element_id(square)}
    class="plain"
    tabindex={if square == focus.cursor { 0 } else { -1 }}
    on.focus={focus.set_cursor(square)}
    on.keydown={focus.follow_arrow(square, event)}
    ...
  ></button>
}
