// Paints a board's canvas in every frame, for as long as that board shows.
import browser
import ./draft
import ./game
import ./hint
import ./picture/backdrop { Backdrop }
import ./picture/easel { Easel }
import ./picture/scene { Scene }
import ./picture/sketch { paint_creatures }

// The game changes at once, and the picture follows it over the next second or so.
pub fn animate_game(canvas: HTMLCanvasElement) {
  var easel = Easel.on(canvas) else return
  var scene = Scene(game.play.oasis), stage = game.stage
  loop {
    now = await Window.next_frame()
    if stage != game.stage {
      stage = game.stage
      scene = Scene(game.play.oasis)
    }

    scene.follow(
      game.play.oasis,
      now / 1000.0,
      is_still: Window.matches_media("(prefers-reduced-motion: reduce)"),
    )
    scene.aim_at(game.aim)
    scene.paint(edit easel, hint.square, is_raining: game.is_summer_over)
  }
}

pub fn sketch_draft(canvas: HTMLCanvasElement) {
  var easel = Easel.on(canvas) else return
  loop {
    _ = await Window.next_frame()
    paint_creatures(easel.begin_frame(Backdrop.of(draft.plan.terrain())), draft.plan)
  }
}
