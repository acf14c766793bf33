// Keeps a canvas as sharp as the screen it's on, and repaints only the layers that have changed.
import browser
import ./backdrop { Backdrop }
import ./brush { Pen }
import ./geometry { height, width }
import ./land { paint_land }

// The two layers are canvases that aren't on the page. The land changes with the oasis, and the
// backdrop, which is a copy of the land with the water on top, changes while a square dries.
pub type Easel { screen: Pen, land: Pen, backdrop: Pen, painted: Backdrop? = none }

pub fn Easel.on(canvas: HTMLCanvasElement) -> Easel? {
  Easel { screen: try pen_for(canvas), land: try new_layer(), backdrop: try new_layer() }
}

fn new_layer() -> Pen? {
  pen_for(try document.create_element("canvas").as<HTMLCanvasElement>())
}

fn pen_for(canvas: HTMLCanvasElement) -> Pen? {
  // A browser that has lost its GPU wipes the canvas and resets its pen. Then it has to be fitted
  // and painted afresh, which `fit_screen` does for a canvas of the wrong size.
  canvas.on_contextrestored(_ => canvas.width = 0)
  canvas.get_context("2d")
}

// Covers the canvas with the backdrop, and returns a pen that works in the picture's units.
pub fn Easel.begin_frame(edit self, backdrop: Backdrop) -> Pen {
  @fit_screen()
  if @painted != some(backdrop) {
    if @painted?.basin() != some(backdrop.basin()) { paint_land(@land, backdrop.basin()) }
    @backdrop.draw_image(@land.canvas, 0, 0, width, height)
    backdrop.paint(@backdrop)
    @painted = backdrop
  }

  @screen.draw_image(@backdrop.canvas, 0, 0, width, height)
  @screen
}

fn Easel.fit_screen(edit self) {
  wanted = F64(@screen.canvas.client_width) * min(window.device_pixel_ratio, 3.0)
  across = wanted.round().to_int_clamped(100, 2400)
  pens = [@screen, @land, @backdrop]
  if pens.all(pen => pen.canvas.width == across) and @painted is not none { return }
  down = (F64(across) * height / width).round().to_int_clamped()
  for pen in pens {
    pen.canvas.width = across
    pen.canvas.height = down
    pen.scale(F64(across) / width, F64(down) / height)
  }

  @painted = none
}
