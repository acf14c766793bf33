// Keeps a canvas as sharp as the screen it's on, and saves repainting a backdrop that hasn't
// changed.
import browser
import ./backdrop { Backdrop }
import ./brush { Pen }
import ./geometry { height, width }

pub type Easel { pen: Pen, spare: Pen, painted: Backdrop? = none }

pub fn Easel.on(canvas: HTMLCanvasElement) -> Easel? {
  spare = try document.create_element("canvas").as<HTMLCanvasElement>()
  Easel { pen: try canvas.get_context("2d"), spare: try spare.get_context("2d") }
}

// Covers the canvas with the backdrop, and returns a pen that works in the picture's units.
pub fn Easel.begin_frame(edit self, backdrop: Backdrop) -> Pen {
  @fit_screen()
  if @painted != some(backdrop) {
    backdrop.paint(@spare)
    @painted = backdrop
  }

  @pen.draw_image(@spare.canvas, 0, 0, width, height)
  @pen
}

fn Easel.fit_screen(edit self) {
  wanted = F64(@pen.canvas.client_width) * min(window.device_pixel_ratio, 2.0)
  across = wanted.round().to_int_clamped(100, 4000)
  if across == @spare.canvas.width and @painted is not none { return }
  down = (F64(across) * height / width).round().to_int_clamped()
  for pen in [@pen, @spare] {
    pen.canvas.width = across
    pen.canvas.height = down
    pen.scale(F64(across) / width, F64(down) / height)
  }

  @painted = none
}
