import browser
import ./picture/easel { Easel }
import ./picture/scene { paint_scene }
import ./rules/levels { levels }

view Page() {
  <main>
    <h1>"The Last Water Hole"</h1>
    <canvas aria-hidden="true" on.mount={await animate(element)}></canvas>
  </main>
}

fn animate(canvas: HTMLCanvasElement) {
  var easel = Easel.on(canvas) else return
  loop {
    now = await Window.next_frame()
    paint_scene(edit easel, levels[0].start, now / 1000.0)
  }
}
