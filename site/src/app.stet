import browser
import ./picture/backdrop { Backdrop }
import ./picture/easel { Easel }
import ./rules/levels { levels }

view Page() {
  <main>
    <h1>"The Last Water Hole"</h1>
    <canvas aria-hidden="true" on.mount={await animate(element)}></canvas>
  </main>
}

fn animate(canvas: HTMLCanvasElement) {
  var easel = Easel.on(canvas) else return
  loop {
    _ = await Window.next_frame()
    _ = easel.begin_frame(Backdrop.of(levels[0].start.terrain))
  }
}
