import browser
import ./paint/picture { Easel }
import ./world/camera { Camera }

fn animate(canvas: HTMLCanvasElement) {
  easel = Easel.on(canvas) else return
  loop {
    _ = await Window.next_frame()
    easel.paint(Camera {
      width: F64(max(canvas.client_width, 1)),
      height: F64(max(canvas.client_height, 1)),
    })
  }
}

view Page() {
  <main class="dark">
    <canvas role="img" aria-label="A neon schoolhouse" on.mount={await animate(element)}></canvas>
  </main>
}
