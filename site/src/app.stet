import browser
import page
import widgets/tooltips
import ./dashboard { Dashboard }
import ./keys
import ./paint/picture { Easel }
import ./play
import ./words
import ./world/camera { Camera }

// A hidden tab gets no frames, so a longer gap than this is cut short.
const longest_frame_ms = 250

fn animate(canvas: HTMLCanvasElement) {
  easel = Easel.on(canvas) else return
  var last_frame = (await Window.next_frame()).round()
  loop {
    now = (await Window.next_frame()).round()
    play.advance((now - last_frame).to_int_clamped(0, longest_frame_ms), camera_for(canvas))
    easel.paint(play.scene, play.target)
    last_frame = now
  }
}

fn camera_for(canvas: HTMLCanvasElement) -> Camera {
  (width, height) = (F64(max(canvas.client_width, 1)), F64(max(canvas.client_height, 1)))
  dashboard = page.rect(".dashboard") else panic("the dashboard is always drawn")
  Camera { width, height, covered: height - dashboard.y }
}

view Page() {
  <main class="dark" on.keydown={keys.press(event)}>
    <Stage/>
    <div class="overlay">
      <Banner/>
      <Dashboard/>
    </div>
    <keys.Help/>
    <tooltips.Tooltips/>
  </main>
}

view Stage() {
  live kites = play.scene.fleet.kites.size

  <canvas
    role="img"
    aria-label="A neon schoolhouse with {@kites.with_noun("kite", "kites")}"
    class.can-pinch={play.target is some(:link(_))}
    class.can-reel={play.target is some(:kite(_))}
    class.pinching={play.scene.grip is not none}
    on.mount={await animate(element)}
    on.pointerdown={play.press(event)}
    on.pointermove={play.move(event)}
    on.pointerleave={play.leave()}
    on.pointerup={play.release(event)}
    on.pointercancel={play.cancel(event)}
  ></canvas>
}

view Banner() {
  live is_untouched = play.scene.fleet.kites.is_empty() and play.scene.phase() == :parked
  live shortfall = play.scene.sky.camera.height - play.scene.sky.camera.stage_height()

  <header class="banner" class.away={not @is_untouched} style.--shortfall="{@shortfall}px">
    <h1>"The Schoolhouse Takes Off"</h1>
    <p>"Five in the morning, on {words.day(play.scene.flight.morning)} of summer."</p>
  </header>
}
