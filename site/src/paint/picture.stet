// Paints one whole frame, from the back to the front.
import browser
import ../world/blueprint { yard_depth }
import ../world/camera { Camera }
import ./brush { Pen, copy_halved, resize, scratch_pen }
import ../world/posture { Posture }
import ../world/scene { Scene, Target }
import ./clouds
import ./homework
import ./kites
import ./layers
import ./rain
import ./school
import ./street
import ./sunrise
import ./town

// A glowing picture gains little from more pixels than this, and each one costs time.
const most_pixels = 3_500_000.0

// `blurs` hold ever smaller copies of the frame.
pub type Easel { pen: Pen, blurs: List<Pen> }

pub fn Easel.on(canvas: HTMLCanvasElement) -> Easel? {
  var blurs = List<Pen>()
  for _ in 0..5 { blurs.push(try scratch_pen()) }
  Easel { pen: try canvas.get_context("2d", alpha: false), blurs }
}

pub fn Easel.paint(self, scene: Scene, target: Target?) {
  (pen, camera, posture) = (@pen, scene.sky.camera, scene.posture())
  height = scene.drawn.height_units
  @aim(camera)
  sunrise.paint(pen, scene.sky, height)
  town.paint(pen, scene.sky, height)
  clouds.paint(pen, scene.sky, height)
  layers.paint(pen, scene)
  school.paint(pen, scene, posture)
  if scene.flight.weather().is_downpour { rain.paint_runoff(pen, scene.sky, posture) }
  kites.paint(pen, scene, posture, target)
  homework.paint(pen, scene, posture)
  street.paint(pen, @blurs[0], scene.sky, height)
  paint_over_street(pen, scene, posture, target)
  street.paint_threads(pen, scene, posture)
  school.paint_hand(pen, scene, posture, target)
  rain.paint(pen, scene.sky, height)
  @bloom(1.0 - 0.85 * sunrise.daylight(height))
}

// The street has to be painted after what it mirrors, and so covers any of that which has been
// pulled below the curb. This paints that part again.
fn paint_over_street(pen: Pen, scene: Scene, posture: Posture, target: Target?) {
  (camera, top) = (scene.sky.camera, scene.drawn.height_units + yard_depth)
  if top >= camera.bottom() { return }
  pen.save()
  pen.begin_path()
  pen.rect(-camera.right(), top, 2.0 * camera.right(), camera.bottom() - top)
  pen.clip()
  school.paint(pen, scene, posture)
  kites.paint(pen, scene, posture, target)
  pen.restore()
}

// Sizes the canvas for the window, and has the pen draw in the stage's units.
fn Easel.aim(self, camera: Camera) {
  pen = @pen
  density = min(window.device_pixel_ratio, (most_pixels / (camera.width * camera.height)).sqrt())
  resize(pen.canvas, pixels(camera.width * density), pixels(camera.height * density))
  (scale, origin) = (camera.scale() * density, camera.origin() * density)
  pen.set_transform(scale, 0, 0, scale, origin.x, origin.y)
  pen.line_cap = :round
  pen.line_join = :round
}

fn pixels(length: F64) -> Int { length.round().to_int_clamped(1, 16_000) }

// Makes whatever is bright bleed into the air around it, by adding blurred copies of the frame.
fn Easel.bloom(self, strength: F64) {
  for i, blur in @blurs {
    copy_halved(if i == 0 { @pen } else { @blurs[i - 1] }, blur)

    // Multiplying a picture by itself leaves only its bright parts.
    if i <= 1 { overlay(blur, blur, :multiply, 1.0) }
  }

  for i in reverse 3..@blurs.size { overlay(@blurs[i], @blurs[i - 1], :lighter, 1.0) }
  overlay(@blurs[2], @pen, :screen, strength)
}

fn overlay(from: Pen, to: Pen, blend: GlobalCompositeOperation, opacity: F64) {
  to.save()
  to.reset_transform()
  to.global_composite_operation = blend
  to.global_alpha = opacity
  to.draw_image(from.canvas, 0, 0, to.canvas.width, to.canvas.height)
  to.restore()
}
