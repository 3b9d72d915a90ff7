// Paints the wet street, which mirrors whatever has been painted above it.
import browser
import math { tau }
import ../world/blueprint { schoolhouse, yard_depth }
import ../world/geometry { ease, mix, point }
import ../world/posture { Posture, hover_height }
import ../world/scene { Scene }
import ../world/sky { Sky }
import ./brush { Pen, copy_halved, disc, fill_band, scatter, stroke, trace_path }
import ./neon

const ripple_depth = 3.0

// `mirror` is a scratch canvas.
pub fn paint(pen: Pen, mirror: Pen, sky: Sky, height: F64) {
  (camera, top) = (sky.camera, height + yard_depth)
  if top >= camera.bottom() { return }
  paint_reflection(pen, mirror, sky, top)
  asphalt = pen.create_linear_gradient(0, top, 0, top + 420.0)
  asphalt.add_color_stop(0, "rgb(12 10 40 / 0.36)")
  asphalt.add_color_stop(1, "rgb(6 5 22 / 0.86)")
  pen.fill_style = asphalt
  fill_band(pen, camera, top, camera.bottom() + 1.0)
  pen.fill_style = "rgb(170 140 255 / 0.22)"
  fill_band(pen, camera, top, top + 1.5)
  paint_splashes(pen, sky, top)
}

// Copies the picture upside down in thin strips, each pushed a little to one side.
fn paint_reflection(pen: Pen, mirror: Pen, sky: Sky, top: F64) {
  copy_halved(pen, mirror)
  (camera, picture) = (sky.camera, mirror.canvas)
  density = F64(picture.height) / (camera.bottom() - camera.top())
  strips = ((camera.bottom() - top) / ripple_depth).ceil().to_int_clamped()
  for strip in 0..strips {
    depth = F64(strip) * ripple_depth
    wave = (depth * 0.21 - sky.seconds * 2.6).sin() + (depth * 0.067 + sky.seconds * 1.4).sin()
    shift = wave * min(0.6 + depth * 0.022, 5.0)
    row = (top - depth - ripple_depth - camera.top()) * density
    pen.draw_image(
      picture,
      0,
      row,
      picture.width,
      ripple_depth * density,
      shift - camera.right(),
      top + depth,
      2.0 * camera.right(),
      2.0 * ripple_depth,
    )
  }
}

fn paint_splashes(pen: Pen, sky: Sky, top: F64) {
  for i in 0..46 {
    time = sky.seconds * 1.1 + scatter(i, 21)
    (drop, age) = (time.floor().to_int_clamped(), time.floor_mod(1.0))
    x = (2.0 * scatter(i, drop) - 1.0) * sky.camera.right()
    depth = 8.0 + scatter(i + 50, drop) * sky.camera.bottom()
    radius = age * (12.0 + depth * 0.08)
    pen.begin_path()
    pen.ellipse(x, top + depth, radius, radius * 0.24, 0, 0, tau)
    stroke(pen, "rgb(190 200 255 / {0.4 * (1.0 - age)})", 1.0)
  }
}

// Threads of light join the building to its reflection. They thin as it pulls away, and then snap
// one by one, and each half springs back to its own end.
pub fn paint_threads(pen: Pen, scene: Scene, posture: Posture) {
  (height, looseness) = (scene.drawn.height_units, scene.drawn.looseness)
  for link in 0..schoolhouse.links.size by 5 {
    if schoolhouse.joints[link].y < -1.0 { continue }
    top = posture.joint(link) + point(0.0, yard_depth)
    foot = point(top.x, 2.0 * (height + yard_depth) - top.y)
    gap = foot.y - top.y
    strain = (height + hover_height * looseness) / mix(45.0, 190.0, scatter(link, 31))
    if gap < 4.0 or strain > 1.4 { continue }
    left = 1.0 - ease(strain, 1.0, 1.4)
    waist = top.toward(foot, 0.5)
      + point(4.0 * strain * (scene.sky.seconds * 24.0 + F64(link)).sin(), 0.0)
    hue = schoolhouse.links[link].part.hue
    pen.global_alpha = mix(0.22, 1.0, looseness)
    for end in [top, foot] {
      trace_path(pen, [end, end.toward(waist, left)])
      neon.stroke_neon(pen, hue, width: max(4.0 - gap / 110.0, 1.8))
      if strain > 1.0 { disc(pen, end.toward(waist, left), 4.5 * left, "white") }
    }
  }

  pen.global_alpha = 1
}
