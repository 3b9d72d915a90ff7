// Paints the rain, which slants with the wind. The drizzle thins out inside the clouds.
import browser
import ../world/geometry { Point, ease, line, mix, point }
import ../world/posture { Posture }
import ../world/sky { Sky }
import ./brush { Band, Pen, fill_band, rgb, scatter, stroke, trace_path }

const eaves = line([(-228, -180), (228, -180), (-58, -348), (58, -348)])

pub fn paint(pen: Pen, sky: Sky, height: F64) {
  drops = (260.0 * (1.0 - ease(height, 2200.0, 2900.0))).to_int_clamped()
  pen.begin_path()
  for i in 0..drops {
    (from, to) = ends_of_drop(sky, i, height, 1.0)
    pen.move_to(from.x, from.y)
    pen.line_to(to.x, to.y)
  }

  stroke(pen, "rgb(170 190 255 / 0.22)", 1.2)
}

pub fn paint_downpour(pen: Pen, sky: Sky, band: Band) {
  pen.fill_style = band.shades(pen, rgb(0x1c3470), 0.5)
  fill_band(pen, sky.camera, band.top, band.bottom)
  pen.save()
  pen.stroke_style = "rgb(156 196 255 / 0.42)"
  pen.line_width = 1.8
  pen.line_cap = :butt

  // So many drops are quicker to paint one by one than as a single path.
  for i in 0..700 {
    (from, to) = ends_of_drop(sky, i, 700.0 * sky.seconds, 2.6)
    if from.y < band.top or to.y > band.bottom { continue }
    trace_path(pen, [from, to])
    pen.stroke()
  }

  pen.restore()
}

// The water pours from the lower eaves past the yard, and from the tower's onto the roof.
pub fn paint_runoff(pen: Pen, sky: Sky, posture: Posture) {
  pen.begin_path()
  for salt, eave in eaves {
    (lip, fall) = (posture.place(eave), if eave.y < -200.0 { 70.0 } else { 360.0 })
    for i in 0..(fall / 8.0).to_int_clamped() {
      age = (sky.seconds * 1.5 + scatter(i, 14 + salt)).floor_mod(1.0)
      throw = eave.x * mix(0.1, 0.26, scatter(i, 18))
      (from, to) = (0.9 * age, 0.9 * age + 0.1)
      pen.move_to(lip.x + throw * from, lip.y + fall * from * from)
      pen.line_to(lip.x + throw * to, lip.y + fall * to * to)
    }
  }

  stroke(pen, "rgb(190 225 255 / 0.85)", 2.6)
}

// The drop has fallen `further` than its own speed has taken it.
fn ends_of_drop(sky: Sky, i: Int, further: F64, size: F64) -> (Point, Point) {
  camera = sky.camera
  (width, depth) = (2.0 * camera.right(), camera.bottom() - camera.top())
  (slant, nearness) = (0.3 * sky.wind(), scatter(i, 11))
  speed = mix(600.0, 1100.0, nearness)
  fallen = (scatter(i, 12) * depth + sky.seconds * speed + further).floor_mod(depth)
  x = (scatter(i, 13) * width + fallen * slant).floor_mod(width) - camera.right()
  from = point(x, camera.top() + fallen)
  (from, from + point(slant, 1.0) * size * mix(10.0, 30.0, nearness))
}
