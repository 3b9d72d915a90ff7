// Paints the sky, which turns from night to morning as the schoolhouse climbs, and the sun.
import browser
import math { tau }
import ../world/camera { Camera }
import ../world/geometry { Point, ease, mix, point, polar }
import ../world/sky { Sky }
import ./brush { Pen, fill_band, glow, rgb, scatter, stroke }

// The sky's colors, from the top of the window to the bottom.
const night = [0x08071f, 0x170e42, 0x3d1b68, 0x6a2876, 0x6a2876]
const morning = [0x2b2a80, 0x8a3d9c, 0xf0607e, 0xffa85c, 0xffd98a]

const sun_radius = 440.0
const rays = 22

// How much of the morning shows at a height, from 0 to 1.
pub fn daylight(height: F64) -> F64 { ease(height, 2700.0, 3700.0) }

pub fn paint(pen: Pen, sky: Sky, height: F64) {
  paint_sky(pen, sky.camera, daylight(height))
  if daylight(height) == 0.0 { return }
  sun = point(0.0, mix(-380.0, -40.0, ease(height, 3000.0, 4100.0)))
  pen.global_alpha = daylight(height)
  paint_rays(pen, sun, sky.seconds)
  paint_sun(pen, sun)
  paint_birds(pen, sky, sun)
  pen.global_alpha = 1
}

fn paint_sky(pen: Pen, camera: Camera, light: F64) {
  shades = pen.create_linear_gradient(0, camera.top(), 0, camera.bottom())
  for i, dark in night {
    shades.add_color_stop(F64(i) / 4.0, rgb(dark).toward(rgb(morning[i]), light).css())
  }

  pen.fill_style = shades
  fill_band(pen, camera, camera.top() - 1.0, camera.bottom() + 1.0)
}

fn paint_rays(pen: Pen, sun: Point, seconds: F64) {
  pen.begin_path()
  for ray in 0..rays {
    angle = tau * F64(ray) / F64(rays) + seconds * 0.015
    pen.move_to(sun.x, sun.y)
    pen.arc(sun.x, sun.y, 3000, angle, angle + 0.45 * tau / F64(rays))
  }

  pen.fill_style = "rgb(255 205 140 / 0.1)"
  pen.fill()
}

fn paint_sun(pen: Pen, sun: Point) {
  glow(pen, sun, 2.2 * sun_radius, rgb(0xffa050), 1.0)
  face = pen.create_linear_gradient(0, sun.y - sun_radius, 0, sun.y + 150.0)
  face.add_color_stop(0, "#fff2b8")
  face.add_color_stop(0.5, "#ffc65c")
  face.add_color_stop(1, "#ff8248")
  pen.begin_path()
  pen.arc(sun.x, sun.y, sun_radius, 0, tau)
  pen.fill_style = face
  pen.fill()
}

fn paint_birds(pen: Pen, sky: Sky, sun: Point) {
  span = 2.0 * sky.camera.right() + 60.0
  pen.begin_path()
  for bird in 0..9 {
    x = (scatter(bird, 41) * 420.0 + sky.seconds * 32.0).floor_mod(span) - span / 2.0
    y = sun.y - 40.0 - 170.0 * scatter(bird, 42)
    wing =
      polar(mix(9.0, 16.0, scatter(bird, 43)), 0.5 * (sky.seconds * 6.0 + F64(bird)).sin() - 0.2)
    for side in [-1.0, 1.0] {
      pen.move_to(x, y)
      pen.quadratic_curve_to(x + side * wing.x / 2.0, y - 7.0, x + side * wing.x, y + wing.y)
    }
  }

  stroke(pen, "#5b2260", 2.2)
}
