// Paints the sky, and the rain that falls from it.
import browser
import ../world/camera { Camera }
import ../world/geometry { ease, mix }
import ../world/sky { Sky }
import ./brush { Pen, fill_band, rgb, scatter, stroke }

// The sky's colors, from the top of the window to the bottom.
const night = [0x07061c, 0x140c38, 0x35185a, 0x5a2266, 0x5a2266]

pub fn paint_sky(pen: Pen, camera: Camera) {
  shades = pen.create_linear_gradient(0, camera.top(), 0, camera.bottom())
  for i, color in night { shades.add_color_stop(F64(i) / 4.0, rgb(color).css()) }
  pen.fill_style = shades
  fill_band(pen, camera, camera.top() - 1.0, camera.bottom() + 1.0)
}

// The rain slants with the wind, and thins out inside the clouds.
pub fn paint_rain(pen: Pen, sky: Sky, height: F64) {
  camera = sky.camera
  (width, depth) = (2.0 * camera.right(), camera.bottom() - camera.top())
  drops = (260.0 * (1.0 - ease(height, 2200.0, 2900.0))).to_int_clamped()
  slant = 0.3 * sky.wind()
  pen.begin_path()
  for i in 0..drops {
    nearness = scatter(i, 11)
    fallen = (
      scatter(i, 12) * depth + sky.seconds * mix(600.0, 1100.0, nearness) + height
    ).floor_mod(depth)
    x = (scatter(i, 13) * width + fallen * slant).floor_mod(width) - camera.right()
    length = mix(10.0, 30.0, nearness)
    pen.move_to(x, camera.top() + fallen)
    pen.line_to(x + slant * length, camera.top() + fallen + length)
  }

  stroke(pen, "rgb(170 190 255 / 0.22)", 1.2)
}
