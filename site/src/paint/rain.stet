// Paints the rain, which slants with the wind and thins out inside the clouds.
import browser
import ../world/geometry { ease, mix }
import ../world/sky { Sky }
import ./brush { Pen, scatter, stroke }

pub fn paint(pen: Pen, sky: Sky, height: F64) {
  camera = sky.camera
  (width, depth) = (2.0 * camera.right(), camera.bottom() - camera.top())
  drops = (260.0 * (1.0 - ease(height, 2200.0, 2900.0))).to_int_clamped()
  slant = 0.3 * sky.wind()
  pen.begin_path()
  for i in 0..drops {
    nearness = scatter(i, 11)
    fallen = (
      scatter(i, 12) * depth + sky.seconds * mix(600.0, 1100.0, nearness) + height
    ).floor_mod(depth)
    x = (scatter(i, 13) * width + fallen * slant).floor_mod(width) - camera.right()
    length = mix(10.0, 30.0, nearness)
    pen.move_to(x, camera.top() + fallen)
    pen.line_to(x + slant * length, camera.top() + fallen + length)
  }

  stroke(pen, "rgb(170 190 255 / 0.22)", 1.2)
}
