// Paints a breeze or a gale, which streams up its own half of the window.
import browser
import ../rules/weather { Wind }
import ../world/geometry { Point, mix, point }
import ../world/sky { Sky }
import ./brush { Band, Pen, rgb, scatter }

// There's one stream to each square whose side is `spacing`.
table Look | spacing: F64 | length: F64 | sway: F64 | speed: F64 | color: Int {
  breeze   | 120.0        | 170.0       | 13.0      | 260.0      | 0x6fe8cc
  gale     | 100.0        | 340.0       | 5.0       | 900.0      | 0xb0ffec
}

pub fn paint(pen: Pen, sky: Sky, wind: Wind, band: Band) {
  side = wind.side() else return
  (camera, look) = (sky.camera, if wind is :gale(_) { Look.gale } else { :breeze })
  edge = if side == :left { -camera.right() } else { camera.right() }
  course = camera.bottom() - camera.top() + look.length
  pen.fill_style = band.shades(pen, rgb(look.color), 0.62)
  for i in 0..(camera.right() * course / look.spacing.powi(2)).to_int_clamped() {
    // Steps of these two sizes spread the streams evenly, and never into rows.
    across = mix(0.07, 1.0, (0.7549 * F64(i)).floor_mod(1.0))
    risen = (0.5698 * F64(i) * course + sky.seconds * look.speed).floor_mod(course)
    length = look.length * mix(0.6, 1.0, scatter(i, 81))
    head = point(across * edge, camera.bottom() - risen)
    if band.top - length < head.y < band.bottom { paint_stream(pen, head, length, look.sway) }
  }
}

// A stream tapers from an arrowhead, which shows which way it blows even when it holds still.
fn paint_stream(pen: Pen, head: Point, length: F64, sway: F64) {
  shaft = List.filled_by(11, i => point(2.8, 13.0).toward(point(0.0, length), F64(i) / 10.0))
  right = [point(0.0, 0.0), point(7.0, 18.0)] + shaft
  pen.begin_path()
  for offset in right + right.reversed().map(at => point(-at.x, at.y)) {
    at = head + offset
    pen.line_to(at.x + sway * (at.y / 55.0 + head.x / 90.0).sin(), at.y)
  }

  pen.fill()
}
