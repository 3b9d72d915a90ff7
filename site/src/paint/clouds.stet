// Paints the deck of clouds, which is dark with rain underneath and lit by the sun on top.
import browser
import math { tau }
import ../world/geometry { ease, mix }
import ../world/sky { Sky }
import ./brush { Color, Pen, rgb, scatter }

// A row of puffs. The highest rows have small ones, which makes them look far away.
data Bank { height: F64, puff: F64 }

const far_banks = List.filled_by(15, i => {
  row = F64(i)
  Bank { height: 3930.0 - 34.0 * row - 4.6 * row * row, puff: min(26.0 + 17.0 * row, 130.0) }
})

// These are thin, and pass just behind the schoolhouse. In front, they'd wash it out.
const near_banks = [
  Bank { height: 3330.0, puff: 170.0 },
  Bank { height: 3080.0, puff: 190.0 },
  Bank { height: 2700.0, puff: 170.0 },
]

pub fn paint(pen: Pen, sky: Sky, height: F64) {
  for i, bank in far_banks { paint_bank(pen, sky, bank, height - bank.height, i, 1.0) }
  for i, bank in near_banks {
    paint_bank(pen, sky, bank, height - bank.height, 20 + i, 0.62)
  }
}

fn paint_bank(pen: Pen, sky: Sky, bank: Bank, y: F64, salt: Int, opacity: F64) {
  (top, bottom) = (y - 1.7 * bank.puff, y + 2.8 * bank.puff)
  if top > sky.camera.bottom() or bottom < sky.camera.top() { return }
  trace_puffs(pen, sky, bank.puff, y, salt)
  pen.rect(-sky.camera.right(), y, 2.0 * sky.camera.right(), bottom - y)
  crest = color_at(bank.height + 120.0).toward(rgb(0xffe0e8), 0.13)
  shadow = color_at(bank.height - 330.0)
  shades = pen.create_linear_gradient(0, top, 0, bottom)
  shades.add_color_stop(0.05, crest.css(opacity: opacity))
  shades.add_color_stop(0.6, shadow.css(opacity: opacity.powi(3)))
  shades.add_color_stop(1, shadow.css(opacity: 0.0))
  pen.fill_style = shades
  pen.fill()
}

// Each puff keeps its number, and so its size, as the row drifts across the window.
fn trace_puffs(pen: Pen, sky: Sky, puff: F64, y: F64, salt: Int) {
  spacing = 1.25 * puff
  drift = sky.seconds * puff * mix(0.06, 0.14, scatter(salt, 51))
  first = ((-sky.camera.right() - drift) / spacing).floor().to_int_clamped() - 1
  count = (2.0 * sky.camera.right() / spacing).to_int_clamped(0, 200) + 4
  pen.begin_path()
  for i in first..first + count {
    (x, rise) = (F64(i) * spacing + drift, 0.45 * puff * scatter(i, salt + 60))
    radius = puff * mix(0.7, 1.25, scatter(i, salt))
    pen.move_to(x + radius, y - rise)
    pen.arc(x, y - rise, radius, 0, tau)
  }
}

fn color_at(height: F64) -> Color {
  rgb(0x1d1545)
    .toward(rgb(0x6a3c96), ease(height, 2200.0, 3350.0))
    .toward(rgb(0xf0789c), ease(height, 3200.0, 3800.0))
    .toward(rgb(0xffe6b0), ease(height, 3680.0, 4000.0))
}
