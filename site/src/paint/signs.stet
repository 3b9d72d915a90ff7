// Paints the town's buzzing signs.
import browser
import ./brush { Pen, scatter, stroke }

pub data Sign { text: Text, height: F64, hue: Int, is_upright: Bool = false }

const letter_gap = 1.5
const letter_height = 36.0

pub fn paint(pen: Pen, sign: Sign, seconds: F64) {
  pen.font = "600 29px ui-rounded, 'Arial Rounded MT Bold', Arial, sans-serif"
  widths =
    List.filled_by(sign.text.size, i => pen.measure_text(sign.text[i..i + 1]).width + letter_gap)
  letters = F64(sign.text.size)
  (width, height) = if sign.is_upright {
    (54.0, letters * letter_height + 22.0)
  } else {
    (widths.sum() + 30.0, 54.0)
  }

  pen.begin_path()
  pen.round_rect(-width / 2.0, -sign.height - height / 2.0, width, height, 12)
  pen.fill_style = "hsl({sign.hue} 60% 9%)"
  pen.fill()
  stroke(pen, "hsl({sign.hue} 85% 46%)", 2.5)

  pen.text_align = :center
  pen.text_baseline = :middle
  for i in 0..sign.text.size {
    (x, y) = if sign.is_upright {
      (0.0, (F64(i) - (letters - 1.0) / 2.0) * letter_height)
    } else {
      (widths[..i].sum() + (widths[i] - widths.sum()) / 2.0, 0.0)
    }

    pen.fill_style = "hsl({sign.hue} 100% {if is_sputtering(sign, i, seconds) { 26 } else { 68 }}%)"
    pen.fill_text(sign.text[i..i + 1], x, y + 2.0 - sign.height)
  }
}

// Each sign has one bad letter, which drops out in short fits.
fn is_sputtering(sign: Sign, letter: Int, seconds: F64) -> Bool {
  tick = (seconds * 7.0).to_int_clamped()
  letter == sign.hue % sign.text.size
    and scatter(tick / 9, sign.hue) < 0.4
    and scatter(tick, sign.hue) < 0.5
}
