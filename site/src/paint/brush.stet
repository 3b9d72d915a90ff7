// Small things that all the painting shares.
import browser
import math { tau }
import ../world/camera { Camera }
import ../world/geometry { Point }

pub type Pen = CanvasRenderingContext2D

pub data Color { red: F64, green: F64, blue: F64 }
pub Color is vector

pub fn rgb(hex: Int) -> Color {
  Color { red: F64(hex >> 16), green: F64((hex >> 8) & 255), blue: F64(hex & 255) }
}

pub fn Color.toward(self, other: Color, share: F64) -> Color { self + (other - self) * share }

pub fn Color.css(self, opacity: F64 = 1.0) -> Text {
  "rgb({@red.round()} {@green.round()} {@blue.round()} / {opacity})"
}

// A number from 0 to 1 that looks random, and is always the same for the same arguments. Scenery is
// placed by it, and so needs no state.
pub fn scatter(index: Int, salt: Int) -> F64 {
  ((F64(index) * 12.9898 + F64(salt) * 78.233).floor_mod(tau).sin() * 43758.5453).floor_mod(1.0)
}

pub fn trace_path(pen: Pen, path: [Point]) {
  pen.begin_path()
  for at in path { pen.line_to(at.x, at.y) }
}

pub fn stroke(pen: Pen, color: Str, width: F64) {
  pen.stroke_style = color
  pen.line_width = width
  pen.stroke()
}

pub fn fill_path(pen: Pen, path: [Point], color: Str) {
  trace_path(pen, path)
  pen.fill_style = color
  pen.fill()
}

pub fn disc(pen: Pen, center: Point, radius: F64, color: Str) {
  pen.begin_path()
  pen.arc(center.x, center.y, radius, 0, tau)
  pen.fill_style = color
  pen.fill()
}

// A round light that fades to nothing at its edge.
pub fn glow(pen: Pen, center: Point, radius: F64, color: Color, opacity: F64) {
  light = pen.create_radial_gradient(center.x, center.y, 0, center.x, center.y, radius)
  light.add_color_stop(0, color.css(opacity: opacity))
  light.add_color_stop(0.45, color.css(opacity: opacity * 0.35))
  light.add_color_stop(1, color.css(opacity: 0.0))
  pen.fill_style = light
  pen.fill_rect(center.x - radius, center.y - radius, 2.0 * radius, 2.0 * radius)
}

// Fills the width of the window between two heights on the stage.
pub fn fill_band(pen: Pen, camera: Camera, top: F64, bottom: F64) {
  pen.fill_rect(-camera.right() - 1.0, top, 2.0 * camera.right() + 2.0, bottom - top)
}

// The part of the stage between two heights. What's painted in it fades out toward both.
pub data Band { top: F64, bottom: F64 }

pub fn Band.shades(self, pen: Pen, color: Color, opacity: F64) -> CanvasGradient {
  fade = min(70.0 / (@bottom - @top), 0.5)
  shades = pen.create_linear_gradient(0, @top, 0, @bottom)
  for (at, share) in [(0.0, 0.0), (fade, 1.0), (1.0 - fade, 1.0), (1.0, 0.0)] {
    shades.add_color_stop(at, color.css(opacity: opacity * share))
  }

  shades
}

// A canvas that's never shown, for working on a smaller copy of the picture.
pub fn scratch_pen() -> Pen? { document.create_element("canvas").get_context("2d") }

// Setting a canvas's size wipes it even if that's unchanged, so this checks first.
pub fn resize(canvas: HTMLCanvasElement, width: Int, height: Int) {
  if canvas.width != width { canvas.width = width }
  if canvas.height != height { canvas.height = height }
}

// Copies one canvas to another at half the size, which blurs it a little.
pub fn copy_halved(from: Pen, to: Pen) {
  resize(to.canvas, from.canvas.width.ceil_div(2), from.canvas.height.ceil_div(2))
  to.global_composite_operation = :copy_value
  to.draw_image(from.canvas, 0, 0, to.canvas.width, to.canvas.height)
}
