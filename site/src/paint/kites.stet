// Paints the kites, and the strings that tie them to their knots.
import browser
import ../world/blueprint { schoolhouse }
import ../world/geometry { Point, ease, middle_of, mix, point }
import ../world/kite { Kite }
import ../world/posture { Posture }
import ../world/scene { Scene, Target }
import ./brush { Pen, disc, fill_path, rgb, stroke, trace_path }
import ./neon

const panels = 6

pub fn paint(pen: Pen, scene: Scene, posture: Posture, target: Target?) {
  for kite in scene.fleet.kites {
    piece = kite.piece
    joints = kite.joints(scene.sky, posture.joints(piece.from, piece.to))
    outline = joints[..kite.outline.size]
    is_chosen = target == :kite(piece.knot)
    color = if is_chosen { "white" } else { string_color(scene.drawn.height_units) }
    (knot, strain) = (posture.joint(piece.knot), kite.strain(scene.sky))
    if strain > 0.0 {
      paint_taut_string(pen, knot, middle_of(outline), strain, is_chosen)
    } else {
      paint_string(pen, kite, knot, middle_of(outline), color)
    }

    disc(pen, knot, 6.0, "#31205a")
    disc(pen, knot, 4.0, "white")
    paint_sail(pen, kite, outline, is_chosen)
    neon.paint_tube(pen, piece.from, joints, true)
  }
}

// A string is pale at night and in the cloud, and dark against the sun.
fn string_color(height: F64) -> Text {
  rgb(0xf0e8ff).toward(rgb(0x6b3488), ease(height, 3300.0, 3700.0)).css(opacity: 0.8)
}

fn paint_string(pen: Pen, kite: Kite, knot: Point, end: Point, color: Str) {
  // The string leaves its knot steeply, since a kite pulls upward wherever it flies.
  bend = point(mix(knot.x, end.x, 0.25) + 70.0 * kite.wobble.ring(170.0), mix(knot.y, end.y, 0.65))
  pen.begin_path()
  pen.move_to(knot.x, knot.y)
  pen.quadratic_curve_to(bend.x, bend.y, end.x, end.y)
  stroke(pen, color, 1.4)
}

fn paint_taut_string(pen: Pen, knot: Point, end: Point, strain: F64, is_chosen: Bool) {
  trace_path(pen, [knot, end])
  stroke(pen, "rgb(255 200 70 / 0.3)", mix(5.0, 11.0, strain))
  stroke(pen, if is_chosen { "white" } else { "#fff0a8" }, mix(2.0, 3.6, strain))
}

// The sail is only light, in panels that take their colors from the tube around them.
fn paint_sail(pen: Pen, kite: Kite, outline: [Point], is_chosen: Bool) {
  middle = middle_of(outline)
  presence = kite.folding() * (1.0 - kite.homecoming()) * (if is_chosen { 1.7 } else { 1.0 })
  links = outline.size - 1
  for panel in 0..panels {
    (from, to) = (links * panel / panels, links * (panel + 1) / panels)
    hue = schoolhouse.links[kite.piece.from + (from + to) / 2].part.hue
    opacity = presence * (if panel % 2 == 0 { 0.68 } else { 0.42 })
    fill_path(pen, outline[from..=to] + [middle], "hsl({hue} 95% 44% / {opacity})")
  }
}
