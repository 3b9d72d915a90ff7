// Paints the kites, and the strings that tie them to their knots.
import browser
import ../world/blueprint { schoolhouse }
import ../world/geometry { Point, point }
import ../world/kite { Kite }
import ../world/posture { Posture }
import ../world/scene { Scene, Target }
import ./brush { Pen, disc, fill_path, stroke, trace_path }
import ./neon

const panels = 6

pub fn paint(pen: Pen, scene: Scene, posture: Posture, target: Target?) {
  for kite in scene.fleet.kites {
    piece = kite.piece
    joints = kite.joints(scene.sky, posture.joints(piece.from, piece.to))
    outline = joints[..kite.outline.size]
    is_chosen = target == :kite(piece.knot)
    paint_string(pen, kite, posture.joint(piece.knot), middle_of(outline), is_chosen)
    paint_sail(pen, kite, outline, is_chosen)
    neon.paint_tube(pen, piece.from, joints, true)
  }
}

fn middle_of(joints: [Point]) -> Point {
  point(joints.sum(joint => joint.x), joints.sum(joint => joint.y)) / F64(joints.size)
}

fn paint_string(pen: Pen, kite: Kite, knot: Point, end: Point, is_chosen: Bool) {
  // The string leaves its knot steeply, since a kite pulls upward wherever it flies.
  bend = knot.toward(end, 0.5) + point((knot.x - end.x) * 0.2 + 70.0 * kite.wobble.ring(170.0), 0.0)
  pen.begin_path()
  pen.move_to(knot.x, knot.y)
  pen.quadratic_curve_to(bend.x, bend.y, end.x, end.y)
  if is_chosen { stroke(pen, "white", 2.6) } else { stroke(pen, "rgb(240 232 255 / 0.7)", 1.3) }
  disc(pen, knot, 6.0, "#31205a")
  disc(pen, knot, 4.0, "white")
}

// The sail is only light, in panels that take their colors from the tube around them.
fn paint_sail(pen: Pen, kite: Kite, outline: [Point], is_chosen: Bool) {
  middle = middle_of(outline)
  presence = kite.folding() * (1.0 - kite.homecoming()) * (if is_chosen { 1.7 } else { 1.0 })
  links = outline.size - 1
  for panel in 0..panels {
    (from, to) = (links * panel / panels, links * (panel + 1) / panels)
    hue = schoolhouse.links[kite.piece.from + (from + to) / 2].part.hue
    opacity = presence * (if panel % 2 == 0 { 0.5 } else { 0.26 })
    fill_path(pen, outline[from..=to] + [middle], "hsl({hue} 95% 48% / {opacity})")
  }
}
