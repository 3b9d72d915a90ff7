// Paints what's left of the schoolhouse, and the piece that's being pulled out of it.
import browser
import math { tau }
import ../world/blueprint { schoolhouse, yard_depth }
import ../world/geometry { Point, divide, line, point }
import ../world/posture { Posture }
import ../world/scene { Scene, Target }
import ./brush { Pen, disc, fill_path, stroke, trace_path }
import ./children
import ./neon

// The dark glass that the tube is mounted on. It has many corners so that it bends with the tube.
const backing = divide(
  line([
    (-200, 0), (-200, -180), (-228, -180), (-172, -268), (-44, -268), (-44, -348), (-58, -348),
    (0, -398), (58, -348), (44, -348), (44, -268), (172, -268), (228, -180), (200, -180), (200, 0),
    (-200, 0),
  ]),
  240,
)

const yard_thickness = 8.0
const yard_middle = yard_depth - yard_thickness / 2.0
const yard = divide([point(-358.0, yard_middle), point(358.0, yard_middle)], 40)

pub fn paint(pen: Pen, scene: Scene, posture: Posture) {
  fill_path(pen, backing.map(at => posture.place(at)), "rgb(27 12 52 / 0.93)")
  trace_path(pen, yard.map(at => posture.place(at)))
  stroke(pen, "#31205a", yard_thickness)
  children.paint_lamplight(pen, posture)
  paint_standing(pen, scene, posture, is_lit: false)
  children.paint(pen, scene, posture)
  paint_gaps(pen, scene, posture)
  paint_standing(pen, scene, posture)
}

// A dotted line shows where each kite came from.
fn paint_gaps(pen: Pen, scene: Scene, posture: Posture) {
  pen.save()
  pen.set_line_dash([1.0, 7.0])
  for piece in scene.fleet.tube.flown {
    trace_path(pen, posture.joints(piece.from, piece.to))
    stroke(pen, "rgb(150 125 215 / 0.6)", 1.8)
  }

  pen.restore()
}

// Paints either the lit or the blacked-out stretches of the tube that's still in place.
fn paint_standing(pen: Pen, scene: Scene, posture: Posture, is_lit: Bool = true) {
  (tube, held) = (scene.fleet.tube, scene.held_piece())
  var from = 0
  for to in 0..=tube.standing.size {
    is_in_place = tube.is_standing(to) and not (held?.has(to) else false)
    if is_in_place and schoolhouse.links[to].is_lit == is_lit { continue }
    if from < to { neon.paint_tube(pen, from, posture.joints(from, to), false) }
    from = to + 1
  }
}

pub fn paint_hand(pen: Pen, scene: Scene, posture: Posture, target: Target?) {
  if scene.grip is some(grip) {
    if scene.held_piece() is some(piece) {
      neon.paint_tube(pen, piece.from, grip.stretch(piece, posture), true)
    }

    paint_pinch(pen, grip.hand, 9.0)
  } else if target is some(:link(link)) {
    paint_pinch(pen, posture.joint(link), 15.0)
  }
}

fn paint_pinch(pen: Pen, at: Point, radius: F64) {
  disc(pen, at, 4.5, "white")
  pen.begin_path()
  pen.arc(at.x, at.y, radius, 0, tau)
  stroke(pen, "white", 2.0)
}
