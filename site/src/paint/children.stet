// Paints the lamplit classroom, with its children and desks.
import browser
import ../world/figures { Mark, room }
import ../world/geometry { point }
import ../world/posture { Posture }
import ../world/scene { Scene }
import ./brush { Pen, disc, fill_path, stroke, trace_path }

pub fn paint(pen: Pen, scene: Scene, posture: Posture) {
  for figure in figures.of_class(scene, posture) {
    for mark in figure { paint_mark(pen, mark) }
  }
}

fn paint_mark(pen: Pen, mark: Mark) {
  if mark.path is [center] {
    disc(pen, center, mark.radius, mark.color)
  } else if mark.radius == 0.0 {
    fill_path(pen, mark.path, mark.color)
  } else {
    trace_path(pen, mark.path)
    stroke(pen, mark.color, 2.0 * mark.radius)
  }
}

pub fn paint_lamplight(pen: Pen, posture: Posture) {
  (ceiling, floor) = (posture.place(point(0.0, -180.0)), posture.place(point(0.0, 0.0)))
  light = pen.create_linear_gradient(ceiling.x, ceiling.y, floor.x, floor.y)
  light.add_color_stop(0, "#22103f")
  light.add_color_stop(1, "#5e2b47")
  trace_path(pen, room.map(at => posture.place(at)))
  pen.fill_style = light
  pen.fill()
}
