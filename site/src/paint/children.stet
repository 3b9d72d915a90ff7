// Paints the lamplit classroom, with its children and desks.
import browser
import math { pi }
import ../rules/classroom { Rider }
import ../world/geometry { divide, ease, line, mix, point, polar }
import ../world/posture { Posture }
import ../world/scene { Scene }
import ./brush { Pen, disc, fill_path, stroke, trace_path }

type Hair = cropped | bunches | curls | topknot
data Look { skin: Text, hair_color: Text, shirt: Text, hair: Hair, size: F64 }

const looks = [
  Look { skin: "#8d5a3b", hair_color: "#2a1612", shirt: "#e0a92e", hair: :bunches, size: 1.0 },
  Look { skin: "#dfae8c", hair_color: "#b5481f", shirt: "#2fa58c", hair: :cropped, size: 1.1 },
  Look { skin: "#c68e62", hair_color: "#1d1420", shirt: "#d9486e", hair: :topknot, size: 0.98 },
  Look { skin: "#7a4a30", hair_color: "#22120e", shirt: "#4b8fe0", hair: :curls, size: 1.06 },
  Look { skin: "#e0b496", hair_color: "#c99a3a", shirt: "#9a5fe0", hair: :bunches, size: 0.95 },
  Look { skin: "#b57a4e", hair_color: "#2b1a14", shirt: "#e06a34", hair: :cropped, size: 1.12 },
  Look { skin: "#d3a074", hair_color: "#5a2f1c", shirt: "#6fb53f", hair: :curls, size: 1.0 },
]

const room = divide(line([(-200, 0), (-200, -180), (200, -180), (200, 0), (-200, 0)]), 58)

pub fn paint(pen: Pen, scene: Scene, posture: Posture) {
  paint_lamplight(pen, posture)
  excitement = max(ease(scene.angle().abs(), 0.02, 0.08), scene.looseness)
  for i, child in scene.classroom.children {
    beat = scene.sky.seconds * (7.0 + 0.4 * F64(i)) + F64(i)
    standing_at(pen, posture, child, () => paint_child(pen, looks[i], child, excitement, beat))
  }

  for desk in scene.classroom.desks { standing_at(pen, posture, desk, () => paint_desk(pen)) }
}

fn paint_lamplight(pen: Pen, posture: Posture) {
  (ceiling, floor) = (posture.place(point(0.0, -180.0)), posture.place(point(0.0, 0.0)))
  light = pen.create_linear_gradient(ceiling.x, ceiling.y, floor.x, floor.y)
  light.add_color_stop(0, "#22103f")
  light.add_color_stop(1, "#5e2b47")
  trace_path(pen, room.map(at => posture.place(at)))
  pen.fill_style = light
  pen.fill()
}

// Paints with the origin on the floor under a rider.
fn standing_at(pen: Pen, posture: Posture, rider: Rider, paint_rider: fn()) {
  feet = posture.place(point(F64(rider.place) / 1000.0, -3.0))
  pen.save()
  pen.translate(feet.x, feet.y)
  pen.rotate(posture.angle)
  paint_rider()
  pen.restore()
}

// An excited child hops and waves, and a sliding one leans back.
fn paint_child(pen: Pen, look: Look, child: Rider, excitement: F64, beat: F64) {
  pen.translate(0, -9.0 * excitement * (beat / 2.0).sin().abs())
  pen.rotate(F64(-child.speed) / 2_000_000.0)
  pen.scale(look.size, look.size)
  stride = 5.0 + 3.0 * excitement * beat.sin()
  trace_path(pen, [
    point(-stride, -2.0),
    point(-3.5, -20.0),
    point(3.5, -20.0),
    point(stride, -2.0),
  ])
  stroke(pen, "#7c86c9", 5.0)
  for side in [-1.0, 1.0] {
    arm = polar(17.0, mix(1.25, -1.15 + 0.15 * (beat + side).sin(), excitement))
    trace_path(pen, [point(side * 8.0, -36.0), point(side * (8.0 + arm.x), arm.y - 36.0)])
    stroke(pen, look.skin, 4.2)
  }

  fill_path(pen, line([(-10, -17), (-8, -39), (0, -42), (8, -39), (10, -17)]), look.shirt)
  pen.translate(0, -51)
  pen.rotate(0.12 * (beat / 5.0).sin())
  paint_head(pen, look, excitement)
}

fn paint_head(pen: Pen, look: Look, excitement: F64) {
  match look.hair {
    :cropped => {}
    :bunches => for x in [-12.0, 12.0] { disc(pen, point(x, -6.0), 5.0, look.hair_color) }
    :curls => disc(pen, point(0.0, -4.0), 13.5, look.hair_color)
    :topknot => disc(pen, point(0.0, -15.0), 5.0, look.hair_color)
  }

  disc(pen, point(0.0, -2.5), 11.0, look.hair_color)
  disc(pen, point(0.0, 1.0), 9.5, look.skin)
  for x in [-3.6, 3.6] { disc(pen, point(x, -0.5), 1.4, "#1a0d18") }
  pen.begin_path()
  pen.ellipse(0, 3.5, 3.6, mix(1.8, 5.0, excitement), 0, 0, pi)
  pen.fill()
}

fn paint_desk(pen: Pen) {
  trace_path(pen, line([(-14, -1), (-12, -22), (12, -22), (14, -1)]))
  stroke(pen, "#8c7fae", 2.5)
  fill_path(pen, line([(-18, -19), (-18, -27), (18, -27), (18, -19)]), "#b5733c")
  fill_path(pen, line([(-13, -27), (-13, -31), (2, -31), (2, -27)]), "#4b8fe0")
  disc(pen, point(10.0, -30.5), 3.6, "#e03c4a")
}
