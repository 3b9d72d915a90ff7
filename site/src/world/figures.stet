// The shapes of the children and their desks, exactly as they're painted.
import math { pi }
import ../rules/classroom { Rider, wall }
import ../rules/span { Span }
import ./geometry { Point, divide, ease, line, mix, point, polar }
import ./posture { Posture }
import ./scene { Scene }

// Paint covers all that's within `radius` of the path, or if that's 0, the inside of the path.
pub data Mark { path: List<Point>, radius: F64, color: Text }

type Hair = cropped | bunches | curls | topknot
data Look { skin: Text, hair_color: Text, shirt: Text, hair: Hair, size: F64 }

const looks = [
  Look { skin: "#8d5a3b", hair_color: "#2a1612", shirt: "#e0a92e", hair: :bunches, size: 1.0 },
  Look { skin: "#dfae8c", hair_color: "#b5481f", shirt: "#2fa58c", hair: :cropped, size: 1.1 },
  Look { skin: "#c68e62", hair_color: "#1d1420", shirt: "#d9486e", hair: :topknot, size: 0.98 },
  Look { skin: "#7a4a30", hair_color: "#22120e", shirt: "#4b8fe0", hair: :curls, size: 1.06 },
  Look { skin: "#e0b496", hair_color: "#c99a3a", shirt: "#9a5fe0", hair: :bunches, size: 0.95 },
  Look { skin: "#b57a4e", hair_color: "#2b1a14", shirt: "#e06a34", hair: :cropped, size: 1.12 },
  Look { skin: "#d3a074", hair_color: "#5a2f1c", shirt: "#6fb53f", hair: :curls, size: 1.0 },
]

pub const room = divide(line([(-wall, 0), (-wall, -180), (wall, -180), (wall, 0), (-wall, 0)]), 58)
const right_wall = divide(line([(wall, 0), (wall, -180)]), 18)
const tube_radius = 2.5

// The marks of each child and then of each desk, on the stage.
pub fn of_class(scene: Scene, posture: Posture) -> List<List<Mark>> {
  excitement = max(ease(posture.angle.abs(), 0.02, 0.08), scene.drawn.looseness)
  walls = between_walls(posture)
  var figures = List<List<Mark>>()
  for i, child in scene.classroom.children {
    beat = scene.sky.seconds * (7.0 + 0.4 * F64(i)) + F64(i)
    figures.push(stand(child_marks(looks[i], child, excitement, beat), child, posture, walls))
  }

  for desk in scene.classroom.desks { figures.push(stand(desk_marks(), desk, posture, walls)) }
  figures
}

// The stretch of the floor that neither wall bulges over.
fn between_walls(posture: Posture) -> Span {
  var left = -F64.infinity(), right = F64.infinity()
  for at in right_wall {
    left = max(left, posture.along_floor(posture.place(point(-at.x, at.y))))
    right = min(right, posture.along_floor(posture.place(at)))
  }

  Span(left + tube_radius, right - tube_radius)
}

// Takes a figure whose origin is under its feet, and stands it at a rider's place. If it would
// reach through a wall from there, the wall pushes it back.
fn stand(figure: [Mark], rider: Rider, posture: Posture, walls: Span) -> List<Mark> {
  var left = 0.0, right = 0.0
  for mark in figure {
    for at in mark.path {
      left = min(left, at.x - mark.radius)
      right = max(right, at.x + mark.radius)
    }
  }

  feet = point(F64(rider.place) / 1000.0, -3.0)
  middle = posture.along_floor(posture.place(feet))
  shove = Span(middle + left, middle + right).shove_into(walls)

  // The floor bulges too, so the figure takes its height from where it's pushed to.
  floor = posture.place(feet + point(shove, 0.0))
  slip = middle + shove - posture.along_floor(floor)
  posed(figure, floor + posture.heading * slip, posture.angle)
}

// An excited child hops and waves, and a sliding one leans back.
fn child_marks(look: Look, child: Rider, excitement: F64, beat: F64) -> List<Mark> {
  stride = 5.0 + 3.0 * excitement * beat.sin()
  legs = [point(-stride, -2.0), point(-3.5, -20.0), point(3.5, -20.0), point(stride, -2.0)]
  var marks: List<Mark> = [stroke(legs, 5.0, "#7c86c9")]
  for side in [-1.0, 1.0] {
    arm = polar(17.0, mix(1.25, -1.15 + 0.15 * (beat + side).sin(), excitement))
    hand = point(side * (8.0 + arm.x), arm.y - 36.0)
    marks.push(stroke([point(side * 8.0, -36.0), hand], 4.2, look.skin))
  }

  marks.push(patch(line([(-10, -17), (-8, -39), (0, -42), (8, -39), (10, -17)]), look.shirt))
  marks.append(posed(head_marks(look, excitement), point(0.0, -51.0), 0.12 * (beat / 5.0).sin()))
  hop = point(0.0, -9.0 * excitement * (beat / 2.0).sin().abs())
  posed(marks, hop, F64(-child.speed) / 2_000_000.0, scale: look.size)
}

fn head_marks(look: Look, excitement: F64) -> List<Mark> {
  var marks: List<Mark> = match look.hair {
    :cropped => []
    :bunches => [-12.0, 12.0].map(x => disc(point(x, -6.0), 5.0, look.hair_color))
    :curls => [disc(point(0.0, -4.0), 13.5, look.hair_color)]
    :topknot => [disc(point(0.0, -15.0), 5.0, look.hair_color)]
  }

  marks.push(disc(point(0.0, -2.5), 11.0, look.hair_color))
  marks.push(disc(point(0.0, 1.0), 9.5, look.skin))
  for x in [-3.6, 3.6] { marks.push(disc(point(x, -0.5), 1.4, "#1a0d18")) }
  mouth = List.filled_by(9, i => {
    rim = polar(1.0, pi * F64(i) / 8.0)
    point(3.6 * rim.x, 3.5 + mix(1.8, 5.0, excitement) * rim.y)
  })

  marks.push(patch(mouth, "#1a0d18"))
  marks
}

// A dark edge sets a desk apart from its neighbor, and from the children behind it.
fn desk_marks() -> List<Mark> {
  legs = line([(-11, -2), (-9, -26), (9, -26), (11, -2)])
  (box, lid) = (line([(-11, -14), (-11, -27), (11, -27), (11, -14)]), line([(-13, -28), (13, -28)]))
  [
    stroke(legs, 6.0, "#2a1226"),
    stroke(box + [box[0]], 3.0, "#2a1226"),
    stroke(lid, 7.0, "#2a1226"),
    stroke(legs, 3.4, "#c98a4b"),
    patch(box, "#b5733c"),
    stroke(line([(-5, -18), (5, -18)]), 3.6, "#2a1226"),
    stroke(lid, 4.0, "#e0b070"),
    patch(line([(-11, -30), (-11, -34), (1, -34), (1, -30)]), "#4b8fe0"),
    disc(point(7.0, -33.5), 3.6, "#e03c4a"),
  ]
}

fn stroke(path: [Point], width: F64, color: Str) -> Mark {
  Mark { path, radius: width / 2.0, color }
}

fn patch(path: [Point], color: Str) -> Mark { Mark { path, radius: 0.0, color } }

fn disc(center: Point, radius: F64, color: Str) -> Mark { Mark { path: [center], radius, color } }

// Scales and turns some marks about their origin, and moves that to `origin`.
fn posed(marks: [Mark], origin: Point, angle: F64, scale: F64 = 1.0) -> List<Mark> {
  heading = polar(1.0, angle)
  marks.map(mark => Mark {
    path: mark.path.map(at => origin + at.turned(heading) * scale),
    radius: mark.radius * scale,
    color: mark.color,
  })
}
