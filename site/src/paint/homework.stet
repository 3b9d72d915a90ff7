// Above the clouds, the children fold their homework into paper planes and throw it out.
import browser
import ../world/geometry { Point, ease, line, mix, point }
import ../world/posture { Posture }
import ../world/scene { Scene }
import ./brush { Pen, fill_path, scatter }

const planes = 14
const glide_seconds = 9.0

pub fn paint(pen: Pen, scene: Scene, posture: Posture) {
  presence = ease(scene.drawn.height_units, 3600.0, 3950.0)
  if presence == 0.0 { return }
  for plane in 0..planes {
    side = if plane % 2 == 0 { -1.0 } else { 1.0 }
    age = (scene.sky.seconds / glide_seconds + F64(plane) / F64(planes)).floor_mod(1.0)
    sill = posture.place(point(side * 120.0, -110.0))
    at = glide(plane, age)
    ahead = glide(plane, age + 0.01) - at
    pen.save()
    pen.global_alpha = presence * ease(age, 0.0, 0.06) * (1.0 - ease(age, 0.85, 1.0))
    pen.translate(sill.x + side * at.x, sill.y + at.y)
    pen.scale(side, 1)
    pen.rotate(ahead.y.atan2(ahead.x))
    fill_path(pen, line([(16, 0), (-11, 9), (-8, 0)]), "#c9b4e6")
    fill_path(pen, line([(16, 0), (-15, -9), (-9, 2)]), "white")
    pen.restore()
  }
}

// How far a plane has gone from its window, as `age` goes from 0 to 1.
fn glide(plane: Int, age: F64) -> Point {
  swoop = 50.0 * (age * 9.0 + F64(plane)).sin()
  point(720.0, mix(-300.0, 260.0, scatter(plane, 71)) + swoop) * age
}
