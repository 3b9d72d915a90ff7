// Where the building is on the stage at one moment: how it's tilted, lifted and pulled out of
// shape.
import ./blueprint { schoolhouse }
import ./geometry { Point, point, polar }

// A building that has torn loose is drawn this far above its place on the stage.
pub const hover_height = 60.0

const tug_spread = 130.0

// Twangs add up, and without a limit enough of them at once would fold the building over itself.
const most_bulge = 52.0

// The building bulges `by` this much `at` a point of the blueprint, and less the further from it.
pub data Tug { at: Point, by: Point }

pub data Posture { angle: F64, heading: Point, rise: F64, tugs: List<Tug> }

// A tilted building stands on its low corner. It comes off the street as `looseness` goes to 1.
pub fn Posture.new(angle: F64, looseness: F64, take tugs: List<Tug>) -> Posture {
  bulge = tugs.sum(tug => tug.by.length())
  if bulge > most_bulge {
    for edit tug in tugs { tug.by = tug.by * (most_bulge / bulge) }
  }

  corner_drop = angle.sin().abs() * blueprint.half_width
  Posture {
    angle,
    heading: polar(1.0, angle),
    rise: corner_drop.hypot(looseness * hover_height),
    tugs,
  }
}

// Takes a point of the blueprint to the stage.
pub fn Posture.place(self, at: Point) -> Point {
  var placed = at.turned(@heading) - point(0.0, @rise)
  for tug in @tugs {
    distance = tug.at.distance_to(at) / tug_spread
    placed += tug.by / (1.0 + distance * distance)
  }

  placed
}

// How far to the right a point of the stage is, measured along the tilted floor.
pub fn Posture.along_floor(self, at: Point) -> F64 { at.x * @heading.x + at.y * @heading.y }

pub fn Posture.joint(self, index: Int) -> Point { @place(schoolhouse.joints[index]) }

// The joints of the links from `from` up to `to`.
pub fn Posture.joints(self, from: Int, to: Int) -> List<Point> {
  schoolhouse.joints[from..=to].map(joint => @place(joint))
}
