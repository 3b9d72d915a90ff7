import math { tau }

// A position or a displacement in drawing units, with y pointing down.
pub data Point { x: F64 = 0.0, y: F64 = 0.0 }
pub Point is vector

pub fn point(x: F64, y: F64) -> Point { Point { x, y } }

pub fn polar(length: F64, angle: F64) -> Point { point(angle.cos(), angle.sin()) * length }

pub fn Point.length(self) -> F64 { (@x * @x + @y * @y).sqrt() }

pub fn Point.distance_to(self, other: Point) -> F64 { (other - self).length() }

pub fn Point.toward(self, other: Point, share: F64) -> Point { self + (other - self) * share }

pub fn Point.limited_to(self, longest: F64) -> Point {
  if @length() > longest { self * (longest / @length()) } else { self }
}

// Turns clockwise about the origin, by the angle of `heading`, whose length has to be 1.
pub fn Point.turned(self, heading: Point) -> Point {
  point(@x * heading.x - @y * heading.y, @x * heading.y + @y * heading.x)
}

pub fn mix(from: F64, to: F64, share: F64) -> F64 { from + (to - from) * share }

// Rises smoothly from 0 to 1 as `value` goes from `low` to `high`.
pub fn ease(value: F64, low: F64, high: F64) -> F64 {
  share = ((value - low) / (high - low)).clamp(0.0, 1.0)
  share * share * (3.0 - 2.0 * share)
}

pub fn line(corners: [(Int, Int)]) -> List<Point> { corners.map(((x, y)) => point(F64(x), F64(y))) }

// A closed curve that goes clockwise from the angle `start`. `radius` is given the angle gone so
// far.
pub fn ring(center: Point, start: F64, radius: fn(F64) -> F64) -> List<Point> {
  List.filled_by(97, i => {
    angle = tau * F64(i) / 96.0
    center + polar(radius(angle), start + angle)
  })
}

pub fn middle_of(points: [Point]) -> Point {
  point(points.sum(at => at.x), points.sum(at => at.y)) / F64(points.size)
}

pub fn length_of(path: [Point]) -> F64 {
  var length = 0.0
  for i in 1..path.size { length += path[i - 1].distance_to(path[i]) }
  length
}

// Whether a closed path winds round a point, which is where a canvas would fill it.
pub fn encloses(path: [Point], at: Point) -> Bool {
  var turns = 0
  for i in 1..path.size {
    (from, to) = (path[i - 1] - at, path[i] - at)
    sweep = from.x * to.y - from.y * to.x
    if from.y <= 0.0 < to.y and sweep > 0.0 { turns += 1 }
    if to.y <= 0.0 < from.y and sweep < 0.0 { turns -= 1 }
  }

  turns != 0
}

// The points that cut a path into `parts` stretches of equal length, including both its ends.
pub fn divide(path: [Point], parts: Int) -> List<Point> {
  require path.size >= 2 and parts >= 1

  step = length_of(path) / F64(parts)
  var cuts: List<Point> = [path[0]]
  var walked = 0.0
  for i in 1..path.size {
    side = path[i - 1].distance_to(path[i])
    while cuts.size < parts and F64(cuts.size) * step < walked + side {
      cuts.push(path[i - 1].toward(path[i], (F64(cuts.size) * step - walked) / side))
    }

    walked += side
  }

  cuts.push(path[path.size - 1])
  cuts
}
