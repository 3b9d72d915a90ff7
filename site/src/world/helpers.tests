import ./geometry { Point }

// A ray from a point crosses an outline an odd number of times just if the point is inside it.
pub fn is_inside(at: Point, outline: [Point]) -> Bool {
  var crossings = 0
  for i in 1..outline.size {
    (a, b) = (outline[i - 1], outline[i])
    if (a.y > at.y) != (b.y > at.y) and at.x < a.x + (b.x - a.x) * (at.y - a.y) / (b.y - a.y) {
      crossings += 1
    }
  }

  crossings % 2 == 1
}
