// The part of the stage in which kites fly, and the wind that blows there.
import ../rules/span { Span }
import ../rules/weather as weathers { Weather, calm }
import ./camera { Camera }
import ./geometry { Point, ease, mix, point }

// A place in the sky that's in view whatever the window's shape. `across` goes from -1 to 1, and
// `up` from 0 to 1.
pub data Perch { across: F64, up: F64 }

// `seconds` is the clock for the wind and the scenery, and `weather` is what the school is in.
pub data Sky { camera: Camera = Camera {}, seconds: F64 = 0.0, weather: Weather = calm }

const margin = 95.0
const elbow_room = 190.0
const rooftop = 400.0

// The wind gusts, and now and then turns. It's from -1 to 1, and positive when it blows to the
// right.
pub fn Sky.wind(self) -> F64 {
  0.3 + 0.5 * (@seconds * 0.19).sin() + 0.2 * (@seconds * 0.83).sin()
}

// Perches lie in an arch over the schoolhouse.
pub fn Sky.place(self, perch: Perch) -> Point {
  x = perch.across * min(@camera.right() - margin, 640.0)
  lowest = mix(560.0, rooftop, ease(x.abs(), 60.0, 560.0))
  highest = min(-@camera.top() - margin, 1300.0)
  point(x, -mix(lowest, highest, perch.up))
}

// The nearest place to a perch at which all of a shape is `clearance` from the edges of the window.
pub fn Sky.place_in_view(self, perch: Perch, shape: [Point], clearance: Point) -> Point {
  at = @place(perch)
  var low = at, high = at
  for joint in shape {
    low = point(min(low.x, at.x + joint.x), min(low.y, at.y + joint.y))
    high = point(max(high.x, at.x + joint.x), max(high.y, at.y + joint.y))
  }

  across = Span(clearance.x - @camera.right(), @camera.right() - clearance.x)
  down = Span(@camera.top() + clearance.y, @camera.bottom() - clearance.y)
  at + point(Span(low.x, high.x).shove_into(across), Span(low.y, high.y).shove_into(down))
}

// The perch that's nearest to `aim`, among those at which a kite of so many links is clear of the
// ones already taken. If the sky is full, it's one of the least crowded.
pub fn Sky.find_perch(self, aim: Point, links: Int, taken: [(Perch, Int)]) -> Perch {
  others = taken.map(((perch, size)) => (@place(perch), @berth(size)))
  berth = @berth(links)
  choices =
    List.filled_by(25 * 5, i => Perch { across: F64(i / 5 - 12) / 12.0, up: F64(i % 5) / 4.0 })
  best = choices.min_by(perch => {
    at = @place(perch)
    crowding = others.sum(((other, its_berth)) => {
      // With its tail, a kite needs more room up and down than to the sides.
      gap = other - at
      overlap = berth + its_berth - point(gap.x, 0.7 * gap.y).length()
      max(max(elbow_room - gap.length(), overlap), 0.0).powi(2)
    })

    trailing = max(at.y + 1.8 * berth + rooftop, 0.0).powi(2)
    at.distance_to(aim) + (crowding + trailing) / 8.0
  })

  best else panic("there are always perches to choose from")
}

// In a tall window there's sky to spare, so each kite is given room that suits its size.
fn Sky.berth(self, links: Int) -> F64 { 0.85 * F64(links) * ease(-@camera.top(), 700.0, 1000.0) }
