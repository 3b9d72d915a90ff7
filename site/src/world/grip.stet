// A hand that has pinched the tube. The further it pulls, the more tube comes loose.
import ../rules/tube { Piece }
import ./blueprint { schoolhouse }
import ./geometry { Point }
import ./posture { Posture, Tug }

const least_stretch = 24.0
const links_per_unit = 0.8
const largest_kite = 220
const deepest_bulge = 26.0

pub data Grip { knot: Int, start: Point, hand: Point }

pub fn Grip.pull(self) -> Point { @hand - @start }

// A grip that's let go while it's slack only plucks the tube.
pub fn Grip.is_taut(self) -> Bool { @pull().length() >= least_stretch }

pub fn Grip.links_wanted(self) -> Int {
  (@pull().length() * links_per_unit).round().to_int_clamped(1, largest_kite)
}

pub fn Grip.tug(self) -> Tug {
  Tug { at: schoolhouse.joints[@knot], by: (@pull() * 0.16).limited_to(deepest_bulge) }
}

// The joints of the piece in the hand. It straightens into a slingshot's V as it's pulled.
pub fn Grip.stretch(self, piece: Piece, posture: Posture) -> List<Point> {
  home = posture.joints(piece.from, piece.to)
  knot = piece.knot - piece.from
  tautness = 1.0 - (-@pull().length() / 130.0).exp()
  List.filled_by(home.size, i => {
    end = if i < knot { 0 } else { home.size - 1 }
    nearness = F64(i - end) / F64(knot - end)
    dragged = home[i] + (@hand - home[knot]) * nearness
    dragged.toward(home[end].toward(@hand, nearness), tautness)
  })
}
