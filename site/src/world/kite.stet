// One kite's journey: it twangs out of the hand, folds, rides the wind, and may be reeled back.
import ../rules/tube { Piece }
import ../rules/wobble { StepMs, Wobble }
import ./blueprint { arms }
import ./geometry { Point, ease, encloses, point, polar }
import ./posture { Posture }
import ./shapes { Shape }
import ./sky { Perch, Sky }

const folding_ms = 650.0
pub const reeling_ms = 700
const glow_radius = 5.0

// A kite rests this far from the edges of the window, which leaves room for its drift and its glow.
const clearance = Point { x: 32.0, y: 15.0 }

type ReeledMs = Int where 0 <= it <= reeling_ms

// How a piece left the hand. `joints` are measured from the hand, `recoil` points the way that the
// tube was pulling, and `aim` is where in the sky that sent it.
pub data Throw { hand: Point, recoil: Point, joints: List<Point>, aim: Point = Point {} }

pub data Kite {
  piece: Piece,
  shape: Shape,
  outline: List<Point>,
  perch: Perch,
  throw: Throw,
  wobble: Wobble = Wobble.plucked(),
  reeled_ms: ReeledMs? = none,
}

// The same kite, setting off from its place in the building with the recoil that it first had.
pub fn Kite.thrown_again(self, posture: Posture, perch: Perch) -> Kite {
  hand = posture.joint(@piece.knot)
  joints = posture.joints(@piece.from, @piece.to).map(joint => joint - hand)
  throw = Throw { hand, recoil: @throw.recoil, joints, aim: @throw.aim }
  Kite { piece: @piece, shape: @shape, outline: @outline, perch, throw }
}

pub fn Kite.advance(edit self, ms: StepMs) {
  @wobble.advance(ms)
  @reeled_ms = @reeled_ms.map(so_far => min(so_far + ms, reeling_ms))
}

pub fn Kite.is_flying(self) -> Bool { @reeled_ms is none }

pub fn Kite.is_home(self) -> Bool { @reeled_ms == reeling_ms }

// Reeling a kite in takes 700 ms.
pub spec fn Kite.is_home_within(self, ms: Int) -> Bool {
  @reeled_ms is some(so_far) and so_far + ms >= 700
}

// This is the same kite as `before`, and its wobble and any reeling have gone on for `ms`.
pub spec fn Kite.is_later(self, before: Kite, ms: Int) -> Bool {
  @piece == before.piece
    and @wobble.age_ms == min(before.wobble.age_ms + ms, 3000)
    and if before.reeled_ms is some(so_far) {
      @reeled_ms is some(now) and now == so_far + ms
    } else {
      @reeled_ms is none
    }
}

// This has the tube, the knot and the shape of `before`, and has only just been flung.
pub spec fn Kite.is_new_flight_of(self, before: Kite) -> Bool {
  @piece == before.piece
    and @shape == before.shape
    and identical(@outline, before.outline)
    and @is_flying()
    and @wobble.age_ms == 0
}

// How much of the way back to the building it has come, from 0 to 1.
pub fn Kite.homecoming(self) -> F64 { ease(F64(@reeled_ms else 0), 0.0, F64(reeling_ms)) }

// How far it has folded, from 0 to 1.
pub fn Kite.folding(self) -> F64 { ease(F64(@wobble.age_ms), 0.0, folding_ms) }

// Each kite has its own clock, so that they don't all bob together.
fn Kite.seconds(self, sky: Sky) -> F64 { sky.seconds + F64(@piece.knot) }

// How hard the weather tugs at it, from 0 to 1.
pub fn Kite.strain(self, sky: Sky) -> F64 {
  match sky.weather.wind_at(arms[@piece.knot]) {
    :still => 0.0
    :breeze(_) => 0.5
    :gale(_) => 1.0
  }
}

// Its joints once it has folded, about its center, as the wind turns it.
fn Kite.folded(self, sky: Sky) -> List<Point> {
  seconds = @seconds(sky)
  tumble = @throw.recoil.x / 110.0 * @wobble.ring(1100.0)
  shudder = 0.05 * @strain(sky) * (seconds * 17.0).sin()
  flutter = seconds * (1.0 + 2.0 * @strain(sky))
  heading = polar(1.0, tumble + shudder - 0.25 * sky.wind() + 0.12 * (seconds * 1.3).sin())
  shapes.with_tail(@outline, @piece.size(), sky.wind(), flutter).map(joint => joint.turned(heading))
}

pub fn Kite.center(self, sky: Sky) -> Point { @center_of(@folded(sky), sky) }

fn Kite.center_of(self, folded: [Point], sky: Sky) -> Point {
  seconds = @seconds(sky)
  drift = point(16.0 * sky.wind() + 9.0 * (seconds * 0.7).sin(), 8.0 * (seconds * 1.1).sin())
  rest = sky.place_in_view(@perch, folded, clearance) + drift
  spring = (@throw.hand - rest) * @wobble.swing(1500.0) + @throw.recoil * @wobble.ring(900.0)
  rest + spring * @wobble.strength()
}

// How far a point is from the kite once it has folded. That's 0 on its sail, its edge and its tail.
pub fn Kite.gap_to(self, at: Point, sky: Sky) -> F64 {
  folded = @folded(sky)
  spot = at - @center_of(folded, sky)
  if encloses(folded[..@outline.size], spot) { return 0.0 }
  nearest = folded.map(joint => joint.distance_to(spot)).min() else panic("a kite has joints")
  max(nearest - glow_radius, 0.0)
}

// Where its joints are on the stage. `home` is where they belong in the building.
pub fn Kite.joints(self, sky: Sky, home: [Point]) -> List<Point> {
  folded = @folded(sky)
  (center, folding, homecoming) = (@center_of(folded, sky), @folding(), @homecoming())
  List.filled_by(folded.size, i => {
    aloft = center + @throw.joints[i].toward(folded[i], folding)
    aloft.toward(home[i], homecoming)
  })
}
