// Everything rubbery on the page is drawn as its resting place, plus some displacement times a
// Wobble's swing. A wobble keeps no speed or energy that could build up, so the wildest fling dies
// away as surely as the gentlest.
import math { tau }

const wobble_ms = 3000
const full_reach = wobble_ms * wobble_ms * wobble_ms

// A slice of time, short enough for everything to move by in one go.
pub const max_step_ms = 20
pub type StepMs = Int where 1 <= it <= max_step_ms

pub type Wobble { pub readonly age_ms: Int } where 0 <= age_ms <= wobble_ms

pub fn Wobble.plucked() -> Wobble { Wobble { age_ms: 0 } }

pub fn Wobble.still() -> Wobble { Wobble { age_ms: wobble_ms } }

// How far the wobble can still swing, out of `full_reach`.
fn Wobble.reach(self) -> Int {
  claim 0 <= result <= full_reach
  claim (result == 0) == (@age_ms >= 3000)

  left = wobble_ms - @age_ms
  left * left * left
}

pub fn Wobble.is_still(self) -> Bool { @reach() == 0 }

pub spec fn Wobble.ends_within(self, ms: Int) -> Bool { @age_ms + ms >= 3000 }

pub fn Wobble.advance(edit self, ms: StepMs) {
  claim @is_still() or @age_ms == old @age_ms + ms and @reach() < old @reach()
  claim if old @is_still() { @is_still() }

  @age_ms = min(@age_ms + ms, wobble_ms)
}

// Falls from 1 to 0.
pub fn Wobble.strength(self) -> F64 { F64(@reach()) / F64(full_reach) }

// What's left of a swing that was `size` at first.
pub fn Wobble.weaken(self, size: Int) -> Int {
  require size.abs() <= 1_000_000
  claim result.abs() <= size.abs()
  claim if @is_still() { result == 0 }

  size * @reach() / full_reach
}

// Goes from 1 to -1 and back, without weakening.
pub fn Wobble.wave(self, period_ms: F64) -> F64 { (tau * F64(@age_ms) / period_ms).cos() }

// Starts at 1, and swings about 0, like a thing that was pulled aside and let go.
pub fn Wobble.swing(self, period_ms: F64) -> F64 { @strength() * @wave(period_ms) }

// Starts at 0, and swings about it, like a thing that was struck.
pub fn Wobble.ring(self, period_ms: F64) -> F64 {
  @strength() * (tau * F64(@age_ms) / period_ms).sin()
}
