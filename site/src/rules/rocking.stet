// The tilt that the player sees. When the balance changes, the building swings over to its new tilt
// and rocks about it for a while.
import ./balance { Tilt, max_level_tilt, max_tilt }
import ./wobble { StepMs, Wobble }

const period_ms = 1700.0

// The building was let go at the tilt `from`, and will come to rest at `to`.
pub type Rocking { from: Tilt, pub readonly to: Tilt, pub readonly wobble: Wobble }

pub fn Rocking.resting_at(tilt: Tilt) -> Rocking {
  Rocking { from: tilt, to: tilt, wobble: Wobble.still() }
}

// A swing that would go past the greatest tilt bounces back from it.
pub fn Rocking.tilt(self) -> Tilt {
  claim never panics
  claim if @wobble.is_still() { result == @to }
  claim (result - @to).abs() <= @amplitude().abs()

  wave = (1000.0 * @wobble.wave(period_ms)).round().to_int_clamped(-1000, 1000)
  swung = @to + @amplitude() * wave / 1000
  2 * swung.clamp(-max_tilt, max_tilt) - swung
}

// A building that's only passing through level on its way to one side doesn't count.
pub fn Rocking.stays_level(self) -> Bool {
  claim if result { @tilt().abs() <= 300 }
  claim if @wobble.is_still() { result == (@to.abs() <= 300) }

  @to.abs() + @amplitude().abs() <= max_level_tilt
}

// How far it can still swing from its resting tilt.
fn Rocking.amplitude(self) -> Int { @wobble.weaken(@from - @to) }

// Starts a new swing from wherever the building is now.
pub fn Rocking.tip_to(edit self, tilt: Tilt) {
  claim @to == tilt and @from == old @tilt()

  self = Rocking { from: @tilt(), to: tilt, wobble: Wobble.plucked() }
}

pub fn Rocking.advance(edit self, ms: StepMs) { @wobble.advance(ms) }

pub proof fn never_rocks_past_18_degrees(rocking: Rocking) { claim rocking.tilt().abs() <= 1800 }
