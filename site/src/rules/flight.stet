// When the schoolhouse leaves the street, and how it climbs and sinks. Altitudes are in thousandths
// of a drawing unit, so speeds in units a second can be multiplied by milliseconds.
import ./balance { Balance }
import ./wobble { StepMs }

pub const summit = 4_000_000
pub const tearing_ms = 1800
const altitude_per_meter = 10_000

pub type Phase = parked | tearing | climbing | stalled | sinking | arrived

// The building is stuck to its reflection until it has strained at it for `tearing_ms`.
pub type Flight { pub readonly altitude: Int = 0, pub readonly strain_ms: Int = 0 }
  claim 0 <= @altitude <= summit and 0 <= @strain_ms <= tearing_ms
  claim @altitude == 0 or @strain_ms == tearing_ms

pub fn Flight.new() -> Flight { Flight {} }

pub fn Flight.is_loose(self) -> Bool { @strain_ms == tearing_ms }

pub fn Flight.meters(self) -> Int { @altitude / altitude_per_meter }

pub fn Flight.phase(self, balance: Balance) -> Phase {
  phase_for(@is_loose(), balance.is_light(), balance.is_level(), @altitude == summit)
}

table phase_for(is_loose: Bool, is_light: Bool, is_level: Bool, is_at_summit: Bool) -> Phase {
  false | true  | true  | _    => :tearing
  false | _     | _     | _    => :parked
  true  | false | _     | _    => :sinking
  true  | true  | _     | true => :arrived
  true  | true  | false | _    => :stalled
  true  | true  | true  | _    => :climbing
}

// In one step, the building strains and then climbs just when it's light and level, and loses
// height just when it's too heavy.
pub spec fn follows_the_balance(before: Flight, after: Flight, balance: Balance, ms: Int) -> Bool {
  is_heavy = balance.lift < balance.weight
  can_fly = not is_heavy and -300 <= balance.tilt <= 300
  can_climb = can_fly and before.is_loose() and before.altitude < summit
  is_held_down = before.altitude == 0 and (is_heavy or not can_fly and not before.is_loose())
  (after.strain_ms > before.strain_ms) == (can_fly and not before.is_loose())
    and (after.altitude > before.altitude) == can_climb
    and (after.altitude < before.altitude) == (is_heavy and before.altitude > 0)
    // It never drops or leaps, which is to go faster than 64 meters a second.
    and (after.altitude - before.altitude).abs() <= 640 * ms
    // The street takes hold again just when it's there and too heavy, or crooked and not yet loose.
    and (after.strain_ms < before.strain_ms) == (is_held_down and before.strain_ms > 0)
}

pub fn Flight.advance(edit self, ms: StepMs, balance: Balance) {
  claim follows_the_balance(old self, self, balance, ms)

  match @phase(balance) {
    :parked => @strain_ms = max(@strain_ms - 2 * ms, 0)
    :tearing => @strain_ms = min(@strain_ms + ms, tearing_ms)
    :climbing => @altitude = min(@altitude + climbing_speed(balance) * ms, summit)
    :sinking if @altitude == 0 => @strain_ms -= ms
    :sinking => @altitude = max(@altitude - sinking_speed(balance) * ms, 0)
    :stalled | :arrived => {}
  }
}

fn climbing_speed(balance: Balance) -> Int { 60 + min(balance.lift_percent(), 260) }

fn sinking_speed(balance: Balance) -> Int { 40 + 6 * (100 - balance.lift_percent()) }
