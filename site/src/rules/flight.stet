// When the schoolhouse leaves the street, and how it climbs and sinks. Altitudes are in thousandths
// of a drawing unit, so speeds in units a second can be multiplied by milliseconds.
import ./balance { Balance }
import ./weather { Layer, Morning, Weather, layer_meters, top_layer }
import ./wobble { StepMs }

pub const summit = 4_000_000
pub const tearing_ms = 1800

// This is the scale of heights. The tube's meters are lengths along it, with a scale of their own.
pub const units_per_meter = 10
const altitude_per_unit = 1000
const altitude_per_meter = units_per_meter * altitude_per_unit
const layer_depth = layer_meters * altitude_per_meter

pub type Phase = parked | tearing | climbing | stalled | waiting | sinking | arrived

// The building is stuck to its reflection until it has strained at it for `tearing_ms`.
pub type Flight {
  pub readonly altitude: Int = 0,
  pub readonly strain_ms: Int = 0,
  pub readonly morning: Morning = 1,
  has_reached_top: Bool = false,
}
  claim 0 <= @altitude <= summit and 0 <= @strain_ms <= tearing_ms
  claim @altitude == 0 or @strain_ms == tearing_ms
  claim if @has_reached_top { @altitude > 0 } else { @altitude < summit }

pub fn Flight.new() -> Flight { Flight {} }

pub fn Flight.is_loose(self) -> Bool { @strain_ms == tearing_ms }

pub fn Flight.meters(self) -> Int { @altitude / altitude_per_meter }

pub fn Flight.units(self) -> F64 { F64(@altitude) / F64(altitude_per_unit) }

pub fn Flight.layer(self) -> Layer {
  claim 80 * result <= @meters() and (@meters() < 80 * (result + 1) or result == 4)

  min(@altitude / layer_depth, top_layer)
}

pub fn Flight.weather(self) -> Weather { Weather.of(@morning, @layer()) }

pub fn Flight.weather_above(self) -> Weather { Weather.of(@morning, min(@layer() + 1, top_layer)) }

pub fn Flight.weather_below(self) -> Weather { Weather.of(@morning, max(@layer() - 1, 0)) }

// The altitude at which the next layer begins, or the summit.
fn Flight.next_edge(self) -> Int { (@layer() + 1) * layer_depth }

// It's right under air in which it would be too heavy. Here and below, `above` is the balance that
// it would have in the next layer.
pub fn Flight.is_barred(self, above: Balance) -> Bool {
  @altitude == @next_edge() - 1 and not above.is_light()
}

pub fn Flight.phase(self, balance: Balance, above: Balance) -> Phase {
  phase = phase_for(@is_loose(), balance.is_light(), balance.is_level(), @altitude == summit)
  if phase == :climbing and @is_barred(above) { :waiting } else { phase }
}

table phase_for(is_loose: Bool, is_light: Bool, is_level: Bool, is_at_summit: Bool) -> Phase {
  false | true  | true  | _    => :tearing
  false | _     | _     | _    => :parked
  true  | false | _     | _    => :sinking
  true  | true  | _     | true => :arrived
  true  | true  | false | _    => :stalled
  true  | true  | true  | _    => :climbing
}

// In one step, the building strains and then climbs just when it's light and level, unless it's
// right under air in which it would be too heavy. It loses height just when it's too heavy.
pub spec fn follows_the_balance(
  before: Flight,
  after: Flight,
  balance: Balance,
  above: Balance,
  ms: Int,
) -> Bool {
  is_heavy = balance.lift < balance.weight
  can_fly = not is_heavy and -300 <= balance.tilt <= 300
  must_wait = before.altitude % 800_000 == 799_999 and above.lift < above.weight
  can_climb = can_fly and before.is_loose() and before.altitude < summit and not must_wait
  is_held_down = before.altitude == 0 and (is_heavy or not can_fly and not before.is_loose())
  (after.strain_ms > before.strain_ms) == (can_fly and not before.is_loose())
    and (after.altitude > before.altitude) == can_climb
    and (after.altitude < before.altitude) == (is_heavy and before.altitude > 0)
    // It never climbs into air where it would be too heavy.
    and (if after.layer() > before.layer() { above.lift >= above.weight })
    // It never drops or leaps, which is to go faster than 64 meters a second.
    and (after.altitude - before.altitude).abs() <= 640 * ms
    // The street takes hold again just when it's there and too heavy, or crooked and not yet loose.
    and (after.strain_ms < before.strain_ms) == (is_held_down and before.strain_ms > 0)
}

// The next morning begins just when a school that has been to the top gets back to the street.
pub spec fn counts_the_mornings(before: Flight, after: Flight) -> Bool {
  is_home = before.has_reached_top and after.altitude == 0
  after.morning == before.morning + (if is_home { 1 } else { 0 })
    and after.has_reached_top == (after.meters() == 400 or before.has_reached_top and not is_home)
}

// A step that moves or strains at all keeps up the least speed, or else ends right at an edge.
pub spec fn makes_headway(before: Flight, after: Flight, above: Balance, ms: Int) -> Bool {
  rise = after.altitude - before.altitude
  (if rise > 0 {
    rise >= 60 * ms or after.altitude == before.next_edge() or after.is_barred(above)
  })
    and (if rise < 0 {
      -rise >= 40 * ms or after.altitude == 0 or after.layer() < before.layer()
    })
    and before.layer() * layer_depth - 1 <= after.altitude <= before.next_edge()
    and (if after.strain_ms > before.strain_ms {
      after.is_loose() or after.strain_ms == before.strain_ms + ms
    })
}

pub fn Flight.advance(edit self, ms: StepMs, balance: Balance, above: Balance) {
  claim follows_the_balance(old self, self, balance, above, ms)
  claim counts_the_mornings(old self, self)
  claim makes_headway(old self, self, above, ms)
  claim if @layer() == old @layer() { identical(@weather(), old @weather()) }
  claim if @layer() > old @layer() { identical(@weather(), old @weather_above()) }
  claim if @layer() < old @layer() { identical(@weather_above(), old @weather()) }

  // A step ends as soon as it's over an edge, since `balance` doesn't hold there.
  highest = if above.is_light() { @next_edge() } else { @next_edge() - 1 }
  lowest = max(@layer() * layer_depth - 1, 0)
  match @phase(balance, above) {
    :parked => @strain_ms = max(@strain_ms - 2 * ms, 0)
    :tearing => @strain_ms = min(@strain_ms + ms, tearing_ms)
    :climbing => @altitude = min(@altitude + climbing_speed(balance) * ms, highest)
    :sinking if @altitude == 0 => @strain_ms -= ms
    :sinking => @altitude = max(@altitude - sinking_speed(balance) * ms, lowest)
    :stalled | :waiting | :arrived => {}
  }

  if @altitude == summit { @has_reached_top = true }
  if @altitude == 0 and @has_reached_top {
    @has_reached_top = false
    @morning += 1
  }
}

fn climbing_speed(balance: Balance) -> Int { 60 + min(balance.lift_percent(), 260) }

fn sinking_speed(balance: Balance) -> Int { 40 + 6 * (100 - balance.lift_percent()) }
