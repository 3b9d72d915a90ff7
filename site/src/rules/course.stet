// Why a school that keeps its kites always stops, and never shuttles across an edge. None of this
// runs.
import ./balance { Balance }
import ./flight as flights { Flight, follows_the_balance, makes_headway, summit, tearing_ms }

// A flight, with the balance that its kites give it in its own layer and in the next one up.
pub data Course { flight: Flight, here: Balance, above: Balance }

pub spec fn Course.has_stopped(self) -> Bool {
  if not @here.is_light() { return @flight.altitude == 0 }
  not @here.is_level() or @flight.altitude == summit or @flight.is_barred(@above)
}

// This goes by the slowest speeds, and allows a whole step for each edge and for tearing loose.
pub spec fn Course.most_ms_to_stop(self) -> Int {
  claim result <= 100_200
  claim if @has_stopped() { result == 0 } else { result >= 20 }

  if @has_stopped() { return 0 }
  if not @here.is_light() { return @flight.altitude / 40 + 20 * (@flight.layer() + 1) }
  tearing = if @flight.is_loose() { 0 } else { tearing_ms - @flight.strain_ms + 20 }
  tearing + (summit - @flight.altitude) / 60 + 20 * (5 - @flight.layer())
}

// What `ms` does to a school that's left alone.
pub spec fn runs_its_course(before: Course, after: Course, ms: Int) -> Bool {
  rise = after.flight.altitude - before.flight.altitude

  // A light school stays light, so it never sinks. A heavy one stops as soon as it's light, so it
  // never climbs.
  goes_one_way = if before.here.is_light() {
    rise >= 0 and after.here.is_light()
  } else {
    rise <= 0 and (after.has_stopped() or not after.here.is_light())
  }

  goes_one_way
    and after.most_ms_to_stop() <= max(before.most_ms_to_stop() - ms, 0)
    and if before.has_stopped() { rise == 0 and after.here == before.here }
}

pub proof fn a_step_runs_its_course(before: Course, after: Course, ms: Int) {
  require 1 <= ms <= 20
  require follows_the_balance(before.flight, after.flight, before.here, before.above, ms)
  require makes_headway(before.flight, after.flight, before.above, ms)

  // A layer gives the same balance from whichever side of an edge it's weighed.
  require if after.flight.layer() == before.flight.layer() { after.here == before.here }
  require if after.flight.layer() == before.flight.layer() and after.flight.altitude > 0 {
    after.above == before.above
  }

  require if after.flight.layer() > before.flight.layer() { after.here == before.above }
  require if after.flight.layer() < before.flight.layer() { after.above == before.here }
  claim runs_its_course(before, after, ms)
}
