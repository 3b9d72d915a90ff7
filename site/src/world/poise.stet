// How the kites hold the school. Weighing goes over the whole tube, so the answers are kept here,
// and the scene weighs again only when its kites or its weather change.
import ../rules/balance { Balance }
import ../rules/flight { Flight }
import ../rules/rocking { Rocking }
import ../rules/tube { Tube }
import ../rules/wobble { StepMs }
import ./blueprint { arms }

pub type Poise {
  // The balance in the weather that the school is in, and in that of the next layer up.
  pub readonly balance: Balance,
  pub readonly balance_above: Balance,

  pub readonly rocking: Rocking,
}
  // The school comes to rest at the tilt that its kites give it.
  claim @rocking.to == @balance.tilt

pub fn Poise.at_rest(tube: Tube, flight: Flight) -> Poise {
  balance = Balance.of(tube, arms, flight.weather())
  Poise {
    balance,
    balance_above: Balance.of(tube, arms, flight.weather_above()),
    rocking: Rocking.resting_at(balance.tilt),
  }
}

// Weighs the school anew, and sets it swinging toward the tilt that it now has.
pub fn Poise.reweigh(edit self, tube: Tube, flight: Flight) {
  @reweigh_above(tube, flight)
  @balance = Balance.of(tube, arms, flight.weather())
  @rocking.tip_to(@balance.tilt)
}

// The air above doesn't touch the school, so a change there starts no swing.
pub fn Poise.reweigh_above(edit self, tube: Tube, flight: Flight) {
  @balance_above = Balance.of(tube, arms, flight.weather_above())
}

pub fn Poise.advance(edit self, ms: StepMs) { @rocking.advance(ms) }
