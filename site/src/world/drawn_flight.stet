// The flight as it's drawn. It follows the real one a little late, so that nothing starts with a
// jerk.
import ../rules/flight as flights { Flight, tearing_ms }
import ../rules/wobble { StepMs }
import ./geometry { mix }

const lag_ms = 350.0

pub data DrawnFlight {
  // How far the street is below the stage, in drawing units. The Height gauge is in meters.
  height_units: F64 = 0.0,

  // This is between two whole numbers while an edge sweeps past the school.
  layer: F64 = 0.0,

  // How far the school has torn loose from the street, from 0 to 1.
  looseness: F64 = 0.0,
}

pub fn DrawnFlight.follow(edit self, flight: Flight, ms: StepMs) {
  catching_up = F64(ms) / lag_ms
  @height_units = mix(@height_units, flight.units(), catching_up)
  @layer = mix(@layer, F64(flight.layer()), catching_up)
  @looseness = mix(@looseness, F64(flight.strain_ms) / F64(tearing_ms), catching_up)
}
