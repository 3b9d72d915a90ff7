const ready = Balance { lift: 1000, weight: 1000, tilt: 300 }
const crooked = Balance { lift: 2000, weight: 1000, tilt: -301 }
const heavy = Balance { lift: 999, weight: 1000, tilt: 0 }

fn fly(edit flight: Flight, balance: Balance, ms: Int, above: Balance = ready) -> Phase {
  for _ in 0..ms / 20 { flight.advance(20, balance, above) }
  flight.phase(balance, above)
}

test "a heavy or crooked building stays in the street" {
  var flight = Flight()
  expect fly(edit flight, each(heavy, crooked), 5000) == :parked
  expect flight == Flight()
}

test "a light, level building tears loose and climbs to the summit" {
  var flight = Flight()
  expect fly(edit flight, ready, 1780) == :tearing
  expect fly(edit flight, ready, 1020) == :climbing and flight.meters() == 16
  expect fly(edit flight, ready, 24_000) == :arrived and flight.meters() == 400
}

test "losing the balance while tearing loose loses the progress" {
  var flight = Flight()
  expect fly(edit flight, ready, 1000) == :tearing
  expect fly(edit flight, crooked, 500) == :parked and flight == Flight()
}

test "in the air a crooked building hangs, and a heavy one sinks until it sticks again" {
  var flight = Flight()
  expect fly(edit flight, ready, 2800) == :climbing
  expect fly(edit flight, crooked, 3000) == :stalled and flight.meters() == 16
  expect fly(edit flight, heavy, 1000) == :sinking and flight.meters() == 11
  expect fly(edit flight, heavy, 5000) == :parked and flight == Flight()
}

test "a building waits under air in which it would be too heavy, and goes on once it wouldn't" {
  var flight = Flight()
  expect fly(edit flight, ready, 60_000, above: heavy) == :waiting
  expect flight.meters() == 79 and flight.layer() == 0
  expect fly(edit flight, crooked, 1000, above: heavy) == :stalled and flight.is_barred(heavy)
  expect fly(edit flight, ready, 20, above: crooked) == :climbing
  expect flight.altitude == 800_000 and flight.layer() == 1
}

test "a new morning takes both the top and then the street" {
  var flight = Flight()
  expect fly(edit flight, ready, 26_780) == :climbing and flight.meters() == 399
  expect fly(edit flight, heavy, 100_000) == :parked and flight.morning == 1
  expect fly(edit flight, ready, 26_800) == :arrived
  expect fly(edit flight, heavy, 86_000) == :sinking and flight.meters() == 4
  expect fly(edit flight, ready, each(1000, 30_000)) != :sinking and flight.morning == 1
  expect fly(edit flight, heavy, 100_000) == :parked and flight.morning == 2
}
