test "a wobble overshoots, and is exactly still after three seconds" {
  var wobble = Wobble.plucked()
  expect wobble.swing(600.0) == 1.0 and wobble.ring(600.0) == 0.0
  for _ in 0..15 { wobble.advance(20) }
  expect wobble.swing(600.0).is_near(-0.729, 0.001)
  for _ in 15..149 { wobble.advance(20) }
  expect not wobble.is_still()
  wobble.advance(20)
  expect wobble.swing(600.0) == 0.0 and wobble.ring(600.0) == 0.0
}
