test "the advice names the side that hangs low" {
  right_low = Balance { lift: 0, weight: 1, tilt: 800 }
  expect flight_advice(:parked, right_low, Flight())
    .ends_with("from the right, or reel in a kite tied on the left.")
  expect flight_advice(:stalled, Balance { ..right_low, tilt: -800 }, Flight())
    .contains("from the left")
}

expect [meters(0), meters(7), meters(1774)] == ["0.0 m", "0.7 m", "177.4 m"]
