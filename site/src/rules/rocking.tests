fn tilt_after(edit rocking: Rocking, ms: Int) -> Tilt {
  for _ in 0..ms / 10 { rocking.advance(10) }
  rocking.tilt()
}

test "the building overshoots its new tilt, and then rests at it" {
  var rocking = Rocking.resting_at(0)
  rocking.tip_to(800)

  // Half a swing takes 850 ms, and leaves 0.368 of a wobble's strength.
  expect tilt_after(edit rocking, 850) == 800 + 294
  expect tilt_after(edit rocking, 2150) == 800
}

test "at the greatest tilt, the overshoot is a bounce" {
  side = each(-1, 1)
  var rocking = Rocking.resting_at(0)
  rocking.tip_to(1800 * side)
  expect tilt_after(edit rocking, 850) == (1800 - 662) * side
}

test "no change of balance makes the building jump" (changes: List<(Tilt, u8)>) {
  var rocking = Rocking.resting_at(0)
  for (tilt, steps) in changes {
    var before = rocking.tilt()
    rocking.tip_to(tilt)
    expect rocking.tilt() == before
    for _ in 0..steps {
      expect (tilt_after(edit rocking, 10) - before).abs() < 150
      before = rocking.tilt()
    }
  }
}
