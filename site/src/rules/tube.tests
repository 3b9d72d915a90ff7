// A tube as a picture, with # for a link that's standing and a dot for one that's flying.
fn picture(tube: Tube) -> Text {
  tube.standing.map(stands => if stands { "#" } else { "." }).join("")
}

test "a piece unravels evenly on both sides of its knot" {
  expect Tube(20).unravel(10, 5) == Piece { from: 8, knot: 10, to: 13 }
}

test "a piece that meets an end or a gap unravels the other way" {
  var tube = Tube(12)
  expect tube.unravel(0, 4) == Piece { from: 0, knot: 0, to: 4 }
  expect tube.fling(Piece { from: 3, knot: 4, to: 6 })
  expect tube.unravel(6, 4) == Piece { from: 6, knot: 6, to: 10 }
  expect tube.unravel(1, 9) == Piece { from: 0, knot: 1, to: 3 }
  expect tube.unravel(each(-1, 4, 12), 2) is none
}

test "no link can be flung twice" {
  var tube = Tube(8)
  expect tube.fling(Piece { from: 2, knot: 3, to: 5 })
  expect not tube.fling(Piece { from: 4, knot: 5, to: 7 })
  expect picture(tube) == "##...###"
}

test "reeling in a kite leaves the gap of the one beside it" {
  var tube = Tube(8)
  expect tube.fling(Piece { from: 1, knot: 2, to: 4 })
  expect tube.fling(Piece { from: 4, knot: 4, to: 6 })
  tube.reel_in(0)
  expect picture(tube) == "####..##"
}

test "any fleet, reeled in in any order, leaves the tube whole" (pulls: List<(u8, u8)>, order: u8) {
  var tube = Tube(256)
  for (knot, wanted) in pulls {
    if tube.unravel(knot, Int(wanted) % 40 + 1) is some(piece) { expect tube.fling(piece) }
  }

  while not tube.flown.is_empty() { tube.reel_in(Int(order) % tube.flown.size) }
  expect tube == Tube(256)
}
