// Weighs a straight tube of 601 links, whose middle is link 300, with these pieces flown from it.
fn weigh(pieces: [Piece], weather: Weather = weathers.calm) -> Balance {
  var tube = Tube(601)
  for piece in pieces { expect tube.fling(piece) }
  arms: List<Arm> = List.filled_by(601, link => link - 300)
  Balance.of(tube, arms, weather)
}

test "with no kites the building is level and too heavy" {
  expect weigh([]) == Balance { lift: 0, weight: 1101, tilt: 0 }
}

test "a kite on the left lifts the left, and lightens the building" {
  // It pulls with 120, at 200 from the middle.
  expect weigh([Piece { from: 70, knot: 100, to: 130 }])
    == Balance { lift: 120, weight: 1041, tilt: 400 }
}

test "the same piece tips the building either way, by where it was pinched" {
  expect weigh([Piece { from: 240, knot: 250, to: 360 }]).tilt == 200
  expect weigh([Piece { from: 240, knot: 350, to: 360 }]).tilt == -200
}

test "a small kite far out balances a large one close in" {
  expect weigh([Piece { from: 0, knot: 0, to: 30 }, Piece { from: 360, knot: 400, to: 450 }]).tilt
    == 0
}

test "the building never tips past 18 degrees" {
  expect weigh([Piece { from: 300, knot: 600, to: 601 }]).tilt == -1800
}

test "a wind strengthens just the kites that are knotted on its side, and rain only adds weight" {
  // In still air these pull with 120 at 200 to the left, 40 in the middle and 60 at 100 to the
  // right.
  pieces = [
    Piece { from: 70, knot: 100, to: 130 },
    Piece { from: 295, knot: 300, to: 315 },
    Piece { from: 390, knot: 400, to: 420 },
  ]
  (wind, lift, tilt): (Wind, Int, Tilt) = each(
    (:still, 220, 300),
    (:breeze(:left), 280, 500),
    (:gale(:left), 340, 700),
    (:breeze(:right), 250, 250),
    (:gale(:right), 280, 200),
  )
  expect weigh(pieces, weather: Weather { wind }) == Balance { lift, weight: 991, tilt }
  expect weigh(pieces, weather: Weather { wind, is_downpour: true })
    == Balance { lift, weight: 2191, tilt }
}

test "the knot decides a kite's side, wherever the rest of its piece came from" {
  gale = Weather { wind: :gale(:left) }
  expect weigh([Piece { from: 299, knot: 299, to: 399 }], weather: gale).lift == 400
  expect weigh([Piece { from: 202, knot: 301, to: 302 }], weather: gale).lift == 200
}

expect Balance { lift: 999, weight: 1000, tilt: 0 }.lift_percent() == 99
expect Balance { lift: 0, weight: 1, tilt: -301 }.tilt_degrees() == 4

test "a whole schoolhouse of tube can be weighed at the longest arm, in kites of any size" {
  (arm, links) = (each(-1000, 1000), each(2, 1774))
  var tube = Tube(1774)
  for from in 0..1774 by links {
    expect tube.fling(Piece { from, knot: from, to: from + links })
  }

  arms: List<Arm> = List.filled(1774, arm)
  tilt: Tilt = if arm < 0 { 1800 } else { -1800 }
  expect Balance.of(tube, arms, weathers.calm) == Balance { lift: 3548, weight: 500, tilt }
  storm = Weather { wind: :gale(if arm < 0 { :left } else { :right }), is_downpour: true }
  expect Balance.of(tube, arms, storm) == Balance { lift: 7096, weight: 1700, tilt }
}
