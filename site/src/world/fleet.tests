import ../rules/wobble { Wobble }
import ./camera { Camera }
import ./geometry { length_of, middle_of, point }

const middle = Perch { across: 0.0, up: 1.0 }

fn one_kite(hand: Point) -> Fleet {
  var fleet = Fleet(200)
  throw = Throw { hand, recoil: -hand, joints: List.filled(101, Point {}) }
  expect fleet.launch(Piece { from: 0, knot: 0, to: 100 }, throw, middle)
  fleet
}

fn wait(edit fleet: Fleet, ms: Int) {
  for _ in 0..ms / 20 { fleet.advance(20) }
}

test "after three seconds, the wildest fling lies just where the gentlest does" (x: i32, y: i32) {
  hand = point(F64(x), F64(y))
  var wild = one_kite(hand), gentle = one_kite(Point {})
  expect wild.kites[0].center(Sky {}).distance_to(hand) < 0.01
  wait(edit wild, 3000)
  wait(edit gentle, 3000)
  home = List.filled(101, Point {})
  for i, joint in wild.kites[0].joints(Sky {}, home) {
    expect joint.distance_to(gentle.kites[0].joints(Sky {}, home)[i]) < 0.01
  }
}

test "a kite that's reeled twice comes home once, and on time" {
  var fleet = one_kite(Point {})
  fleet.reel(0)
  wait(edit fleet, 680)
  fleet.reel(0)
  expect fleet.tube.links_standing() == 100
  wait(edit fleet, 20)
  expect fleet.kites.is_empty() and fleet.tube == Tube(200)
}

test "a kite is found where it flies, until it's reeled" {
  var fleet = one_kite(Point {})
  wait(edit fleet, 3000)
  perch = Sky {}.place(middle)
  expect fleet.kite_at(perch, 10.0, Sky {}) == 0
  expect fleet.kite_at(perch + point(150.0, 0.0), 10.0, Sky {}) is none
  fleet.reel(0)
  expect fleet.kite_at(perch, 10.0, Sky {}) is none
}

test "eight kites that are aimed at one spot spread out, and stay in view" {
  sky = Sky { camera: each(Camera {}, Camera { width: 390.0, height: 800.0 }) }
  links = each(20, 220)
  var taken = List<(Perch, Int)>()
  for _ in 0..8 {
    perch = sky.find_perch(point(-300.0, -500.0), links, taken)
    at = sky.place(perch)
    expect at.x.abs() < sky.camera.right() and at.y > sky.camera.top()
    expect taken.all(other => sky.place(other.0).distance_to(at) > 110.0)
    taken.push((perch, links))
  }
}

// A kite that has been out for long enough to be at rest.
fn resting_kite(shape: Shape, links: Size, perch: Perch) -> Kite {
  Kite {
    piece: Piece { from: 0, knot: 0, to: links },
    shape,
    outline: shapes.fold(shape, links),
    perch,
    throw: Throw { hand: Point {}, recoil: Point {}, joints: List.filled(links + 1, Point {}) },
    wobble: Wobble.still(),
  }
}

test "at the edge of any window's sky, a kite is drawn whole, from its tip to its tail" {
  (width, height) = each((1280.0, 800.0), (390.0, 800.0), (800.0, 360.0), (799.0, 800.0))
  camera = Camera { width, height }
  perch = Perch { across: each(-1.0, 0.0, 1.0), up: each(0.0, 1.0) }
  links: Size = each(5, 100, 220)
  for shape in Shape.all {
    kite = resting_kite(shape, links, perch)

    // The wind takes 33 seconds to turn and come back.
    for second in 0..34 {
      joints = kite.joints(Sky { camera, seconds: F64(second) }, kite.throw.joints)
      expect length_of(joints).is_near(4.0 * F64(links), 0.001)

      // The tube's glow reaches nearly 5 from its middle.
      expect joints.all(at => at.x.abs() + 5.0 < camera.right())
      expect joints.all(at => camera.top() + 5.0 < at.y < 0.0)
    }
  }
}

test "a full-size kite at the top of the window still bobs, and is found where it's drawn" {
  var fleet = Fleet(220)
  kite = resting_kite(:diamond, 220, Perch { across: 1.0, up: 1.0 })
  expect fleet.launch(kite.piece, kite.throw, kite.perch)
  wait(edit fleet, 3000)
  var heights = List<F64>()
  for second in 0..34 {
    sky = Sky { camera: Camera { width: 799.0, height: 800.0 }, seconds: F64(second) }
    sail = middle_of(fleet.kites[0].joints(sky, kite.throw.joints)[..kite.outline.size])
    expect fleet.kite_at(sail, 1.0, sky) == 0
    heights.push(sail.y)
  }

  expect heights.any(y => (y - heights[0]).abs() > 7.0)
}

test "a scrap can be picked out in front of a large kite" {
  var fleet = one_kite(Point {})
  beside = Perch { across: 0.05, up: 1.0 }
  expect fleet.launch(Piece { from: 100, knot: 100, to: 101 }, fleet.kites[0].throw, beside)
  wait(edit fleet, 3000)
  at = fleet.kites[1].center(Sky {}) - point(9.0, 0.0)
  expect fleet.kites[0].gap_to(at, Sky {}) == 0.0 and fleet.kite_at(at, 30.0, Sky {}) == 100
}

test "where two kites overlap, the nearer one is found" {
  var fleet = one_kite(Point {})
  beside = Perch { across: 0.05, up: 1.0 }
  expect fleet.launch(Piece { from: 100, knot: 150, to: 200 }, fleet.kites[0].throw, beside)
  wait(edit fleet, 3000)
  for kite in fleet.kites {
    expect fleet.kite_at(kite.center(Sky {}), 100.0, Sky {}) == kite.piece.knot
  }
}
