import ./camera { Camera }
import ./geometry { point }

const middle = Perch { across: 0.0, up: 1.0 }

fn one_kite(hand: Point) -> Fleet {
  var fleet = Fleet(200)
  throw = Throw { hand, recoil: -hand, joints: List.filled(101, Point {}) }
  expect fleet.launch(Piece { from: 0, knot: 0, to: 100 }, throw, middle)
  fleet
}

fn wait(edit fleet: Fleet, ms: Int) {
  for _ in 0..ms / 20 { fleet.advance(20) }
}

test "after three seconds, the wildest fling lies just where the gentlest does" (x: i32, y: i32) {
  hand = point(F64(x), F64(y))
  var wild = one_kite(hand), gentle = one_kite(Point {})
  expect wild.kites[0].center(Sky {}).distance_to(hand) < 0.01
  wait(edit wild, 3000)
  wait(edit gentle, 3000)
  home = List.filled(101, Point {})
  for i, joint in wild.kites[0].joints(Sky {}, home) {
    expect joint.distance_to(gentle.kites[0].joints(Sky {}, home)[i]) < 0.01
  }
}

test "a kite that's reeled twice comes home once, and on time" {
  var fleet = one_kite(Point {})
  fleet.reel(0)
  wait(edit fleet, 680)
  fleet.reel(0)
  expect fleet.tube.links_standing() == 100
  wait(edit fleet, 20)
  expect fleet.kites.is_empty() and fleet.tube == Tube(200)
}

test "a kite is found where it flies, until it's reeled" {
  var fleet = one_kite(Point {})
  wait(edit fleet, 3000)
  perch = Sky {}.place(middle)
  expect fleet.kite_at(perch, 10.0, Sky {}) == 0
  expect fleet.kite_at(perch + point(150.0, 0.0), 10.0, Sky {}) is none
  fleet.reel(0)
  expect fleet.kite_at(perch, 10.0, Sky {}) is none
}

test "eight kites that are aimed at one spot spread out, and stay in view" {
  sky = Sky { camera: each(Camera {}, Camera { width: 390.0, height: 800.0 }) }
  var taken = List<Perch>()
  for _ in 0..8 {
    perch = sky.find_perch(point(-300.0, -500.0), taken)
    at = sky.place(perch)
    expect at.x.abs() < sky.camera.right() and at.y > sky.camera.top()
    expect taken.all(other => sky.place(other).distance_to(at) > 110.0)
    taken.push(perch)
  }
}
