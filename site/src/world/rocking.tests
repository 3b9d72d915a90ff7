// How the school is drawn as it tips and rocks, and how the class follows it.
import ./blueprint { Part }
import ./helpers { down, first_morning, fling, gauges, take_turn, takeoff }
import ./scene as scenes { Scene }

// The steepest that the school is drawn while some time passes, in degrees.
fn steepest_during(edit scene: Scene, ms: Int) -> F64 {
  var steepest = 0.0
  for _ in 0..ms / 10 {
    scene.advance(10)
    steepest = max(steepest, scene.posture().angle.to_degrees().abs())
  }

  steepest
}

test "a full fling from the flagpole never draws the school past 18 degrees" {
  var scene = Scene()
  fling(edit scene, 60, down(300.0))
  expect 17.9 < steepest_during(edit scene, 3000) < 18.001
}

test "nor does flinging and reeling from each end in time with the rocking" {
  var scene = Scene()
  for turn in 0..12 {
    scene.reel_all()
    fling(edit scene, if turn % 2 == 0 { 60 } else { 1730 }, down(300.0))
    expect steepest_during(edit scene, 700) < 18.001
    expect steepest_during(edit scene, 700) < 18.001
  }
}

test "no child slides left while the floor is still drawn low on the right" {
  var scene = Scene()
  fling(edit scene, 60, down(100.0))
  scene.advance(6000)
  piled = copy scene.classroom
  fling(edit scene, 1730, down(150.0))
  expect scene.poise.balance.tilt < -300

  // It swings through level just after 280 ms.
  for _ in 0..14 {
    scene.advance(20)
    expect scene.posture().angle > 0.0
    for i, child in scene.classroom.children { expect child.place == piled.children[i].place }
  }

  scene.advance(6000)
  expect scene.classroom.children.all(child => child.place < 0)
}

test "a breeze tips the school that's drawn, and the children slide" {
  scene = first_morning(0)
  expect 10.0 < scene.angle().to_degrees() <= 11.0
  expect scene.classroom.children.all(child => child.place > 0)
}

// For a quarter of a second, the school is drawn at just the tilt that its kites give it.
fn expect_no_rocking(edit scene: Scene) {
  for _ in 0..25 {
    expect scene.posture().angle.to_degrees().is_near(F64(scene.poise.balance.tilt) / 100.0, 0.001)
    scene.advance(10)
  }
}

test "the rocking dies down while the school is still sinking" {
  var scene = first_morning(0)
  take_turn(edit scene, :reel(:door))
  scene.advance(4500)
  expect scene.phase() == :sinking and gauges(scene) == "21 m, 81%, 3° right"
  expect_no_rocking(edit scene)
}

test "the rocking dies down while the school is still climbing" {
  var scene = Scene()
  for turn in takeoff { take_turn(edit scene, turn) }
  scene.advance(3000)
  expect_no_rocking(edit scene)
  expect scene.phase() == :climbing
}

test "a new morning doesn't draw out the rocking, since the street is calm on every one" {
  var scene = first_morning(5)
  for part in [Part.clock, :door, :word] { take_turn(edit scene, :reel(part)) }
  while scene.flight.meters() >= 80 { scene.advance(10) }
  scene.advance(3000)
  expect scene.flight.morning == 2
  expect_no_rocking(edit scene)
}
