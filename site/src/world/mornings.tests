// Whole flights through the weather, played as the keys play them.
import ./blueprint { Part, schoolhouse }
import ./geometry { point }
import ./helpers {
  first_morning, gauges, play, shown, start_of, stretch_part, take_turn, takeoff, ways_up,
}
import ./scene as scenes { Scene }

test "the first morning stops the school at every edge" {
  expect List.filled_by(6, turns => gauges(first_morning(turns))) == [
    "80 m, 142%, 11° right",
    "159 m, 165%, 1° right",
    "160 m, 103%, 10° left",
    "240 m, 386%, 17° left",
    "320 m, 276%, 10° right",
    "400 m, 187%, 1° right",
  ]
  expect List.filled_by(6, turns => first_morning(turns).forecast_above()?.lift_percent())
    == [none, some(77), none, none, none, none]
}

fn strains(scene: Scene) -> List<F64> { scene.fleet.kites[..4].map(kite => kite.strain(scene.sky)) }

// The clock's knot is exactly in the middle, and the door's is a little to the right.
test "a kite strains just while the wind is on the side of its knot, and most in a gale" {
  expect strains(first_morning(0)) == [0.5, 0.0, 0.0, 0.0]
  expect strains(first_morning(2)) == [0.0, 0.0, 0.0, 0.0]
  var scene = start_of(2)
  play(edit scene, takeoff)
  expect strains(scene) == [0.0, 1.0, 0.0, 1.0]
}

test "a school that has torn loose is drawn off the street, at its flight's height" {
  scene = first_morning(5)
  expect scene.phase() == :arrived and scene.drawn.height_units.is_near(4000.0, 0.1)
  expect scene.posture().place(point(0.0, 0.0)).y < -59.9
}

test "a school that sinks out of a downpour stays just under it" {
  var scene = first_morning(2)
  play(edit scene, [:reel(:clock)])
  expect gauges(scene) == "159 m, 181%, 2° right"
  waiting = copy scene.flight
  for _ in 0..3000 {
    scene.advance(20)
    expect scene.flight == waiting
  }
}

test "the next morning begins only after a flight to the top" {
  var scene = start_of(2)
  expect gauges(scene) == "0 m, 0%, 0°" and scene.fleet.tube.links_standing() == 1774
  expect scene.flight.morning == 2
  play(edit scene, takeoff)
  expect gauges(scene) == "80 m, 189%, 18° left"
  play(edit scene, [:reel_all])
  expect gauges(scene) == "0 m, 0%, 0°" and scene.flight.morning == 2
}

test "on the third morning the school waits at 79 m" {
  var scene = start_of(3)
  play(edit scene, takeoff)
  expect gauges(scene) == "79 m, 126%, 1° left" and scene.phase() == :waiting
  expect scene.forecast_above()?.lift_percent() == 84
}

test "every morning can be flown to the top, and the weather repeats after three" {
  morning = each(4, 7)
  var scene = start_of(morning)
  play(edit scene, takeoff)
  expect scene.flight.morning == morning and gauges(scene) == "80 m, 142%, 11° right"
}

test "it takes exactly 115.8 m of kites to enter the first morning's downpour" {
  (links, lift, meters) = each((1157, 99, 159), (1158, 100, 160))
  var scene = first_morning(1)
  stretch_part(edit scene, :word, links - 968)
  expect scene.forecast_above()?.lift_percent() == lift

  // A piece that's only stretched doesn't lift.
  scene.advance(1000)
  expect scene.phase() == :waiting and scene.let_go() is not none and scene.poise.balance.is_level()
  scene.advance(60_000)
  expect scene.fleet.tube.links_standing() == 1774 - links and scene.flight.meters() == meters
}

test "the forecast changes with the weather in mid-stretch, and the piece doesn't" {
  var scene = Scene()
  for turn in takeoff { take_turn(edit scene, turn) }
  scene.advance(3000)
  expect gauges(scene) == "22 m, 126%, 1° left"
  stretch_part(edit scene, :tree, 88)
  held = scene.held_piece()
  expect scene.forecast().map(shown) == "148%, 11° left"
  scene.advance(4000)
  expect scene.flight.meters() == 80 and scene.held_piece() == held
  expect scene.forecast().map(shown) == "165%, 1° right"
}

type Meddling = List<(Part, u8)> where it.size <= 6

// A size under 20 links stands for reeling a kite in.
test "left alone anywhere, the school goes one way and stops" (
  morning: u8,
  turns: u8,
  meddling: Meddling,
) {
  way_up = ways_up[Int(morning) % 3]
  var scene = start_of(Int(morning) % 3 + 1)
  play(edit scene, takeoff)
  for turn in way_up[..Int(turns) % (way_up.size + 1)] { play(edit scene, [turn]) }
  for (part, size) in meddling {
    if size < 20 {
      if scene.fleet.tube.flown.get(Int(size) % 6)?.knot is some(knot) { scene.reel(knot) }
    } else if scene.pinch_part(part) {
      stretch_part(edit scene, part, size)
      _ = scene.let_go()
    }

    scene.advance(700)
  }

  (tube, is_light) = (copy scene.fleet.tube, scene.poise.balance.is_light())
  for _ in 0..420 {
    before = scene.flight.altitude
    scene.advance(250)
    expect if is_light { scene.flight.altitude >= before } else { scene.flight.altitude <= before }
  }

  rest = (scene.flight.altitude, scene.angle())
  scene.advance(1000)
  expect (scene.flight.altitude, scene.angle()) == rest and scene.fleet.tube == tube
}
