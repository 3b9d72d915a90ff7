import ./world/helpers as world { down }

test "the advice names the side that hangs low" {
  right_low = Balance { lift: 0, weight: 1, tilt: 800 }
  expect flight_advice(:parked, right_low, Flight())
    .ends_with("from the right, or reel in a kite tied on the left.")
  expect flight_advice(:stalled, Balance { ..right_low, tilt: -800 }, Flight())
    .contains("from the left")
}

expect [meters(0), meters(7), meters(1774)] == ["0.0 m", "0.7 m", "177.4 m"]

// These links are near enough to each other that flings often want the same tube.
type Link = Int where 0 <= it <= 510
data Fling { link: Link, distance: u8 }
type Flings = List<Fling> where it.size <= 6

// Five small kites, and then these, have been flung and reeled home.
fn reeled_home(flings: [Fling]) -> Scene {
  var scene = Scene()
  for fling in List.filled_by(5, i => Fling { link: 40 * i, distance: 30 }) + flings {
    world.stretch(edit scene, fling.link, down(F64(fling.distance)))
    _ = scene.let_go()
  }

  scene.reel_all()
  scene.advance(700)
  scene
}

test "a stretch warns of just as many kites as it then takes off offer" (
  first: Flings,
  then: Flings,
) {
  var scene = reeled_home(first)
  for fling in then {
    world.stretch(edit scene, fling.link, down(F64(fling.distance)))
    (said, offered) = (advice(scene, none, false), scene.fleet.on_offer().size)
    _ = scene.let_go()
    match offered - scene.fleet.on_offer().size {
      0 => expect not said.contains("could fly again")
      1 => expect said.ends_with("! It takes tube from 1 kite that could fly again.")
      lost => expect said.ends_with("! It takes tube from {lost} kites that could fly again.")
    }
  }
}

type Sequel = wait | pinch | reel | reel_all | fly_again | point_at_kite

test "kites that stay home are counted for four seconds, or until a pinch or a reeling" (
  first: Flings,
  then: Flings,
  sequel: Sequel,
) {
  var scene = reeled_home(first)
  for fling in then {
    world.stretch(edit scene, fling.link, down(F64(fling.distance)))
    _ = scene.let_go()
  }

  (reeled, out) = (scene.fleet.last_reeled.size, scene.fleet.kites.size)
  scene.fly_again()
  flew = scene.fleet.kites.size - out
  news: Text? = match reeled - flew {
    left if left == 0 or flew == 0 => none
    1 => "1 kite stayed home, since its tube is in another."
    left => "{left} kites stayed home, since their tube is in others."
  }

  expect news_of(scene, none) == news
  knot = scene.fleet.kites[0].piece.knot
  match sequel {
    :pinch => {
      expect scene.pinch_part(:tree)
      scene.drop_grip()
    }
    :reel => scene.reel(knot)
    :reel_all => scene.reel_all()
    :fly_again => scene.fly_again()
    :wait | :point_at_kite => {}
  }

  target: Target? = if sequel == :point_at_kite { :kite(knot) } else { none }
  scene.advance(3999)
  expect news_of(scene, target) == if sequel is :pinch | :reel | :reel_all { none } else { news }
  scene.advance(1)
  expect news_of(scene, target) is none
}

fn news_of(scene: Scene, target: Target?) -> Text? {
  said = advice(scene, target, false)
  if said.contains("stayed home") { said } else { none }
}
