// The advice, as it's worded for a scene and as the page shows it.
import test_tabs { BrowserTab, css, wait }
import ./helpers {
  advice_on, altitude, fly, gauges, has_kites, ledger, open_school, press_all, readings,
  small_window, stretch_by_keys, take_off, take_turn, wait_for_stop,
}
import ./world/helpers as world { Turn, down, first_morning, takeoff }

expect [meters(0), meters(7), meters(1774)] == ["0.0 m", "0.7 m", "177.4 m"]

test "the advice names the side that hangs low" {
  right_low = Balance { lift: 0, weight: 1, tilt: 800 }
  expect flight_advice(:parked, right_low, Flight())
    .ends_with("from the right, or reel in a kite tied on the left.")
  expect flight_advice(:stalled, Balance { ..right_low, tilt: -800 }, Flight())
    .contains("from the left")
}

test "the advice names the weather at each stop, and what to do" {
  (left, right) = (
    "Fling from the left, or reel in a kite tied on the right.",
    "Fling from the right, or reel in a kite tied on the left.",
  )
  expect List.filled_by(5, turns => advice(first_morning(turns), none, false)) == [
    "Too crooked to climb in the left breeze. {right}",
    "Too heavy for the downpour above. Fling more kites!",
    "Too crooked to climb in the downpour, without the left breeze. {left}",
    "Too crooked to climb in the right breeze. {left}",
    "Too crooked to climb in the calm, without the right breeze. {right}",
  ]
}

test "a school that only a wind holds up waits under the calm" {
  var scene = first_morning(4)
  for piece in copy scene.fleet.tube.flown {
    if schoolhouse.links[piece.knot].part != :door { scene.reel(piece.knot) }
  }

  // In the calm, these and the door make 660 links that pull with 1,320, against 1,614.
  scene.advance(700)
  world.play(edit scene, [:fling(:tower, 5), :fling(:left_wall, 1), :fling(:bell, 4)])
  expect scene.flight.meters() == 319 and scene.phase() == :waiting
  expect advice(scene, none, false)
    == "Too heavy for the calm above, without the right breeze. Fling more kites!"
  expect scene.forecast_above()?.lift_percent() == 81
}

test "doing as the advice says levels the school" with test_tabs {
  tab = open_school()
  helpers.fling(tab, 200, -100, 150)
  expect tab.is_visible(
    "Whee, it's crooked! Fling from the left, or reel in a kite tied on the right."
  )
  helpers.fling(tab, -200, -100, 150)
  expect tab.is_visible("Level, but still too heavy. Fling more kites!")
  expect gauges(tab) == ["23%", "0°"] and tab.texts(css(".ready dt")) == ["Tilt"]
}

test "the advice follows the school up, and back down to the street" with test_tabs {
  set_time_limit(240s)
  tab = open_school(size: small_window)
  for turn in takeoff { take_turn(tab, turn) }
  wait(3s)
  expect advice_on(tab) == "Up we go! Keep it level."
  wait_for_stop(tab)
  expect altitude(tab) == "80 m"
  tab.press("backspace")
  wait(2s)
  expect advice_on(tab) == "Too heavy to stay up. Down we float…"
  expect gauges(tab) == ["81%", "3° right"]
  wait_for_stop(tab)
  expect altitude(tab) == "0 m"
  expect advice_on(tab) == "Level, but still too heavy. Fling more kites!"
}

test "a school that's crooked as it waits is told to get level, and still shows the lift above"
    with test_tabs {
  set_time_limit(240s)
  tab = open_school(size: small_window)
  take_off(tab)
  expect altitude(tab) == "80 m"
  fly(tab, [:fling(:tree, 2)])
  expect altitude(tab) == "159 m"
  fly(tab, [:fling(:flag, 1)])
  expect altitude(tab) == "159 m" and gauges(tab) == ["181%", "8° right"]
  expect advice_on(tab)
    == "Too crooked to climb in the left breeze. "
      + "Fling from the right, or reel in a kite tied on the left."
  expect tab.texts(css(".above")) == ["Lift in the downpour above: 82%"]
}

// These links are near enough to each other that flings often want the same tube.
type Link = Int where 0 <= it <= 510
data Fling { link: Link, distance: u8 }
type Flings = List<Fling> where it.size <= 6

// Five small kites, and then these, have been flung and reeled home.
fn reeled_home(flings: [Fling]) -> Scene {
  var scene = Scene()
  for fling in List.filled_by(5, i => Fling { link: 40 * i, distance: 30 }) + flings {
    world.stretch(edit scene, fling.link, down(F64(fling.distance)))
    _ = scene.let_go()
  }

  scene.reel_all()
  scene.advance(700)
  scene
}

test "a stretch warns of just as many kites as it then takes off offer" (
  first: Flings,
  then: Flings,
) {
  var scene = reeled_home(first)
  for fling in then {
    world.stretch(edit scene, fling.link, down(F64(fling.distance)))
    (said, offered) = (advice(scene, none, false), scene.fleet.on_offer().size)
    _ = scene.let_go()
    match offered - scene.fleet.on_offer().size {
      0 => expect not said.contains("could fly again")
      1 => expect said.ends_with("! It takes tube from 1 kite that could fly again.")
      lost => expect said.ends_with("! It takes tube from {lost} kites that could fly again.")
    }
  }
}

type Sequel = wait | pinch | reel | reel_all | fly_again | point_at_kite

test "kites that stay home are counted for four seconds, or until a pinch or a reeling" (
  first: Flings,
  then: Flings,
  sequel: Sequel,
) {
  var scene = reeled_home(first)
  for fling in then {
    world.stretch(edit scene, fling.link, down(F64(fling.distance)))
    _ = scene.let_go()
  }

  (reeled, out) = (scene.fleet.last_reeled.size, scene.fleet.kites.size)
  scene.fly_again()
  flew = scene.fleet.kites.size - out
  news: Text? = match reeled - flew {
    left if left == 0 or flew == 0 => none
    1 => "1 kite stayed home, since its tube is in another."
    left => "{left} kites stayed home, since their tube is in others."
  }

  expect news_of(scene, none) == news
  knot = scene.fleet.kites[0].piece.knot
  match sequel {
    :pinch => {
      expect scene.pinch_part(:tree)
      scene.drop_grip()
    }
    :reel => scene.reel(knot)
    :reel_all => scene.reel_all()
    :fly_again => scene.fly_again()
    :wait | :point_at_kite => {}
  }

  target: Target? = if sequel == :point_at_kite { :kite(knot) } else { none }
  scene.advance(3999)
  expect news_of(scene, target) == if sequel is :pinch | :reel | :reel_all { none } else { news }
  scene.advance(1)
  expect news_of(scene, target) is none
}

fn news_of(scene: Scene, target: Target?) -> Text? {
  said = advice(scene, target, false)
  if said.contains("stayed home") { said } else { none }
}

fn landed_after_takeoff() -> BrowserTab {
  tab = open_school(size: small_window)
  take_off(tab)
  fly(tab, [:reel_all])
  tab
}

test "a stretch warns of the kite whose tube it would take, and putting it back costs none"
    with test_tabs {
  set_time_limit(240s)
  tab = landed_after_takeoff()
  stretch_by_keys(tab, :tree, 2)
  expect advice_on(tab)
    == "Let go to fling the tree! It takes tube from 1 kite that could fly again."
  tab.press("escape")
  tab.press("f")
  expect has_kites(tab, "4 kites") and advice_on(tab) == "Light and level. It's tearing loose!"
}

test "a stretch that takes no tube from the kite on offer has no warning" with test_tabs {
  set_time_limit(120s)
  tab = open_school()
  take_turn(tab, :fling(:left_fence, 5))
  take_turn(tab, :reel(:left_fence))
  wait(1s)
  stretch_by_keys(tab, :tree, 2)
  expect advice_on(tab) == "Let go to fling the tree!"
}

test "the advice says for a while that a kite stayed home" with test_tabs {
  set_time_limit(240s)
  tab = landed_after_takeoff()
  take_turn(tab, :fling(:tree, 2))
  tab.press("f")
  expect has_kites(tab, "4 kites") and readings(tab) == "98%, 9° right, 0 m, 74.8 m"
  expect advice_on(tab) == "1 kite stayed home, since its tube is in another."
  wait(3500ms)
  expect advice_on(tab) == "1 kite stayed home, since its tube is in another."
  wait(1500ms)
  expect advice_on(tab)
    == "Whee, it's crooked! Fling from the right, or reel in a kite tied on the left."
}

test "one fling can cost two kites, and the advice counts both" with test_tabs {
  set_time_limit(120s)
  tab = open_school(size: small_window)
  for turn in [Turn.fling(:left_window, 1), :fling(:bell, 1), :fling(:tree, 2), :reel_all] {
    take_turn(tab, turn)
  }

  wait(1s)
  stretch_by_keys(tab, :bell, 5)
  expect advice_on(tab)
    == "Let go to fling the bell! It takes tube from 2 kites that could fly again."
  press_all(tab, "up f")
  expect advice_on(tab) == "2 kites stayed home, since their tube is in others."
  expect readings(tab) == "31%, 10° left, 0 m, 30.8 m"
}

test "a fling that costs the only kite on offer gets the warning, and no news" with test_tabs {
  set_time_limit(120s)
  tab = open_school(size: small_window)
  take_turn(tab, :fling(:clock, 5))
  tab.press("r")
  wait(1s)
  stretch_by_keys(tab, :clock, 1)
  expect advice_on(tab)
    == "Let go to fling the clock! It takes tube from 1 kite that could fly again."
  press_all(tab, "up f")
  expect tab.is_disabled("Fly it again") and has_kites(tab, "1 kite") and ledger(tab)[1] == "4.4 m"
  expect advice_on(tab) == "Level, but still too heavy. Fling more kites!"
}
