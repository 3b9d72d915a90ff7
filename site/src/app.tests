// Pinching and stretching by the mouse and by touch, and flights from beginning to end.
import test_tabs { css, wait }
import ./helpers {
  altitude, fling, fly, gauges, has_kites, is_lit, open_school, screen_x, screen_y, small_window,
  stage, stretch, take_turn, wait_for_stop,
}
import ./world/helpers as world { takeoff, ways_up }

with test_tabs

test "neither a click on the tube nor a drag through the air makes a kite" {
  tab = open_school()
  fling(tab, -200, -100, 10)
  fling(tab, -300, -350, 150)
  expect has_kites(tab, "0 kites")
}

test "a second finger can't steal or release the piece that the first is holding" {
  tab = open_school()
  tab.finger_down(stage(), screen_x(-200), screen_y(-100))
  tab.finger_move(stage(), screen_x(-300), screen_y(-300))
  tab.finger_down(stage(), screen_x(200), screen_y(-100), finger: 2)
  tab.finger_move(stage(), screen_x(300), screen_y(-300), finger: 2)
  tab.finger_up(finger: 2)
  wait(500ms)
  expect has_kites(tab, "0 kites") and is_lit(tab, -300, -300) and not is_lit(tab, 300, -300)
  tab.finger_up()
  expect has_kites(tab, "1 kite")
}

test "a touch that's interrupted makes no kite, and the next one works" {
  tab = open_school()
  tab.finger_down(stage(), screen_x(-200), screen_y(-100))
  tab.finger_move(stage(), screen_x(-300), screen_y(-300))
  tab.cancel_touch()
  expect has_kites(tab, "0 kites")
  fling(tab, 200, -100, 150)
  expect has_kites(tab, "1 kite")
}

test "leaving the tab in the middle of a stretch puts the piece back" {
  tab = open_school()
  stretch(tab, -200, -100, 150)
  tab.hide()
  tab.show()
  tab.pointer_up()
  expect has_kites(tab, "0 kites")
}

test "a balanced fleet flies the school to the sunrise, and reeling it in lands it whole" {
  set_time_limit(120s)
  tab = open_school()
  for turn in takeoff { take_turn(tab, turn) }
  expect tab.is_visible("Light and level. It's tearing loose!")
  expect tab.texts(css(".ready dt")) == ["Lift", "Tilt"]

  // With 126% of the lift that it needs, it climbs at 18.6 meters a second once it's loose.
  wait(5s)
  expect altitude(tab) == "59 m" and not tab.is_visible("School's out!")
  expect not is_lit(tab, -250, -330)
  wait(2s)
  fly(tab, ways_up[0])
  expect altitude(tab) == "400 m" and tab.is_visible("School's out!")
  expect is_lit(tab, -250, -330)
  expect tab.attribute(css(".height .filled"), "style") == "width: 100%;"

  tab.click("Reel all in")
  wait(11s)
  expect altitude(tab) == "0 m" and tab.is_visible("The Schoolhouse Takes Off")
  expect is_lit(tab, -30, -312) and not is_lit(tab, -250, -330)
  expect tab.is_visible("Five in the morning, on day 2 of summer.")
  tab.reload()
  expect tab.is_visible("Five in the morning, on the first day of summer.")
}

// Each row has its keys, with how often each is pressed, and what the gauges then read.
const first_flight: List<(List<(Text, Int)>, Text)> = [
  ([("left", 4), ("down", 5), ("up", 1)], "21%, 18° right, 0 m"),
  ([("left", 3), ("down", 5), ("up", 1)], "47%, 3° right, 0 m"),
  ([("left", 7), ("down", 5), ("up", 1)], "81%, 3° right, 0 m"),
  ([("right", 1), ("down", 5), ("up", 1)], "142%, 11° right, 80 m"),
  ([("right", 5), ("down", 2), ("up", 1)], "165%, 1° right, 159 m"),
  ([("right", 5), ("down", 5), ("up", 1)], "103%, 10° left, 160 m"),
  ([("left", 2), ("down", 5), ("up", 1)], "386%, 17° left, 240 m"),
  ([("shift+left", 1), ("backspace", 1)], "276%, 10° right, 320 m"),
  ([("shift+right", 2), ("backspace", 1)], "187%, 1° right, 400 m"),
  ([("r", 1)], "0%, 0°, 0 m"),
]

test "the first flight in README.md goes as shown" {
  set_time_limit(240s)
  tab = open_school(size: small_window)
  for (keys, shown) in first_flight {
    for (key, times) in keys {
      for _ in 0..times { tab.press(key) }
    }

    wait_for_stop(tab)
    expect (gauges(tab) + [altitude(tab)]).join(", ") == shown
  }

  expect tab.is_visible("Morning 2")
}
