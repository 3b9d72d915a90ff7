// Pinching and stretching by the mouse and by touch, and one flight from beginning to end.
import test_tabs { css, wait }
import ./helpers {
  altitude, fling, fly, has_kites, is_lit, open_school, screen_x, screen_y, stage, stretch,
  take_turn,
}
import ./world/helpers as world { takeoff, ways_up }

with test_tabs

test "neither a click on the tube nor a drag through the air makes a kite" {
  tab = open_school()
  fling(tab, -200, -100, 10)
  fling(tab, -300, -350, 150)
  expect has_kites(tab, "0 kites")
}

test "a second finger can't steal or release the piece that the first is holding" {
  tab = open_school()
  tab.finger_down(stage(), screen_x(-200), screen_y(-100))
  tab.finger_move(stage(), screen_x(-300), screen_y(-300))
  tab.finger_down(stage(), screen_x(200), screen_y(-100), finger: 2)
  tab.finger_move(stage(), screen_x(300), screen_y(-300), finger: 2)
  tab.finger_up(finger: 2)
  wait(500ms)
  expect has_kites(tab, "0 kites") and is_lit(tab, -300, -300) and not is_lit(tab, 300, -300)
  tab.finger_up()
  expect has_kites(tab, "1 kite")
}

test "a touch that's interrupted makes no kite, and the next one works" {
  tab = open_school()
  tab.finger_down(stage(), screen_x(-200), screen_y(-100))
  tab.finger_move(stage(), screen_x(-300), screen_y(-300))
  tab.cancel_touch()
  expect has_kites(tab, "0 kites")
  fling(tab, 200, -100, 150)
  expect has_kites(tab, "1 kite")
}

test "leaving the tab in the middle of a stretch puts the piece back" {
  tab = open_school()
  stretch(tab, -200, -100, 150)
  tab.hide()
  tab.show()
  tab.pointer_up()
  expect has_kites(tab, "0 kites")
}

test "a balanced fleet flies the school to the sunrise, and reeling it in lands it whole" {
  set_time_limit(120s)
  tab = open_school()
  for turn in takeoff { take_turn(tab, turn) }
  expect tab.is_visible("Light and level. It's tearing loose!")
  expect tab.texts(css(".ready dt")) == ["Lift", "Tilt"]

  // With 126% of the lift that it needs, it climbs at 18.6 meters a second once it's loose.
  wait(5s)
  expect altitude(tab) == "59 m" and not tab.is_visible("School's out!")
  expect not is_lit(tab, -250, -330)
  wait(2s)
  fly(tab, ways_up[0])
  expect altitude(tab) == "400 m" and tab.is_visible("School's out!")
  expect is_lit(tab, -250, -330)
  expect tab.attribute(css(".height .filled"), "style") == "width: 100%;"

  tab.click("Reel all in")
  wait(11s)
  expect altitude(tab) == "0 m" and tab.is_visible("The Schoolhouse Takes Off")
  expect is_lit(tab, -30, -312) and not is_lit(tab, -250, -330)
  expect tab.is_visible("Five in the morning, on day 2 of summer.")
  tab.reload()
  expect tab.is_visible("Five in the morning, on the first day of summer.")
}
