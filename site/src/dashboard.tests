// What the gauges and the outlook read, and the Mute button. test/fit.mjs checks that it all fits.
import test_tabs { BrowserTab, css, wait }
import ./helpers {
  advice_on, altitude, fling, fly, gauges, ledger, open_school, small_window, stretch,
  stretch_by_keys, take_off, take_turn,
}
import ./world/helpers as world { takeoff, ways_up }

with test_tabs

test "the gauges forecast a fling, and the tube adds up before and after it" {
  tab = open_school()
  expect gauges(tab) == ["0%", "0°"] and tab.is_disabled("Reel all in")

  // These 120 links pull with 240, against 1,654 links and a class that weighs 500.
  stretch(tab, -200, -100, 150)
  expect tab.is_visible("Let go to fling the left wall!")
  expect gauges(tab) == ["11%", "8° right"] and ledger(tab) == ["177.4 m", "0.0 m"]
  tab.pointer_up()
  expect gauges(tab) == ["11%", "8° right"] and ledger(tab) == ["165.4 m", "12.0 m"]
  expect tab.attribute(css(".lift .filled"), "style") == "width: 11%;"
  expect tab.attribute(css(".marble"), "style") == "left: 72%;"
  expect tab.count(css(".ready")) == 0

  tab.click("Reel all in")
  wait(1s)
  expect gauges(tab) == ["0%", "0°"] and ledger(tab) == ["177.4 m", "0.0 m"]
}

test "the gauges count the weather, and the lift above shows for as long as the school waits" {
  set_time_limit(240s)
  tab = open_school()
  for turn in takeoff { take_turn(tab, turn) }
  wait(3s)
  expect gauges(tab) == ["126%", "1° left"]
  stretch_by_keys(tab, :tree, 2)
  expect gauges(tab) == ["148%", "11° left"]
  wait(4s)
  expect gauges(tab) == ["165%", "1° right"] and altitude(tab) == "80 m"
  tab.press("escape")
  expect gauges(tab) == ["142%", "11° right"] and advice_on(tab).contains("left breeze")
  expect tab.count(css(".above")) == 0

  fly(tab, [:fling(:tree, 2)])
  expect gauges(tab) == ["165%", "1° right"] and altitude(tab) == "159 m"
  expect tab.texts(css(".above")) == ["Lift in the downpour above: 77%"]
  stretch_by_keys(tab, :word, 5)
  expect tab.texts(css(".above.ready")) == ["Lift in the downpour above: 103%"]
  tab.press("up")
  wait(1s)
  expect gauges(tab) == ["103%", "10° left"] and altitude(tab) == "160 m"
  expect tab.count(css(".above")) == 0
}

fn outlook(tab: BrowserTab) -> Text { tab.texts(css(".morning, .layer dd")).join(", ") }

test "the keys fly all three mornings, and the dashboard shows each one's weather" {
  set_time_limit(10m)
  tab = open_school(size: small_window)
  expect tab.texts(css(".layer dt")) == ["80–160 m", "160–240 m", "240–320 m"]
  mornings = [
    ("Morning 1, left breeze, downpour, right breeze", "left breeze, 142%, 11° right, 80 m"),
    (
      "Morning 2, right gale, downpour with left breeze, left gale",
      "right gale, 189%, 18° left, 80 m",
    ),
    (
      "Morning 3, downpour with right breeze, left gale, downpour with right gale",
      "Lift in the downpour above: 84%, 126%, 1° left, 79 m",
    ),
  ]
  days = ["the first day", "day 2", "day 3"]
  for i, (layers, first_stop) in mornings {
    expect outlook(tab) == layers and ledger(tab) == ["177.4 m", "0.0 m"]
    expect tab.texts(css(".banner p")) == ["Five in the morning, on {days[i]} of summer."]
    take_off(tab)
    expect tab.texts(css(".above, [aria-current=true] dd, .reading, .altitude")).join(", ")
      == first_stop

    fly(tab, ways_up[i])
    expect tab.is_visible("School's out!") and outlook(tab) == layers
    fly(tab, [:reel_all])
  }

  expect outlook(tab) == "Morning 4, left breeze, downpour, right breeze"
  expect tab.texts(css(".banner p")) == ["Five in the morning, on day 4 of summer."]
  tab.reload()
  expect outlook(tab) == mornings[0].0
}

test "kites fly with the sound on, off, and on again" {
  tab = open_school()
  fling(tab, 0, -282, 50)
  tab.click("Mute")
  fling(tab, -200, -100, 50)
  tab.click("Unmute")
  fling(tab, 200, -100, 50)
  expect ledger(tab) == ["165.4 m", "12.0 m"]
}
