import test_tabs { BrowserTab, css, wait }
import ./helpers {
  advice_on, altitude, fling, fly, gauges, ledger, open_school, small_window, stretch,
  stretch_by_keys, take_off, take_turn,
}
import ./world/camera { Camera }
import ./world/helpers as world { takeoff, ways_up }

with test_tabs

test "the gauges forecast a fling, and the tube adds up before and after it" {
  tab = open_school()
  expect gauges(tab) == ["0%", "0°"] and tab.is_disabled("Reel all in")

  // These 120 links pull with 240, against 1,654 links and a class that weighs 500.
  stretch(tab, -200, -100, 150)
  expect tab.is_visible("Let go to fling the left wall!")
  expect gauges(tab) == ["11%", "8° right"] and ledger(tab) == ["177.4 m", "0.0 m"]
  tab.pointer_up()
  expect gauges(tab) == ["11%", "8° right"] and ledger(tab) == ["165.4 m", "12.0 m"]
  expect tab.attribute(css(".lift .filled"), "style") == "width: 11%;"
  expect tab.attribute(css(".marble"), "style") == "left: 72%;"
  expect tab.count(css(".ready")) == 0

  tab.click("Reel all in")
  wait(1s)
  expect gauges(tab) == ["0%", "0°"] and ledger(tab) == ["177.4 m", "0.0 m"]
}

test "the gauges count the weather, and the lift above shows for as long as the school waits" {
  set_time_limit(240s)
  tab = open_school()
  for turn in takeoff { take_turn(tab, turn) }
  wait(3s)
  expect gauges(tab) == ["126%", "1° left"]
  stretch_by_keys(tab, :tree, 2)
  expect gauges(tab) == ["148%", "11° left"]
  wait(4s)
  expect gauges(tab) == ["165%", "1° right"] and altitude(tab) == "80 m"
  tab.press("escape")
  expect gauges(tab) == ["142%", "11° right"] and advice_on(tab).contains("left breeze")
  expect tab.count(css(".above")) == 0

  fly(tab, [:fling(:tree, 2)])
  expect gauges(tab) == ["165%", "1° right"] and altitude(tab) == "159 m"
  expect tab.texts(css(".above")) == ["Lift in the downpour above: 77%"]
  stretch_by_keys(tab, :word, 5)
  expect tab.texts(css(".above.ready")) == ["Lift in the downpour above: 103%"]
  tab.press("up")
  wait(1s)
  expect gauges(tab) == ["103%", "10° left"] and altitude(tab) == "160 m"
  expect tab.count(css(".above")) == 0
}

test "the dashboard fits a phone" {
  tab = open_school()
  tab.resize(360, 700)
  expect not tab.overflows_horizontally(css(".dashboard"))
  expect not tab.overflows_horizontally(css(".panel"))
}

test "Mute is in reach on a small phone that's on its side" {
  tab = open_school()
  tab.resize(568, 320)
  button = tab.bounding_box("Mute")
  expect button.x + button.width <= 568.0
}

fn expect_fit(tab: BrowserTab, widths: [Int], heights: [Int]) {
  for width in widths {
    for height in heights {
      tab.resize(width, height)
      camera = Camera { width: F64(width), height: F64(height) }
      for box in tab.bounding_boxes(css(".notices p, .panel, .morning, .panel dd, .panel button")) {
        expect box.x >= 0.0 and box.x + box.width <= camera.width
        expect box.y >= 0.0 and box.y + box.height <= camera.height
      }

      expect not tab.overflows_horizontally(css(".panel"))
      expect tab.bounding_box(css(".panel")).y > camera.origin().y
    }
  }
}

test "in any window, all of the dashboard is in view, and its panel is below the school" {
  set_time_limit(120s)
  tab = open_school()

  // This brings up the longest advice on the street, and the widest tilt.
  fling(tab, -356, -100, 300)
  expect_fit(tab, [320, 400, 568, 667, 900, 901], [320, 400, 520, 521, 700])
}

test "the dashboard fits on both sides of each width at which the buttons change" {
  set_time_limit(120s)
  tab = open_school()
  fling(tab, -356, -100, 300)
  expect_fit(
    tab,
    [370, 371, 470, 471, 600, 601, 700, 701, 720, 721, 780, 781, 960, 961],
    [320, 521, 681],
  )
}

fn outlook(tab: BrowserTab) -> Text { tab.texts(css(".morning, .layer dd")).join(", ") }

test "the keys fly all three mornings, and the dashboard shows each one's weather" {
  set_time_limit(10m)
  tab = open_school()
  expect tab.texts(css(".layer dt")) == ["80–160 m", "160–240 m", "240–320 m"]
  mornings = [
    ("Morning 1, left breeze, downpour, right breeze", "left breeze, 142%, 11° right, 80 m"),
    (
      "Morning 2, right gale, downpour with left breeze, left gale",
      "right gale, 189%, 18° left, 80 m",
    ),
    (
      "Morning 3, downpour with right breeze, left gale, downpour with right gale",
      "Lift in the downpour above: 84%, 126%, 1° left, 79 m",
    ),
  ]
  days = ["the first day", "day 2", "day 3"]
  for i, (layers, first_stop) in mornings {
    tab.resize(small_window.0, small_window.1)
    expect outlook(tab) == layers and ledger(tab) == ["177.4 m", "0.0 m"]
    expect tab.texts(css(".banner p")) == ["Five in the morning, on {days[i]} of summer."]
    take_off(tab)
    expect tab.texts(css(".above, [aria-current=true] dd, .reading, .altitude")).join(", ")
      == first_stop

    // The third morning has the most words to fit.
    if i == 2 {
      expect_fit(tab, [901, 900, 661, 660, 568, 567, 320], [681, 680, 521, 481, 480, 320])
    }

    fly(tab, ways_up[i])
    expect tab.is_visible("School's out!") and outlook(tab) == layers
    fly(tab, [:reel_all])
  }

  expect outlook(tab) == "Morning 4, left breeze, downpour, right breeze"
  expect tab.texts(css(".banner p")) == ["Five in the morning, on day 4 of summer."]
  tab.reload()
  expect outlook(tab) == mornings[0].0
}

test "kites fly with the sound on, off, and on again" {
  tab = open_school()
  fling(tab, 0, -282, 50)
  tab.click("Mute")
  fling(tab, -200, -100, 50)
  tab.click("Unmute")
  fling(tab, 200, -100, 50)
  expect ledger(tab) == ["165.4 m", "12.0 m"]
}
