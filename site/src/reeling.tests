// Choosing a kite and reeling it in, by a pointer or by the keys.
import test_tabs { BrowserTab, css, wait }
import ./helpers {
  advice_on, fling, fly, gauges, has_kites, hold, is_lit, ledger, open_school, point_at, press_all,
  readings, small_window, stage, stretch, stretch_by_keys, take_off, take_turn,
}
import ./world/helpers as world { takeoff, ways_up }

with test_tabs

test "the clock unravels into a kite, and clicking the kite puts it back" {
  set_time_limit(120s)
  tab = open_school()
  expect is_lit(tab, -30, -312) and has_kites(tab, "0 kites")
  stretch(tab, 0, -282, -200)
  wait(500ms)
  expect is_lit(tab, 0, -82) and not is_lit(tab, 0, -383) and has_kites(tab, "0 kites")
  tab.pointer_up()
  wait(4s)
  expect not is_lit(tab, -30, -312) and not is_lit(tab, 0, -82) and has_kites(tab, "1 kite")

  // The other button leaves it flying.
  point_at(tab, 0, -575)
  tab.right_click(stage())
  wait(1s)
  expect has_kites(tab, "1 kite")

  point_at(tab, 0, -575)
  tab.pointer_down()
  tab.pointer_up()
  wait(4s)
  expect is_lit(tab, -30, -312) and has_kites(tab, "0 kites")
}

// `click` and `tap` go to the middle of their target, wherever `point_at` has left the pointer. So
// this window is one whose middle is just over the spire, where the clock's kite flies.
test "a click or a tap on a kite reels in that one, and leaves the others" {
  set_time_limit(120s)
  is_touch = each(false, true)
  tab = open_school()
  fling(tab, -200, -100, 100)
  fling(tab, 0, -282, 50)
  fling(tab, 200, -100, 150)
  tab.resize(300, 1250)
  wait(4s)
  expect ledger(tab) == ["153.4 m", "24.0 m"]
  if is_touch { tab.tap(stage()) } else { tab.click(stage()) }
  wait(1s)
  expect ledger(tab) == ["157.4 m", "20.0 m"]
}

test "the offer to reel a kite in lasts only while the mouse is on it" {
  tab = open_school()
  fling(tab, 0, -282, -200)
  wait(3s)
  point_at(tab, 0, -575)
  expect tab.is_visible("Click to reel this kite back into the clock.")
  tab.hover("Reel all in")
  expect tab.is_visible("Level, but still too heavy. Fling more kites!")
}

test "Backspace, pressed twice in a hurry, reels in the two newest kites" {
  tab = open_school()
  fling(tab, 0, -282, 50)
  fling(tab, -200, -100, 100)
  fling(tab, 200, -100, 150)
  press_all(tab, "backspace backspace")
  wait(1s)
  expect ledger(tab) == ["173.4 m", "4.0 m"]
  press_all(tab, "r r backspace up")
  wait(1s)
  expect has_kites(tab, "0 kites")
}

test "the keys can reel in an older kite, as the advice says to, and keep the newer ones" {
  tab = open_school()
  fling(tab, -200, -100, 150)
  fling(tab, 0, -282, 50)
  expect advice_on(tab).contains("reel in a kite tied on the left")
  press_all(tab, "shift+right backspace")
  wait(1s)
  expect ledger(tab) == ["173.4 m", "4.0 m"]
}

test "the keys go round every kite from left to right, and reel in just the one that's named" {
  set_time_limit(120s)
  (key, presses) = (each("shift+right", "shift+left"), each(1..=4))
  tab = open_school()
  fling(tab, 200, -100, 150)
  fling(tab, -166, -120, 100)
  fling(tab, 0, -282, 50)
  for _ in 0..presses { tab.press(key) }

  // The left window comes last along the tube, and was flung second.
  kites = [("the left window", "16.0 m"), ("the clock", "20.0 m"), ("the right wall", "12.0 m")]
  (part, others) = kites[(if key == "shift+right" { presses - 1 } else { -presses }).floor_mod(3)]
  expect advice_on(tab) == "Press Backspace to reel this kite back into {part}."
  tab.press("backspace")
  wait(1s)
  expect ledger(tab)[1] == others
}

test "a chosen kite is forgotten once the keys do something else" {
  set_time_limit(120s)
  tab = open_school()
  press_all(tab, "shift+left right down up shift+left")
  expect advice_on(tab).contains("Press Backspace")
  press_all(tab, each("escape", "backspace", "r", "right down up"))
  expect not advice_on(tab).contains("Press Backspace")
}

test "Backspace leaves a stretch alone, and its forecast follows the kite home" {
  set_time_limit(120s)
  tab = open_school(size: small_window)
  take_turn(tab, :fling(:left_fence, 5))
  stretch_by_keys(tab, :tree, 2)
  expect gauges(tab) == ["31%", "12° right"]
  tab.press("backspace")
  wait(1s)
  expect advice_on(tab) == "Let go to fling the tree!" and gauges(tab) == ["8%", "10° left"]
  tab.press("up")
  expect readings(tab) == "8%, 10° left, 0 m, 8.8 m"
}

test "a held Backspace reels in one kite, and two quick presses reel in two" {
  set_time_limit(240s)
  tab = open_school(size: small_window)
  take_off(tab)
  hold(tab, "backspace", 3, 0ms)
  wait(8s)
  expect readings(tab) == "81%, 3° right, 0 m, 66.0 m"
  fly(tab, [:fly_again])
  expect readings(tab) == "142%, 11° right, 80 m, 88.0 m"
  tab.press("backspace")
  tab.press("backspace")
  wait(1s)
  expect has_kites(tab, "2 kites")
}

test "a double click where two kites overlap reels in one, which F brings back" {
  set_time_limit(240s)
  tab = open_school(size: (1280, 800), is_still: true)
  for turn in takeoff + ways_up[0][..3] { take_turn(tab, turn) }
  wait(4s)

  // Of these seven kites, the left window's overlaps the left fence's here.
  tab.point_at(stage(), 190.0, 110.0)
  tab.double_click(stage())
  wait(1s)
  expect has_kites(tab, "6 kites")
  tab.press("f")
  expect has_kites(tab, "7 kites") and ledger(tab)[1] == "140.8 m"
}

// In a small window, thirty kites crowd so that several are in reach of one press.
fn heap_up_kites(tab: BrowserTab) {
  while not has_kites(tab, "30 kites") {
    for key in ["down", "up"] { tab.press(key) }
  }

  wait(3s)
}

test "however long Backspace is held, F undoes it" {
  set_time_limit(240s)
  tab = open_school(size: small_window, is_still: true)
  heap_up_kites(tab)
  before = ledger(tab)
  for (repeats, gap) in [(0, 0ms), (1, 500ms), (30, 30ms), (3, 1s)] {
    hold(tab, "backspace", repeats, gap)
    wait(1s)
    expect has_kites(tab, "29 kites")
    tab.press("f")
    expect ledger(tab) == before
  }
}

// Each press comes so long after the one before, and so many pixels right of and below one spot.
data Burst { presses: List<(Duration, F64, F64)>, reeled: Int }

const bursts = [
  Burst { presses: [(0ms, 0.0, 0.0), (0ms, 0.0, 0.0), (0ms, 0.0, 0.0)], reeled: 1 },
  Burst { presses: [(0ms, 0.0, 0.0), (490ms, 12.0, 16.0)], reeled: 1 },
  Burst { presses: [(0ms, 0.0, 0.0), (510ms, 0.0, 0.0)], reeled: 2 },
  Burst { presses: [(0ms, 0.0, 0.0), (0ms, 15.0, 15.0)], reeled: 2 },

  // A press that reeled in nothing holds up no other.
  Burst { presses: [(0ms, 0.0, 0.0), (300ms, 0.0, 0.0), (300ms, 0.0, 0.0)], reeled: 2 },
  Burst { presses: [(0ms, 0.0, 0.0), (0ms, 15.0, 0.0), (0ms, 30.0, 0.0)], reeled: 2 },

  // A reeling somewhere else doesn't free the first spot.
  Burst { presses: [(0ms, 0.0, 0.0), (100ms, -70.0, 0.0), (100ms, 0.0, 0.0)], reeled: 2 },
]

fn press_kite(tab: BrowserTab, x: F64, y: F64, is_touch: Bool) {
  tab.point_at(stage(), x, y)
  expect advice_on(tab).contains("Click to reel this kite")
  if is_touch {
    tab.finger_down(stage(), x, y)
    tab.finger_up()
  } else {
    tab.pointer_down()
    tab.pointer_up()
  }
}

test "a press on a kite reels it in, unless another did within half a second and 20 px" {
  set_time_limit(240s)
  is_touch = each(false, true)
  tab = open_school(size: small_window, is_still: true)
  for burst in bursts {
    heap_up_kites(tab)
    for (delay, right, down) in burst.presses {
      wait(delay)
      press_kite(tab, 200.0 + right, 30.0 + down, is_touch)
    }

    wait(1s)
    expect has_kites(tab, "{30 - burst.reeled} kites")
  }
}
