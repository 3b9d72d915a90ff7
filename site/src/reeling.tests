// One press reels in one kite, however long it's held or however often it bounces.
import test_tabs { BrowserTab, css, wait }
import ./helpers {
  advice_on, fly, has_kites, ledger, open_school, readings, small_window, stage, take_off,
  take_turn,
}
import ./world/helpers as world { takeoff, ways_up }

with test_tabs

fn hold(tab: BrowserTab, key: Str, repeats: Int, gap: Duration) {
  tab.key_down(key)
  for _ in 0..repeats {
    wait(gap)
    tab.key_repeat(key)
  }

  tab.key_up(key)
}

test "a held Backspace reels in one kite, and two quick presses reel in two" {
  set_time_limit(240s)
  tab = open_school(size: small_window)
  take_off(tab)
  hold(tab, "backspace", 3, 0ms)
  wait(8s)
  expect readings(tab) == "81%, 3° right, 0 m, 66.0 m"
  fly(tab, [:fly_again])
  expect readings(tab) == "142%, 11° right, 80 m, 88.0 m"
  tab.press("backspace")
  tab.press("backspace")
  wait(1s)
  expect has_kites(tab, "2 kites")
}

test "a double click where two kites overlap reels in one, which F brings back" {
  set_time_limit(240s)
  tab = open_school(size: (1280, 800), is_still: true)
  for turn in takeoff + ways_up[0][..3] { take_turn(tab, turn) }
  wait(4s)

  // Of these seven kites, the left window's overlaps the left fence's here.
  tab.point_at(stage(), 190.0, 110.0)
  tab.double_click(stage())
  wait(1s)
  expect has_kites(tab, "6 kites")
  tab.press("f")
  expect has_kites(tab, "7 kites") and ledger(tab)[1] == "140.8 m"
}

// In a small window, thirty kites crowd so that several are in reach of one press.
fn heap_up_kites(tab: BrowserTab) {
  while not has_kites(tab, "30 kites") {
    for key in ["down", "up"] { tab.press(key) }
  }

  wait(3s)
}

test "however long Backspace is held, F undoes it" {
  set_time_limit(240s)
  tab = open_school(size: small_window, is_still: true)
  heap_up_kites(tab)
  before = ledger(tab)
  for (repeats, gap) in [(0, 0ms), (1, 500ms), (30, 30ms), (3, 1s)] {
    hold(tab, "backspace", repeats, gap)
    wait(1s)
    expect has_kites(tab, "29 kites")
    tab.press("f")
    expect ledger(tab) == before
  }
}

test "a held arrow repeats" {
  tab = open_school(size: small_window, is_still: true)
  hold(tab, "right", 1, 0ms)
  expect tab.is_visible("Now stretch the door…")
  hold(tab, "down", 2, 0ms)
  tab.press("up")
  expect ledger(tab)[1] == "13.2 m"
}

// Each press comes so long after the one before, and so many pixels right of and below one spot.
data Burst { presses: List<(Duration, F64, F64)>, reeled: Int }

const bursts = [
  Burst { presses: [(0ms, 0.0, 0.0), (0ms, 0.0, 0.0), (0ms, 0.0, 0.0)], reeled: 1 },
  Burst { presses: [(0ms, 0.0, 0.0), (490ms, 12.0, 16.0)], reeled: 1 },
  Burst { presses: [(0ms, 0.0, 0.0), (510ms, 0.0, 0.0)], reeled: 2 },
  Burst { presses: [(0ms, 0.0, 0.0), (0ms, 15.0, 15.0)], reeled: 2 },

  // A press that reeled in nothing holds up no other.
  Burst { presses: [(0ms, 0.0, 0.0), (300ms, 0.0, 0.0), (300ms, 0.0, 0.0)], reeled: 2 },
  Burst { presses: [(0ms, 0.0, 0.0), (0ms, 15.0, 0.0), (0ms, 30.0, 0.0)], reeled: 2 },

  // A reeling somewhere else doesn't free the first spot.
  Burst { presses: [(0ms, 0.0, 0.0), (100ms, -70.0, 0.0), (100ms, 0.0, 0.0)], reeled: 2 },
]

fn press_kite(tab: BrowserTab, x: F64, y: F64, is_touch: Bool) {
  tab.point_at(stage(), x, y)
  expect advice_on(tab).contains("Click to reel this kite")
  if is_touch {
    tab.finger_down(stage(), x, y)
    tab.finger_up()
  } else {
    tab.pointer_down()
    tab.pointer_up()
  }
}

test "a press on a kite reels it in, unless another did within half a second and 20 px" {
  set_time_limit(240s)
  is_touch = each(false, true)
  tab = open_school(size: small_window, is_still: true)
  for burst in bursts {
    heap_up_kites(tab)
    for (delay, right, down) in burst.presses {
      wait(delay)
      press_kite(tab, 200.0 + right, 30.0 + down, is_touch)
    }

    wait(1s)
    expect has_kites(tab, "{30 - burst.reeled} kites")
  }
}
