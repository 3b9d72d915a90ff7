// "Fly it again", as it's played on the page.
import test_tabs { BrowserTab, css, wait }
import ./helpers {
  advice_on, altitude, fly, has_kites, ledger, open_school, readings, small_window, stretch,
  stretch_by_keys, take_off, take_turn,
}
import ./world/helpers as world { Turn }

with test_tabs

const again = "Fly it again"

const nothing_flies = "0%, 0°, 0 m, 0.0 m"
const left_fence_flies = "21%, 18° right, 0 m, 22.0 m"

fn left_fence_reeled_home() -> BrowserTab {
  tab = open_school()
  take_turn(tab, :fling(:left_fence, 5))
  take_turn(tab, :reel(:left_fence))
  wait(1s)
  tab
}

test "nothing is on offer before a reeling" {
  set_time_limit(120s)
  tab = open_school()
  tab.press("f")
  expect tab.is_disabled(again) and readings(tab) == nothing_flies
  take_turn(tab, :fling(:left_fence, 5))
  tab.press("f")
  expect tab.is_disabled(again) and readings(tab) == left_fence_flies

  // So F doesn't put a stretch back either.
  stretch_by_keys(tab, :tree, 2)
  tab.press("f")
  expect tab.is_visible("Let go to fling the tree!")
}

test "the button flies a kite again once it's home, and an empty reeling doesn't count" {
  set_time_limit(120s)
  tab = open_school()
  take_turn(tab, :fling(:left_fence, 5))
  expect readings(tab) == left_fence_flies
  take_turn(tab, :reel(:left_fence))
  wait(300ms)
  expect tab.is_disabled(again)
  tab.press("f")
  wait(2s)
  expect readings(tab) == nothing_flies and not tab.is_disabled(again)
  tab.press("r")
  tab.click(again)
  wait(1s)
  expect readings(tab) == left_fence_flies and tab.is_disabled(again)

  // The keys still work, though the button that had the focus is disabled.
  tab.press("backspace")
  wait(1s)
  expect readings(tab) == nothing_flies and not tab.is_disabled(again)
}

test "only the last reeling flies again, and only once" {
  set_time_limit(120s)
  tab = open_school()
  for turn in [Turn.fling(:left_fence, 5), :fling(:tree, 2), :reel(:left_fence), :reel(:tree)] {
    take_turn(tab, turn)
  }

  wait(1s)
  fly(tab, [:fly_again, :fly_again])
  expect has_kites(tab, "1 kite") and readings(tab) == "8%, 10° left, 0 m, 8.8 m"
}

test "another fling doesn't forget the reeling" {
  set_time_limit(120s)
  tab = left_fence_reeled_home()
  fly(tab, [:fling(:right_fence, 5), :fly_again])
  expect has_kites(tab, "2 kites") and readings(tab) == "47%, 3° right, 0 m, 44.0 m"
}

test "a fling of the kite's own tube takes it off offer" {
  set_time_limit(120s)
  tab = left_fence_reeled_home()
  take_turn(tab, :fling(:left_fence, 1))
  tab.press("f")
  expect tab.is_disabled(again) and ledger(tab) == ["173.0 m", "4.4 m"]
}

test "a piece that the keys or the mouse are stretching springs back, and makes no kite" {
  set_time_limit(120s)
  is_by_mouse = each(false, true)
  tab = left_fence_reeled_home()
  wait(3s)
  if is_by_mouse { stretch(tab, 334, -104, 110) } else { stretch_by_keys(tab, :tree, 2) }
  expect tab.is_visible("Let go to fling the tree!")
  tab.press("f")
  expect tab.count(css(".forecast")) == 0 and readings(tab) == left_fence_flies

  // The keys are free at once, and the hand has nothing to let go of.
  tab.press("right")
  expect advice_on(tab).contains("Now stretch")
  if is_by_mouse { tab.pointer_up() } else { tab.press("up") }
  expect has_kites(tab, "1 kite") and readings(tab) == left_fence_flies
}

test "a kite that the keys chose and reeled isn't still chosen when it flies again" {
  set_time_limit(120s)
  tab = left_fence_reeled_home()
  tab.press("f")
  expect advice_on(tab).contains("Whee, it's crooked!")
}

test "a fleet that floated down after a stray R flies back to the same height" {
  set_time_limit(240s)
  tab = open_school(size: small_window)
  take_off(tab)
  expect readings(tab) == "142%, 11° right, 80 m, 88.0 m"
  fly(tab, [:reel_all])
  expect readings(tab) == nothing_flies
  fly(tab, [:fly_again])
  expect has_kites(tab, "4 kites") and readings(tab) == "142%, 11° right, 80 m, 88.0 m"
}

test "kites fly again in the weather that the school is in now, even on the next morning" {
  set_time_limit(240s)
  tab = open_school(size: small_window)
  take_off(tab)
  fly(tab, [:fling(:tree, 2), :fling(:word, 5), :fling(:left_window, 5)])
  expect altitude(tab) == "240 m"
  fly(tab, [:reel(:tree)])
  expect readings(tab) == "276%, 10° right, 320 m, 132.0 m"
  fly(tab, [:fly_again])
  expect readings(tab) == "325%, 1° left, 400 m, 140.8 m"

  fly(tab, [:reel_all])
  expect readings(tab) == nothing_flies and tab.is_visible("Morning 2")
  fly(tab, [:fly_again])
  expect has_kites(tab, "7 kites") and readings(tab) == "447%, 18° left, 80 m, 140.8 m"
}
