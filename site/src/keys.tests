// Pinching and stretching by the keys, and the help. Backspace is in reeling.tests.
import test_tabs { BrowserTab, css, wait }
import ./helpers {
  advice_on, color_near, gauges, has_kites, hold, is_lit, ledger, open_school, press_all,
  small_window, stretch, stretch_by_keys, take_turn,
}
import ./world/blueprint { Part }
import ./world/helpers as world
import ./world/scene as scenes { Scene }

with test_tabs

test "the arrow keys pinch, stretch and fling, and skip a part that has gone" {
  tab = open_school()
  tab.press("right")
  expect tab.is_visible("Now stretch the clock…")
  press_all(tab, "down down down up")
  expect ledger(tab) == ["164.2 m", "13.2 m"]
  press_all(tab, "left right")
  expect tab.is_visible("Now stretch the door…")
}

test "the down arrow pinches a part by itself, and the others go round the ends of the school" {
  set_time_limit(120s)
  tab = open_school()
  for _ in 0..7 { tab.press("down") }
  expect advice_on(tab) == "Let go to fling the clock!" and gauges(tab) == ["21%", "0°"]
  tab.press("up")
  expect has_kites(tab, "1 kite") and ledger(tab)[1] == "22.0 m"
  stretch_by_keys(tab, :tree, 0)
  tab.press("right")
  expect advice_on(tab) == "Now stretch the flag…"
  tab.press("left")
  expect advice_on(tab) == "Now stretch the tree…"
}

test "a held arrow repeats" {
  tab = open_school(size: small_window, is_still: true)
  hold(tab, "right", 1, 0ms)
  expect tab.is_visible("Now stretch the door…")
  hold(tab, "down", 2, 0ms)
  tab.press("up")
  expect ledger(tab)[1] == "13.2 m"
}

test "a pinch by the keys isn't left behind in the air as the school tips" {
  tab = open_school()
  press_all(tab, "left left left left left down down down down down up right right")
  wait(4s)
  expect tab.is_visible("Now stretch the left wall…")

  // This is where the middle of the wall was, before the flag's kite lifted it.
  expect not is_lit(tab, -200, -76)
}

test "as the school tips or takes off, the keys' ring stays the same way from its link" {
  set_time_limit(120s)
  (flung, presses): (List<Part>, Int) =
    each(([:flag], 0), ([:tree], 2), ([:left_fence, :clock, :door, :right_fence], 1))
  tab = open_school()

  // This scene is given the same turns as the page's.
  var scene = Scene()
  for part in flung {
    take_turn(tab, :fling(part, 5))
    world.take_turn(edit scene, :fling(part, 5))
  }

  stretch_by_keys(tab, :word, presses)
  world.stretch_part(edit scene, :word, 44 * presses)
  held = copy scene.grip else panic("nothing is held")
  for _ in 0..3 {
    wait(750ms)
    scene.advance(750)
    ring = scene.posture().joint(held.knot) + held.pull()
    color = color_near(tab, ring)
    expect (color.r, color.g, color.b) == (255, 255, 255)
  }

  expect scene.posture().joint(held.knot).distance_to(held.start) > 25.0
}

test "the arrows leave the mouse's piece alone, but Escape puts it back" {
  tab = open_school()
  stretch(tab, -200, -100, 150)
  press_all(tab, "right down up")
  expect tab.is_visible("Let go to fling the left wall!") and tab.is_visible("11%")
  tab.press("escape")
  tab.pointer_up()
  expect has_kites(tab, "0 kites")
}

test "the help opens and closes, and the keys do nothing behind it" {
  tab = open_school()
  tab.click("Help")
  expect tab.is_visible("How to fly a school")
  press_all(tab, "right down up")
  tab.click("Got it")
  expect not tab.is_visible("How to fly a school") and has_kites(tab, "0 kites")
}

test "opening the help puts a stretch back" {
  set_time_limit(120s)
  tab = open_school()
  stretch_by_keys(tab, :tree, 2)
  expect gauges(tab) == ["8%", "10° left"]
  tab.press("?")
  expect tab.is_visible("How to fly a school") and gauges(tab) == ["0%", "0°"]
  tab.press("escape")
  expect not tab.is_visible("How to fly a school")
  tab.press("up")
  expect has_kites(tab, "0 kites")
}

test "the help opens at its beginning, however short the window" {
  (width, height) = each((800, 360), (320, 568))
  tab = open_school()
  tab.resize(width, height)
  tab.click("Help")
  expect tab.bounding_box(css("dialog h2")).y > tab.bounding_box(css("dialog")).y
  tab.press("escape")
  expect not tab.is_visible("How to fly a school")
}

test "the help explains “Fly it again” and lists its key" {
  tab = open_school()
  tab.click("Help")
  expect tab.has_text(css("dialog"), "“Fly it again” sends the same kite back up")
  expect tab.texts(css("dialog dt")).has("Fly it again") and tab.texts(css("dialog kbd")).has("F")
}
