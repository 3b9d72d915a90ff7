import test_tabs { BrowserTab, css, wait }
import ./helpers { fling, has_kites, is_lit, open_school, stretch }

with test_tabs

fn press_all(tab: BrowserTab, keys: Str) {
  for key in keys.split(' ') { tab.press(key) }
}

test "the arrow keys pinch, stretch and fling, and skip a part that has gone" {
  tab = open_school()
  tab.press("right")
  expect tab.is_visible("Now stretch the clock…")
  press_all(tab, "down down down up")
  expect tab.texts(css(".ledger dd")) == ["164.2 m", "13.2 m"]
  press_all(tab, "left right")
  expect tab.is_visible("Now stretch the door…")
}

test "a pinch by the keys isn't left behind in the air as the school tips" {
  tab = open_school()
  press_all(tab, "left left left left left down down down down down up right right")
  wait(4s)
  expect tab.is_visible("Now stretch the left wall…")

  // This is where the middle of the wall was, before the flag's kite lifted it.
  expect not is_lit(tab, -200, -76)
}

test "Backspace, pressed twice in a hurry, reels in the two newest kites" {
  tab = open_school()
  fling(tab, 0, -282, 50)
  fling(tab, -200, -100, 100)
  fling(tab, 200, -100, 150)
  press_all(tab, "backspace backspace")
  wait(1s)
  expect tab.texts(css(".ledger dd")) == ["173.4 m", "4.0 m"]
  press_all(tab, "r r backspace up")
  wait(1s)
  expect has_kites(tab, "0 kites")
}

test "the arrows leave the mouse's piece alone, but Escape puts it back" {
  tab = open_school()
  stretch(tab, -200, -100, 150)
  press_all(tab, "right down up")
  expect tab.is_visible("Let go to fling the left wall!") and tab.is_visible("11%")
  tab.press("escape")
  tab.pointer_up()
  expect has_kites(tab, "0 kites")
}

test "the help opens and closes, and the keys do nothing behind it" {
  tab = open_school()
  tab.click("Help")
  expect tab.is_visible("How to fly a school")
  press_all(tab, "right down up")
  tab.click("Got it")
  expect not tab.is_visible("How to fly a school") and has_kites(tab, "0 kites")
}
