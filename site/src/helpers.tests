// The page tests use a window in which a drawing unit is half a pixel, and give places in units.
import test_tabs { BrowserTab, TestColor, css, open_blank_tab, wait }
import ./world/blueprint { Part }
import ./world/helpers { Turn, takeoff }

pub fn stage() -> Text { css("canvas") }

pub fn open_school() -> BrowserTab {
  tab = open_blank_tab()
  tab.resize(800, 460)
  tab.set_frame_rate(4)
  tab.visit("/")
  wait(1s)
  tab
}

// With less motion from the start, the scenery is the same in every frame.
pub fn open_still_school() -> BrowserTab {
  tab = open_blank_tab()
  tab.resize(800, 460)
  tab.set_frame_rate(4)
  tab.set_reduced_motion(true)
  tab.visit("/")
  wait(1s)
  tab
}

pub fn screen_x(x: Int) -> F64 { 400.0 + F64(x) / 2.0 }
pub fn screen_y(y: Int) -> F64 { 335.8 + F64(y) / 2.0 }

pub fn point_at(tab: BrowserTab, x: Int, y: Int) { tab.point_at(stage(), screen_x(x), screen_y(y)) }

pub fn color_at(tab: BrowserTab, x: Int, y: Int) -> TestColor {
  tab.color_at(stage(), screen_x(x), screen_y(y))
}

pub fn is_lit(tab: BrowserTab, x: Int, y: Int) -> Bool {
  color = color_at(tab, x, y)
  max(color.r, color.g) > 215
}

// Pinches the tube, and pulls it straight up.
pub fn stretch(tab: BrowserTab, x: Int, y: Int, distance: Int) {
  point_at(tab, x, y)
  tab.pointer_down()
  point_at(tab, x, y - distance)
}

pub fn fling(tab: BrowserTab, x: Int, y: Int, distance: Int) {
  stretch(tab, x, y, distance)
  tab.pointer_up()
}

pub fn has_kites(tab: BrowserTab, kites: Str) -> Bool {
  tab.attribute(stage(), "aria-label") == "A neon schoolhouse with {kites}"
}

// Presses a key until the advice says this.
fn press_until(tab: BrowserTab, key: Str, advice: Str) {
  for _ in Part.all {
    tab.press(key)
    if tab.is_visible(advice) { return }
  }

  panic("the advice never said it")
}

pub fn stretch_by_keys(tab: BrowserTab, part: Part, presses: Int) {
  press_until(tab, "right", "Now stretch {part.label}…")
  for _ in 0..presses { tab.press("down") }
}

pub fn take_turn(tab: BrowserTab, turn: Turn) {
  match turn {
    :fling(part, presses) => {
      stretch_by_keys(tab, part, presses)
      tab.press("up")
    }
    :reel(part) => {
      press_until(tab, "shift+right", "Press Backspace to reel this kite back into {part.label}.")
      tab.press("backspace")
    }
    :reel_all => tab.press("r")
    :fly_again => tab.press("f")
  }
}

// Waits for as long as it takes to tear loose, and then until the height holds for a second.
pub fn wait_for_stop(tab: BrowserTab) {
  wait(1s)
  loop {
    before = tab.texts(css(".altitude"))
    wait(1s)
    if tab.texts(css(".altitude")) == before { return }
  }
}

pub fn fly(tab: BrowserTab, turns: [Turn]) {
  for turn in turns {
    take_turn(tab, turn)
    wait_for_stop(tab)
  }
}

// A small window is quicker to paint.
pub fn taken_off() -> BrowserTab {
  tab = open_school()
  tab.resize(320, 320)
  for turn in takeoff { take_turn(tab, turn) }
  wait_for_stop(tab)
  tab
}

// The lift, the tilt, the height, and the tube that's flying.
pub fn readings(tab: BrowserTab) -> Text {
  tab.texts(css(".reading, .altitude, .ledger dd:last-child")).join(", ")
}
