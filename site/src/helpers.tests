// What the page tests share. They give places in drawing units, which are half a pixel each in the
// usual window.
import test_tabs { BrowserTab, TestColor, css, open_blank_tab, wait }
import ./world/blueprint { Part }
import ./world/geometry { Point }
import ./world/helpers { Turn, takeoff }

pub fn stage() -> Text { css("canvas") }

// This is quicker to paint than the usual window.
pub const small_window = (320, 320)

// A still school has less motion from the start, so the scenery is the same in every frame.
pub fn open_school(size: (Int, Int) = (800, 460), is_still: Bool = false) -> BrowserTab {
  tab = open_blank_tab()
  tab.resize(size.0, size.1)
  tab.set_frame_rate(4)
  tab.set_reduced_motion(is_still)
  tab.visit("/")
  wait(1s)
  tab
}

pub fn screen_x(x: Int) -> F64 { 400.0 + F64(x) / 2.0 }
pub fn screen_y(y: Int) -> F64 { 335.8 + F64(y) / 2.0 }

pub fn point_at(tab: BrowserTab, x: Int, y: Int) { tab.point_at(stage(), screen_x(x), screen_y(y)) }

pub fn color_at(tab: BrowserTab, x: Int, y: Int) -> TestColor {
  tab.color_at(stage(), screen_x(x), screen_y(y))
}

pub fn color_near(tab: BrowserTab, at: Point) -> TestColor {
  color_at(tab, at.x.round().to_int_clamped(), at.y.round().to_int_clamped())
}

pub fn brightness(color: TestColor) -> Int { max(color.r, max(color.g, color.b)) }

pub fn is_lit(tab: BrowserTab, x: Int, y: Int) -> Bool {
  color = color_at(tab, x, y)
  max(color.r, color.g) > 215
}

// Pinches the tube, and pulls it straight up.
pub fn stretch(tab: BrowserTab, x: Int, y: Int, distance: Int) {
  point_at(tab, x, y)
  tab.pointer_down()
  point_at(tab, x, y - distance)
}

pub fn fling(tab: BrowserTab, x: Int, y: Int, distance: Int) {
  stretch(tab, x, y, distance)
  tab.pointer_up()
}

pub fn has_kites(tab: BrowserTab, kites: Str) -> Bool {
  tab.attribute(stage(), "aria-label") == "A neon schoolhouse with {kites}"
}

// Presses a key until the advice says this.
fn press_until(tab: BrowserTab, key: Str, advice: Str) {
  for _ in Part.all {
    tab.press(key)
    if tab.is_visible(advice) { return }
  }

  panic("the advice never said it")
}

pub fn stretch_by_keys(tab: BrowserTab, part: Part, presses: Int) {
  press_until(tab, "right", "Now stretch {part.label}…")
  for _ in 0..presses { tab.press("down") }
}

pub fn take_turn(tab: BrowserTab, turn: Turn) {
  match turn {
    :fling(part, presses) => {
      stretch_by_keys(tab, part, presses)
      tab.press("up")
    }
    :reel(part) => {
      press_until(tab, "shift+right", "Press Backspace to reel this kite back into {part.label}.")
      tab.press("backspace")
    }
    :reel_all => tab.press("r")
    :fly_again => tab.press("f")
  }
}

// Waits for as long as it takes to tear loose, and then until the height holds for a second.
pub fn wait_for_stop(tab: BrowserTab) {
  wait(1s)
  loop {
    before = altitude(tab)
    wait(1s)
    if altitude(tab) == before { return }
  }
}

pub fn fly(tab: BrowserTab, turns: [Turn]) {
  for turn in turns {
    take_turn(tab, turn)
    wait_for_stop(tab)
  }
}

pub fn take_off(tab: BrowserTab) {
  for turn in takeoff { take_turn(tab, turn) }
  wait_for_stop(tab)
}

pub fn advice_on(tab: BrowserTab) -> Text { only_text(tab, ".advice") }

// The lift and the tilt.
pub fn gauges(tab: BrowserTab) -> List<Text> { tab.texts(css(".reading")) }

pub fn altitude(tab: BrowserTab) -> Text { only_text(tab, ".altitude") }

// The tube that's in the school, and the tube that's flying.
pub fn ledger(tab: BrowserTab) -> List<Text> { tab.texts(css(".ledger dd")) }

// The lift, the tilt, the height, and the tube that's flying.
pub fn readings(tab: BrowserTab) -> Text {
  "{gauges(tab).join(", ")}, {altitude(tab)}, {ledger(tab)[1]}"
}

fn only_text(tab: BrowserTab, selector: Str) -> Text {
  [text] = tab.texts(css(selector)) else panic("there isn't just one {selector}")
  text
}

pub fn press_all(tab: BrowserTab, keys: Str) {
  for key in keys.split(' ') { tab.press(key) }
}

pub fn hold(tab: BrowserTab, key: Str, repeats: Int, gap: Duration) {
  tab.key_down(key)
  for _ in 0..repeats {
    wait(gap)
    tab.key_repeat(key)
  }

  tab.key_up(key)
}
