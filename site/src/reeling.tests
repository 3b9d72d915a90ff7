// One press reels in one kite, however long it's held or however often it bounces.
import test_tabs { BrowserTab, css, open_blank_tab, wait }
import ./helpers { fly, has_kites, readings, stage, take_turn, taken_off }
import ./world/helpers as world_helpers { takeoff, ways_up }

with test_tabs

test "a held Backspace reels in one kite, and two quick presses reel in two" {
  set_time_limit(240s)
  tab = taken_off()
  tab.key_down("backspace")
  for _ in 0..3 { tab.key_repeat("backspace") }
  tab.key_up("backspace")
  wait(8s)
  expect readings(tab) == "81%, 3° right, 0 m, 66.0 m"
  fly(tab, [:fly_again])
  expect readings(tab) == "142%, 11° right, 80 m, 88.0 m"
  tab.press("backspace")
  tab.press("backspace")
  wait(1s)
  expect has_kites(tab, "2 kites")
}

// Seven kites hold still, and the left window's overlaps the left fence's at (190, 110).
fn crowded_sky() -> BrowserTab {
  tab = open_blank_tab()
  tab.set_frame_rate(4)
  tab.set_reduced_motion(true)
  tab.visit("/")
  wait(1s)
  for turn in takeoff + ways_up[0][..3] { take_turn(tab, turn) }
  wait(4s)
  tab
}

test "a double click where two kites overlap reels in one, which F brings back" {
  set_time_limit(240s)
  tab = crowded_sky()
  tab.point_at(stage(), 190.0, 110.0)
  tab.double_click(stage())
  wait(1s)
  expect has_kites(tab, "6 kites")
  tab.press("f")
  expect has_kites(tab, "7 kites") and tab.texts(css(".ledger dd"))[1] == "140.8 m"
}
