import test_tabs { BrowserTab, TestColor, css, wait }
import ./helpers {
  altitude, brightness, color_at, color_near, fling, fly, has_kites, is_lit, open_school, point_at,
  screen_x, screen_y, stage, stretch, take_turn,
}
import ./world/blueprint { schoolhouse }
import ./world/camera { Camera }
import ./world/geometry { Point, point }
import ./world/helpers as world { takeoff, ways_up }
import ./world/scene as scenes { Scene }
import ./world/sky { Sky }

with test_tabs

test "a kite on the left wall is drawn lifting the left side" {
  tab = open_school()
  fling(tab, -200, -100, 150)
  wait(4s)

  // The spire's tip at (0, -398) turns by 8 degrees, and rises by 360 times the sine of that.
  expect is_lit(tab, 55, -443) and not is_lit(tab, -55, -443)

  // So does the knot, which is white.
  expect color_at(tab, -184, -177).g > 240 and not is_lit(tab, -200, -100)
}

test "neither a click on the tube nor a drag through the air makes a kite" {
  tab = open_school()
  fling(tab, -200, -100, 10)
  fling(tab, -300, -350, 150)
  expect has_kites(tab, "0 kites")
}

test "a second finger can't steal or release the piece that the first is holding" {
  tab = open_school()
  tab.finger_down(stage(), screen_x(-200), screen_y(-100))
  tab.finger_move(stage(), screen_x(-300), screen_y(-300))
  tab.finger_down(stage(), screen_x(200), screen_y(-100), finger: 2)
  tab.finger_move(stage(), screen_x(300), screen_y(-300), finger: 2)
  tab.finger_up(finger: 2)
  wait(500ms)
  expect has_kites(tab, "0 kites") and is_lit(tab, -300, -300) and not is_lit(tab, 300, -300)
  tab.finger_up()
  expect has_kites(tab, "1 kite")
}

// The glow of the tube can only lighten what's under it.
fn is_painted(color: TestColor, hex: Int) -> Bool {
  channels = [(color.r, hex >> 16), (color.g, (hex >> 8) & 255), (color.b, hex & 255)]
  channels.all(((seen, paint)) => paint <= Int(seen) <= paint + 60)
}

test "every child and every desk is painted" {
  tab = open_school()
  shirts = [0xe0a92e, 0x2fa58c, 0xd9486e, 0x4b8fe0, 0x9a5fe0, 0xe06a34, 0x6fb53f]
  for i, x in [-160, -112, -64, 0, 64, 112, 160] {
    expect is_painted(color_at(tab, x, -37), shirts[i])
  }

  for x in [-134, -86, 86, 134] { expect is_painted(color_at(tab, x, -26), 0xb5733c) }

  // These are the middle child's hair and leg.
  expect is_painted(color_at(tab, 0, -71), 0x22120e)
    and is_painted(color_at(tab, -4, -12), 0x7c86c9)
}

test "the child in the blue shirt is drawn sliding out of the doorway, downhill" {
  set_time_limit(120s)
  tab = open_school()
  expect color_at(tab, 0, -38).b > 200
  fling(tab, -200, -100, 150)
  wait(6s)

  // The shirt has slid to (103, -41) in the room, and the room has turned by 8 degrees.
  expect color_at(tab, 108, -76).b > 200 and color_at(tab, 5, -88).b < 150
}

test "the wet street mirrors the school" {
  tab = open_school()

  // The street is at 9, so this is the image of the blue shirt at -34.
  expect color_at(tab, 0, 52).b > color_at(tab, 20, 52).b + 50
}

test "a piece that's let go over the street doesn't vanish into it" {
  tab = open_school()
  tab.set_frame_rate(50)
  stretch(tab, 0, -282, -400)
  wait(260ms)
  expect is_lit(tab, 0, 118)
  tab.pointer_up()
  wait(20ms)
  expect List.filled_by(20, i => 3 * i - 30).any(x => is_lit(tab, x, 40))
}

// Those of the joints that aren't painted as neon. Every hue of it has one channel at full
// strength, which its reflection hasn't.
fn unlit(tab: BrowserTab, joints: [Point]) -> List<Point> {
  joints.filter(at => brightness(color_near(tab, at)) <= 215)
}

test "whichever way it's pulled, the tube is painted wherever the scene has it" {
  set_time_limit(120s)
  (x, y, to_x, to_y) = each((0, -122, 0, 200), (-278, -58, -500, 150), (334, -104, 500, -400))
  tab = open_school()
  tab.set_frame_rate(50)
  point_at(tab, x, y)
  tab.pointer_down()
  point_at(tab, to_x, to_y)
  wait(260ms)

  // This scene is given the same pull as the page's.
  var scene = Scene()
  scene.sky = Sky { camera: Camera { width: 800.0, height: 460.0 }, seconds: 1.0 }
  hand = point(F64(x), F64(y))
  some(:link(knot)) = scene.target_at(hand, 10.0) else panic("there's no tube there")
  scene.pinch(knot, hand)
  scene.pull_to(point(F64(to_x), F64(to_y)))
  piece = scene.held_piece() else panic("nothing is held")
  lit = List
    .filled_by(schoolhouse.links.size / 20, i => 20 * i)
    .filter(link => schoolhouse.links[link].is_lit and not piece.has(link))
  expect unlit(tab, lit.map(link => scene.posture().joint(link))) == []

  tab.pointer_up()
  wait(20ms)
  expect scene.let_go() == piece
  scene.advance(20)
  flung = scene.fleet.kites[0].joints(scene.sky, scene.posture().joints(piece.from, piece.to))
  expect unlit(tab, flung.chunks(10).map(joints => joints[0])) == []
}

test "a balanced fleet flies the school to the sunrise, and reeling it in lands it whole" {
  set_time_limit(120s)
  tab = open_school()
  for turn in takeoff { take_turn(tab, turn) }
  expect tab.is_visible("Light and level. It's tearing loose!")
  expect tab.texts(css(".ready dt")) == ["Lift", "Tilt"]

  // With 126% of the lift that it needs, it climbs at 18.6 meters a second once it's loose.
  wait(5s)
  expect altitude(tab) == "59 m" and not tab.is_visible("School's out!")
  expect not is_lit(tab, -250, -330)
  wait(2s)
  fly(tab, ways_up[0])
  expect altitude(tab) == "400 m" and tab.is_visible("School's out!")
  expect is_lit(tab, -250, -330)
  expect tab.attribute(css(".height .filled"), "style") == "width: 100%;"

  tab.click("Reel all in")
  wait(11s)
  expect altitude(tab) == "0 m" and tab.is_visible("The Schoolhouse Takes Off")
  expect is_lit(tab, -30, -312) and not is_lit(tab, -250, -330)
  expect tab.is_visible("Five in the morning, on day 2 of summer.")
  tab.reload()
  expect tab.is_visible("Five in the morning, on the first day of summer.")
}

test "the street ripples, unless the person has asked for less motion" {
  is_reduced = each(false, true)
  tab = open_school()
  tab.set_reduced_motion(is_reduced)
  wait(500ms)
  before = List.filled_by(8, i => color_at(tab, -300 + 3 * i, 50))
  wait(500ms)
  expect (before == List.filled_by(8, i => color_at(tab, -300 + 3 * i, 50))) == is_reduced
}

test "a kite is drawn tied where it was pinched, in the color of its piece" {
  tab = open_school()
  fling(tab, 0, -282, -30)
  wait(3s)
  expect color_at(tab, 0, -282).r > 230
  across_kite = List.filled_by(30, i => color_at(tab, 2 * i - 20, -576))
  expect across_kite.any(color => color.b > 215 and color.b > color.r + 60)
  expect not across_kite.any(color => color.r > color.b + 60)
}

test "a touch that's interrupted makes no kite, and the next one works" {
  tab = open_school()
  tab.finger_down(stage(), screen_x(-200), screen_y(-100))
  tab.finger_move(stage(), screen_x(-300), screen_y(-300))
  tab.cancel_touch()
  expect has_kites(tab, "0 kites")
  fling(tab, 200, -100, 150)
  expect has_kites(tab, "1 kite")
}

test "leaving the tab in the middle of a stretch puts the piece back" {
  tab = open_school()
  stretch(tab, -200, -100, 150)
  tab.hide()
  tab.show()
  tab.pointer_up()
  expect has_kites(tab, "0 kites")
}
