// What's painted on the canvas: the school, its class and its kites, the street and the weather.
import test_tabs { BrowserTab, TestColor, css, wait }
import ./helpers {
  altitude, brightness, color_at, color_near, fling, fly, is_lit, open_school, point_at, stretch,
  take_turn,
}
import ./world/blueprint { schoolhouse }
import ./world/camera { Camera }
import ./world/figures
import ./world/geometry { Point, middle_of, point }
import ./world/helpers as world { takeoff, ways_up }
import ./world/scene as scenes { Scene }
import ./world/sky { Sky }

with test_tabs

test "a kite on the left wall is drawn lifting the left side" {
  tab = open_school()
  fling(tab, -200, -100, 150)
  wait(4s)

  // The spire's tip at (0, -398) turns by 8 degrees, and rises by 360 times the sine of that.
  expect is_lit(tab, 55, -443) and not is_lit(tab, -55, -443)

  // So does the knot, which is white.
  expect color_at(tab, -184, -177).g > 240 and not is_lit(tab, -200, -100)
}

test "a kite is drawn tied where it was pinched, in the color of its piece" {
  tab = open_school()
  fling(tab, 0, -282, -30)
  wait(3s)
  expect color_at(tab, 0, -282).r > 230
  across_kite = List.filled_by(30, i => color_at(tab, 2 * i - 20, -576))
  expect across_kite.any(color => color.b > 215 and color.b > color.r + 60)
  expect not across_kite.any(color => color.r > color.b + 60)
}

// The glow of the tube can only lighten what's under it.
fn is_painted(color: TestColor, hex: Int) -> Bool {
  channels = [(color.r, hex >> 16), (color.g, (hex >> 8) & 255), (color.b, hex & 255)]
  channels.all(((seen, paint)) => paint <= Int(seen) <= paint + 60)
}

test "every child and every desk is painted" {
  tab = open_school()
  shirts = [0xe0a92e, 0x2fa58c, 0xd9486e, 0x4b8fe0, 0x9a5fe0, 0xe06a34, 0x6fb53f]
  for i, x in [-160, -112, -64, 0, 64, 112, 160] {
    expect is_painted(color_at(tab, x, -37), shirts[i])
  }

  for x in [-134, -86, 86, 134] { expect is_painted(color_at(tab, x, -26), 0xb5733c) }

  // These are the middle child's hair and leg.
  expect is_painted(color_at(tab, 0, -71), 0x22120e)
    and is_painted(color_at(tab, -4, -12), 0x7c86c9)
}

test "the child in the blue shirt is drawn sliding out of the doorway, downhill" {
  set_time_limit(120s)
  tab = open_school()
  expect color_at(tab, 0, -38).b > 200
  fling(tab, -200, -100, 150)
  wait(6s)

  // The shirt has slid to (103, -41) in the room, and the room has turned by 8 degrees.
  expect color_at(tab, 108, -76).b > 200 and color_at(tab, 5, -88).b < 150
}

test "the wet street mirrors the school" {
  tab = open_school()

  // The street is at 9, so this is the image of the blue shirt at -34.
  expect color_at(tab, 0, 52).b > color_at(tab, 20, 52).b + 50
}

test "the street ripples, unless the person has asked for less motion" {
  is_reduced = each(false, true)
  tab = open_school()
  tab.set_reduced_motion(is_reduced)
  wait(500ms)
  before = List.filled_by(8, i => color_at(tab, -300 + 3 * i, 50))
  wait(500ms)
  expect (before == List.filled_by(8, i => color_at(tab, -300 + 3 * i, 50))) == is_reduced
}

test "a piece that's let go over the street doesn't vanish into it" {
  tab = open_school()
  tab.set_frame_rate(50)
  stretch(tab, 0, -282, -400)
  wait(260ms)
  expect is_lit(tab, 0, 118)
  tab.pointer_up()
  wait(20ms)
  expect List.filled_by(20, i => 3 * i - 30).any(x => is_lit(tab, x, 40))
}

// Those of the joints that aren't painted as neon. Every hue of it has one channel at full
// strength, which its reflection hasn't.
fn unlit(tab: BrowserTab, joints: [Point]) -> List<Point> {
  joints.filter(at => brightness(color_near(tab, at)) <= 215)
}

test "whichever way it's pulled, the tube is painted wherever the scene has it" {
  set_time_limit(120s)
  (x, y, to_x, to_y) = each((0, -122, 0, 200), (-278, -58, -500, 150), (334, -104, 500, -400))
  tab = open_school()
  tab.set_frame_rate(50)
  point_at(tab, x, y)
  tab.pointer_down()
  point_at(tab, to_x, to_y)
  wait(260ms)

  // This scene is given the same pull as the page's.
  var scene = Scene()
  scene.sky = Sky { camera: Camera { width: 800.0, height: 460.0 }, seconds: 1.0 }
  hand = point(F64(x), F64(y))
  some(:link(knot)) = scene.target_at(hand, 10.0) else panic("there's no tube there")
  scene.pinch(knot, hand)
  scene.pull_to(point(F64(to_x), F64(to_y)))
  piece = scene.held_piece() else panic("nothing is held")
  lit = List
    .filled_by(schoolhouse.links.size / 20, i => 20 * i)
    .filter(link => schoolhouse.links[link].is_lit and not piece.has(link))
  expect unlit(tab, lit.map(link => scene.posture().joint(link))) == []

  tab.pointer_up()
  wait(20ms)
  expect scene.let_go() == piece
  scene.advance(20)
  flung = scene.fleet.kites[0].joints(scene.sky, scene.posture().joints(piece.from, piece.to))
  expect unlit(tab, flung.chunks(10).map(joints => joints[0])) == []
}

// Two rows of pixels near the left edge of the window, or if `side` is 1, near the right. A single
// row could pass between the streams of a breeze.
fn patch(tab: BrowserTab, side: Int, y: Int) -> List<TestColor> {
  List.filled_by(96, i => color_at(tab, side * (600 + 2 * i), y + i % 2 * 70))
}

// The town and the night are redder than they're green, and the weather isn't.
fn streaks(colors: [TestColor]) -> Int { colors.count(color => color.g > max(color.r, 75)) }

fn is_pouring_off_eaves(tab: BrowserTab) -> Bool {
  List.filled_by(12, i => color_at(tab, 210 + 4 * i, -60)).count(color => color.g > 125) >= 3
}

test "each layer is seen coming and then all around, and with less motion it holds still" {
  set_time_limit(10m)
  tab = open_school(is_still: true)
  (overhead, beside) = (-560, -40)
  expect streaks(patch(tab, -1, overhead)) == 0
  for turn in takeoff { take_turn(tab, turn) }
  wait(5500ms)
  expect altitude(tab) == "68 m"
  expect streaks(patch(tab, -1, overhead)) > 0 and streaks(patch(tab, -1, beside)) == 0
  wait(5s)
  breeze = patch(tab, -1, beside)
  expect streaks(breeze) > 0 and streaks(patch(tab, 1, beside)) == 0
  wait(500ms)
  expect patch(tab, -1, beside) == breeze

  fly(tab, ways_up[0][..1])
  expect streaks(patch(tab, 1, overhead)) > 0 and streaks(patch(tab, 1, beside)) == 0
  expect not is_pouring_off_eaves(tab)
  fly(tab, ways_up[0][1..2])
  wait(3s)
  downpour = patch(tab, 1, beside)
  expect streaks(downpour) > 0 and is_pouring_off_eaves(tab)
  wait(500ms)
  expect patch(tab, 1, beside) == downpour

  fly(tab, ways_up[0][2..] + [:reel_all])
  for turn in takeoff { take_turn(tab, turn) }
  wait(10500ms)
  expect streaks(patch(tab, 1, beside)) > streaks(breeze) and streaks(patch(tab, -1, beside)) == 0
}

test "the kite that a breeze catches is on a bright, straight line, and the other isn't" {
  set_time_limit(240s)
  tab = open_school(is_still: true)

  // This scene is given the same flings as the page's.
  var scene = Scene()
  scene.sky.camera = Camera { width: 800.0, height: 460.0 }
  for turn in takeoff {
    take_turn(tab, turn)
    world.take_turn(edit scene, turn)
  }

  wait(10s)
  scene.advance(10_000)
  bright = scene.fleet.kites[..2].map(kite => {
    knot = scene.posture().joint(kite.piece.knot)
    sail = middle_of(kite.joints(scene.sky, kite.throw.joints)[..kite.outline.size])
    [0.1, 0.2, 0.3, 0.4, 0.5].all(share => color_near(tab, knot.toward(sail, share)).r > 150)
  })

  expect bright == [true, false]
}

test "inside the cloud, the tube, the knots and the children keep their full colors" {
  set_time_limit(240s)
  tab = open_school(is_still: true)
  var scene = Scene()
  for turn in takeoff + ways_up[0][..4] {
    fly(tab, [turn])
    world.take_turn(edit scene, turn)
    scene.advance(60_000)
    if scene.flight.meters() < 240 { continue }
    wait(5s)
    (posture, tube) = (scene.posture(), scene.fleet.tube)
    for link in 0..tube.standing.size by 20 {
      if tube.is_standing(link) and schoolhouse.links[link].is_lit {
        expect brightness(color_near(tab, posture.joint(link))) > 235
      }
    }

    for piece in tube.flown[..2] { expect color_near(tab, posture.joint(piece.knot)).g > 240 }
    shirt = figures.of_class(scene, posture)[0][3]
    expect shirt.color == "#e0a92e"
    expect color_near(tab, shirt.path[2].toward(middle_of(shirt.path), 0.4)).r >= 0xe0
  }
}

test "the blacked-out tube that crosses a window is only a shade darker than the glass" {
  tab = open_school(is_still: true)

  // It runs from (-120, -150) to (-20, -132), and the other pane has none.
  (tube, glass) = (color_at(tab, -95, -145), color_at(tab, -145, -145))
  expect -15 <= Int(tube.r) - Int(glass.r) < 0
}

test "there's no wide gap round the I of DINER" {
  tab = open_school(is_still: true)

  // These columns go from the middle of the D to the N.
  is_inked = List.filled_by(20, i => {
    [-309, -305, -300, -295, -291].any(y => color_at(tab, 2 * i - 548, y).r > 200)
  })

  for i in 4..=is_inked.size { expect is_inked[i - 4..i].has(true) }
}
