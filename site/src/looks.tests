// What the weather and the scenery look like on the way up.
import test_tabs { BrowserTab, TestColor, css, wait }
import ./helpers { altitude, brightness, color_at, color_near, fly, open_school, take_turn }
import ./world/blueprint { schoolhouse }
import ./world/camera { Camera }
import ./world/figures
import ./world/geometry { Point, middle_of, point }
import ./world/helpers as world { takeoff, ways_up }
import ./world/scene as scenes { Scene }

with test_tabs

// Two rows of pixels near the left edge of the window, or if `side` is 1, near the right. A single
// row could pass between the streams of a breeze.
fn patch(tab: BrowserTab, side: Int, y: Int) -> List<TestColor> {
  List.filled_by(96, i => color_at(tab, side * (600 + 2 * i), y + i % 2 * 70))
}

// The town and the night are redder than they're green, and the weather isn't.
fn streaks(colors: [TestColor]) -> Int { colors.count(color => color.g > max(color.r, 75)) }

fn is_pouring_off_eaves(tab: BrowserTab) -> Bool {
  List.filled_by(12, i => color_at(tab, 210 + 4 * i, -60)).count(color => color.g > 125) >= 3
}

test "each layer is seen coming and then all around, and with less motion it holds still" {
  set_time_limit(10m)
  tab = open_school(is_still: true)
  (overhead, beside) = (-560, -40)
  expect streaks(patch(tab, -1, overhead)) == 0
  for turn in takeoff { take_turn(tab, turn) }
  wait(5500ms)
  expect altitude(tab) == "68 m"
  expect streaks(patch(tab, -1, overhead)) > 0 and streaks(patch(tab, -1, beside)) == 0
  wait(5s)
  breeze = patch(tab, -1, beside)
  expect streaks(breeze) > 0 and streaks(patch(tab, 1, beside)) == 0
  wait(500ms)
  expect patch(tab, -1, beside) == breeze

  fly(tab, ways_up[0][..1])
  expect streaks(patch(tab, 1, overhead)) > 0 and streaks(patch(tab, 1, beside)) == 0
  expect not is_pouring_off_eaves(tab)
  fly(tab, ways_up[0][1..2])
  wait(3s)
  downpour = patch(tab, 1, beside)
  expect streaks(downpour) > 0 and is_pouring_off_eaves(tab)
  wait(500ms)
  expect patch(tab, 1, beside) == downpour

  fly(tab, ways_up[0][2..] + [:reel_all])
  for turn in takeoff { take_turn(tab, turn) }
  wait(10500ms)
  expect streaks(patch(tab, 1, beside)) > streaks(breeze) and streaks(patch(tab, -1, beside)) == 0
}

test "the kite that a breeze catches is on a bright, straight line, and the other isn't" {
  set_time_limit(240s)
  tab = open_school(is_still: true)

  // This scene is given the same flings as the page's.
  var scene = Scene()
  scene.sky.camera = Camera { width: 800.0, height: 460.0 }
  for turn in takeoff {
    take_turn(tab, turn)
    world.take_turn(edit scene, turn)
  }

  wait(10s)
  scene.advance(10_000)
  bright = scene.fleet.kites[..2].map(kite => {
    knot = scene.posture().joint(kite.piece.knot)
    sail = middle_of(kite.joints(scene.sky, kite.throw.joints)[..kite.outline.size])
    [0.1, 0.2, 0.3, 0.4, 0.5].all(share => color_near(tab, knot.toward(sail, share)).r > 150)
  })

  expect bright == [true, false]
}

test "inside the cloud, the tube, the knots and the children keep their full colors" {
  set_time_limit(240s)
  tab = open_school(is_still: true)
  var scene = Scene()
  for turn in takeoff + ways_up[0][..4] {
    fly(tab, [turn])
    world.take_turn(edit scene, turn)
    scene.advance(60_000)
    if scene.flight.meters() < 240 { continue }
    wait(5s)
    (posture, tube) = (scene.posture(), scene.fleet.tube)
    for link in 0..tube.standing.size by 20 {
      if tube.is_standing(link) and schoolhouse.links[link].is_lit {
        expect brightness(color_near(tab, posture.joint(link))) > 235
      }
    }

    for piece in tube.flown[..2] { expect color_near(tab, posture.joint(piece.knot)).g > 240 }
    shirt = figures.of_class(scene, posture)[0][3]
    expect shirt.color == "#e0a92e"
    expect color_near(tab, shirt.path[2].toward(middle_of(shirt.path), 0.4)).r >= 0xe0
  }
}

test "the blacked-out tube that crosses a window is only a shade darker than the glass" {
  tab = open_school(is_still: true)

  // It runs from (-120, -150) to (-20, -132), and the other pane has none.
  (tube, glass) = (color_at(tab, -95, -145), color_at(tab, -145, -145))
  expect -15 <= Int(tube.r) - Int(glass.r) < 0
}

test "there's no wide gap round the I of DINER" {
  tab = open_school(is_still: true)

  // These columns go from the middle of the D to the N.
  is_inked = List.filled_by(20, i => {
    [-309, -305, -300, -295, -291].any(y => color_at(tab, 2 * i - 548, y).r > 200)
  })

  for i in 4..=is_inked.size { expect is_inked[i - 4..i].has(true) }
}
