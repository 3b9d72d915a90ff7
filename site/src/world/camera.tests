import ./blueprint { schoolhouse }

// Where the canvas paints a point of the stage.
fn Camera.to_screen(self, on_stage: Point) -> Point { on_stage * @scale() + @origin() }

test "the whole schoolhouse fits a desktop, and a phone either way up" {
  (width, height) = each((1280.0, 800.0), (390.0, 800.0), (800.0, 360.0))
  camera = Camera { width, height }
  for joint in schoolhouse.joints {
    at = camera.to_screen(joint)
    expect 0.0 < at.x < width and 0.0 < at.y < height
    expect camera.to_stage(at).distance_to(joint) < 0.001
  }
}

type Pixels = Int where 320 <= it <= 4000
type Percent = Int where 0 <= it <= 75

test "the whole schoolhouse is in view above the dashboard" (
  width: Pixels,
  height: Pixels,
  share: Percent,
) {
  camera = Camera { width: F64(width), height: F64(height), covered: F64(height * share) / 100.0 }
  for joint in schoolhouse.joints {
    at = camera.to_screen(joint + point(0.0, 9.0))
    expect 0.0 < at.x < camera.width and 0.0 < at.y < camera.height - camera.covered
  }
}

test "a dashboard that leaves room for the school doesn't move it" {
  camera = Camera { width: 1280.0, height: 800.0, covered: 200.0 }
  expect camera.origin() == point(640.0, 584.0) and camera.scale() == 800.0 / 920.0
}
