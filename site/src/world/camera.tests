import ./blueprint { schoolhouse }

test "the whole schoolhouse fits a desktop, and a phone either way up" {
  (width, height) = each((1280.0, 800.0), (390.0, 800.0), (800.0, 360.0))
  camera = Camera { width, height }
  for joint in schoolhouse.joints {
    at = camera.to_screen(joint)
    expect 0.0 < at.x < width and 0.0 < at.y < height
    expect camera.to_stage(at).distance_to(joint) < 0.001
  }
}
