test "a kite of any shape and size is drawn with exactly the tube that it was given" {
  for shape in Shape.all {
    for links in 1..=240 {
      joints = with_tail(fold(shape, links), links, 0.6, F64(links))
      expect joints.size == links + 1
      expect length_of(joints).is_near(4.0 * F64(links), 0.001)
    }
  }
}

test "a kite's outline is closed" {
  for shape in Shape.all {
    outline = fold(shape, 100)
    expect outline[0].distance_to(outline[outline.size - 1]) < 0.001
  }
}
