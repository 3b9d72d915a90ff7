test "the schoolhouse is one unbroken tube, whose links are all about the same length" {
  joints = schoolhouse.joints
  expect joints.size == schoolhouse.links.size + 1
  for i in 1..joints.size {
    expect joints[i - 1].distance_to(joints[i]) <= 1.5 * link_length
  }

  expect (length_of(joints) / F64(schoolhouse.links.size)).is_near(link_length, 0.1)
}

test "every part is lit somewhere" {
  for part in Part.all { expect schoolhouse.links.has(Link { part, is_lit: true }) }
}

test "the walls that are drawn are the ones that hold the children in" {
  for i, link in schoolhouse.links {
    if link.is_lit and link.part is :left_wall | :right_wall { expect arms[i].abs() == wall }
  }
}

test "each link's arm is how far it's drawn from the middle" {
  expect arms.size == 1774
  for i, arm in arms { expect F64(arm).is_near(schoolhouse.joints[i].x, 0.5) }
}
