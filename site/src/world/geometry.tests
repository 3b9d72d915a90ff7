test "a path is divided evenly round its corners, even one that's given twice" {
  path = line([(0, 0), (6, 0), (6, 0), (6, 6)])
  expect divide(path, 3) == line([(0, 0), (4, 0), (6, 2), (6, 6)])
}

expect point(1.0, 0.0).turned(point(0.0, 1.0)) == point(0.0, 1.0)
expect point(30.0, 40.0).limited_to(25.0) == point(15.0, 20.0)
expect [ease(0.0, 1.0, 3.0), ease(2.0, 1.0, 3.0), ease(9.0, 1.0, 3.0)] == [0.0, 0.5, 1.0]

test "a notch is outside a path, whichever way round it goes" {
  notched = line([(0, 0), (4, 4), (8, 0), (8, 8), (0, 8), (0, 0)])
  path = each(notched, notched.reversed())
  expect line([(1, 4), (4, 6), (4, 2), (-1, 4), (9, 4)]).map(at => encloses(path, at))
    == [true, true, false, false, false]
}
