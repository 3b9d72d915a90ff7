import ./balance { Tilt }

fn places(riders: [Rider]) -> List<Int> { riders.map(rider => rider.place / 1000) }

fn hold(edit room: Classroom, tilt: Tilt, seconds: Int) {
  for _ in 0..seconds * 60 { room.advance(17, Rocking.resting_at(tilt)) }
}

test "everyone slides downhill, and piles up against the low wall" {
  var room = Classroom()
  hold(edit room, 900, 6)
  expect places(room.children) == [28, 53, 78, 103, 128, 153, 178]
  hold(edit room, -1800, 6)
  expect places(room.desks) == [-178, -138, -98, -58]
  expect room.children.all(child => child.speed == 0)
}

test "however it was rocked, a level room goes back to its seats" (tilts: List<Tilt>) {
  var room = Classroom()
  for tilt in tilts { hold(edit room, tilt, 1) }
  hold(edit room, 300, 6)
  for rider in room.children + room.desks { expect (rider.place - rider.seat).abs() <= 1 }
}
