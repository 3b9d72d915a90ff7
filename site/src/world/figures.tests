import ./blueprint { Link, Part, schoolhouse }
import ./helpers { down, fling, is_inside, stretch }

test "seven children and four desks are drawn, each at its seat" {
  scene = Scene()
  feet =
    of_class(scene, scene.posture()).map(figure => figure[0].path[0].toward(figure[0].path[3], 0.5))
  expect feet.map(at => at.x.round().to_int_clamped())
    == [-160, -112, -64, 0, 64, 112, 160, -140, -86, 86, 140]
  expect feet.all(at => -6.0 < at.y < -3.0)
}

test "there's clear floor between any two desks, at their seats or piled against a wall" {
  var scene = Scene()
  if each(false, true) { fling(edit scene, 60, down(300.0)) }
  scene.advance(6000)
  posture = scene.posture()
  desks = of_class(scene, posture)[7..].map(desk => {
    desk.flat_map(mark => mark.path.map(at => posture.along_floor(at)))
  })

  for i in 1..4 {
    expect desks[i - 1].all(left => desks[i].all(right => right - left > 12.0))
  }
}

fn links_of(part: Part) -> List<Int> {
  List
    .filled_by(schoolhouse.links.size, i => i)
    .filter(i => schoolhouse.links[i] == Link { part, is_lit: true })
}

const wall_links = links_of(:left_wall) + links_of(:right_wall)

// Every point of every figure is inside the room that's drawn, and no paint reaches a wall's tube.
fn is_class_indoors(scene: Scene) -> Bool {
  posture = scene.posture()
  outline = room.map(at => posture.place(at))
  walls = wall_links.map(link => posture.joint(link))
  for figure in of_class(scene, posture) {
    near = walls.filter(joint => joint.distance_to(figure[0].path[1]) < 80.0)
    for mark in figure {
      for at in mark.path {
        if not is_inside(at, outline) { return false }
        if near.any(joint => joint.distance_to(at) < mark.radius + 2.0) { return false }
      }
    }
  }

  true
}

fn expect_indoors_for(edit scene: Scene, ms: Int) {
  expect is_class_indoors(scene)
  for _ in 0..ms / 50 {
    scene.sky.seconds += 0.05
    scene.advance(50)
    expect is_class_indoors(scene)
  }
}

test "children who hit a wall at full tilt lean and wave inside it" {
  var scene = Scene()
  fling(edit scene, each(60, 1730), down(300.0))
  expect_indoors_for(edit scene, 4000)
  expect scene.classroom.children.any(child => child.place.abs() == 178_000)
}

test "a wall that bulges and twangs never passes through the children piled against it" {
  (knot, low_wall) = each((60, Part.right_wall), (1730, Part.left_wall))
  var scene = Scene()
  fling(edit scene, knot, down(100.0))
  scene.advance(6000)
  pull = each(point(300.0, 0.0), point(-300.0, 0.0), point(0.0, 300.0))
  stretch(edit scene, links_of(low_wall)[each(1, 15, 28, 42)], pull)
  expect scene.grip is not none
  expect_indoors_for(edit scene, 500)
  scene.drop_grip()
  expect_indoors_for(edit scene, 1000)
}

test "thirty twangs at once don't fold the room over the class" {
  var scene = Scene()
  part = each(Part.left_wall, :floor, :bell, :right_window)
  pull = each(point(300.0, 0.0), point(0.0, 300.0), point(-300.0, -300.0))
  for _ in 0..30 {
    stretch(edit scene, links_of(part)[20], pull)
    scene.drop_grip()
  }

  expect_indoors_for(edit scene, 500)
}

data Yank { link: u16, direction: u8, is_flung: Bool, pause_ms: u8 }
type Yanks = List<Yank> where it.size <= 12

test "however the school is pulled about, the class is drawn indoors" (yanks: Yanks) {
  var scene = Scene()
  for yank in yanks {
    stretch(
      edit scene,
      Int(yank.link) * 37 % schoolhouse.links.size,
      polar(200.0, F64(yank.direction)),
    )
    expect is_class_indoors(scene)
    if yank.is_flung { _ = scene.let_go() } else { scene.drop_grip() }
    expect_indoors_for(edit scene, 3 * Int(yank.pause_ms))
  }
}
