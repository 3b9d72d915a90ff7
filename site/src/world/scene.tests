import ./helpers { down, fling, is_inside, pull_by, stretch }

const left_wall = Point { x: -200.0, y: -100.0 }
const right_wall = Point { x: 200.0, y: -100.0 }

// The link at a point of the blueprint.
fn link_at(at: Point) -> Int {
  Scene().link_near(at, 10.0) else panic("there's no tube there")
}

fn all_joints(scene: Scene) -> List<Point> { scene.posture().joints(0, schoolhouse.links.size) }

test "a longer stretch makes a larger kite, up to a limit, and a slack one makes none" {
  (distance, links) = each((23.0, 0), (24.0, 19), (25.0, 20), (150.0, 120), (90_000.0, 220))
  var scene = Scene()
  stretch(edit scene, link_at(left_wall), down(distance))
  expect (scene.let_go()?.size() else 0) == links
  expect scene.grip is none
}

test "a stretched piece reaches the hand, and stays joined to the building at both ends" {
  var scene = Scene()
  stretch(edit scene, link_at(left_wall), down(150.0))
  (some(held), some(piece)) = (scene.grip, scene.held_piece()) else panic("nothing is held")
  joints = held.stretch(piece, scene.posture())
  expect joints[0].distance_to(scene.posture().joint(piece.from)) < 0.001
  expect joints[120].distance_to(scene.posture().joint(piece.to)) < 0.001
  expect joints[piece.knot - piece.from].distance_to(point(-200.0, 50.0)) < 0.001
}

test "a kite on the left wall lifts it as forecast, and one on the right levels it" {
  var scene = Scene()
  stretch(edit scene, link_at(left_wall), down(150.0))
  forecast = scene.forecast()
  _ = scene.let_go()
  scene.advance(3000)
  expect forecast == scene.poise.balance and scene.angle().to_degrees().is_near(8.0, 0.001)
  expect scene.posture().place(left_wall).y < scene.posture().place(right_wall).y
  expect all_joints(scene).all(joint => joint.y <= 0.0)
  expect scene.classroom.children.all(child => child.place > 0)

  fling(edit scene, link_at(right_wall), down(150.0))
  expect scene.fleet.kites[1].piece.size() == 120
  scene.advance(3000)
  expect scene.angle() == 0.0
}

test "a quick second pinch takes the tube, and not the kite that's just leaving" {
  var scene = Scene()
  fling(edit scene, link_at(point(-100.0, -268.0)), down(88.0))
  expect scene.target_at(point(-100.0, -180.0), 20.0) is some(:link(_))
}

test "a finger can pick out a small kite that flies just over the spire" {
  var scene = Scene()
  fling(edit scene, link_at(point(0.0, -282.0)), down(30.0))
  scene.advance(3000)
  expect scene.target_at(point(0.0, -560.0), 170.0) is some(:kite(_))
  expect scene.target_at(point(0.0, -420.0), 170.0) is some(:link(_))
}

test "a click on a kite's edge or its tail finds that kite, and not its neighbor" {
  var scene = Scene()
  scene.sky.camera = Camera { width: 800.0, height: 800.0 }
  for at in geometry.line([(-278, -56), (278, -56), (0, -282), (0, -110)]) {
    fling(edit scene, link_at(at), down(300.0))
  }

  expect scene.fleet.kites.all(kite => kite.piece.size() == 220)
  scene.advance(4000)
  diamond = scene.fleet.kites[0]
  joints = diamond.joints(scene.sky, diamond.throw.joints)

  // Joint 30 is nearer to the fish's middle than to its own, but 33 units clear of the fish.
  expect scene.target_at(joints[each(30, 200)], 30.0) == :kite(diamond.piece.knot)
}

test "pinching part by part, as the keys do, can fling the whole tube" {
  var scene = Scene()
  for turn in 0..20 * Part.all.size {
    if not scene.pinch_part(Part.all[turn % Part.all.size]) { continue }
    pull_by(edit scene, down(55.0))
    expect scene.let_go() is not none
  }

  expect scene.fleet.tube.links_standing() == 0
}

type Move =
  | pinch(u16)
  | pull(i16, i16)
  | fling(u16, i16, i16)
  | let_go
  | drop
  | reel(u8)
  | reel_all
  | fly_again
  | wait(u8)

fn make_move(edit scene: Scene, move: Move) {
  match move {
    :pinch(link) => scene.pinch(Int(link) * 37 % schoolhouse.links.size, Point {})
    :pull(x, y) => scene.pull_to(point(F64(x), F64(y)))
    :fling(link, x, y) => for step in [Move.pinch(link), :pull(x, y), :let_go] {
      make_move(edit scene, step)
    }
    :let_go => _ = scene.let_go()
    :drop => scene.drop_grip()
    :reel(index) if not scene.fleet.kites.is_empty() =>
      scene.reel(scene.fleet.kites[Int(index) % scene.fleet.kites.size].piece.knot)
    :reel(_) => {}
    :reel_all => scene.reel_all()
    :fly_again => scene.fly_again()
    :wait(time) => scene.advance(Int(time) * 5)
  }
}

test "after any play, reeling everything in puts every joint back" (moves: List<Move>) {
  var scene = Scene()
  for move in moves {
    make_move(edit scene, move)
    expect scene.poise.balance == Balance.of(scene.fleet.tube, arms, scene.flight.weather())
    expect scene.angle().to_degrees().abs() < 18.001
  }

  scene.drop_grip()
  scene.reel_all()
  scene.advance(15_000)
  expect scene.fleet.tube == Scene().fleet.tube and scene.flight == Flight()
  for i, joint in all_joints(scene) { expect joint.distance_to(schoolhouse.joints[i]) < 0.001 }
}

test "a press on a crooked school pinches the link that's drawn there, and never a missing one" {
  var scene = Scene()
  fling(edit scene, 60, down(300.0))
  scene.advance(400)
  for link in 0..schoolhouse.links.size by 23 {
    found = scene.target_at(scene.posture().joint(link), 1.0)
    expect found == if link < 220 { none } else { some(Target.link(link)) }
  }
}

test "reeling the middle of three kites leaves the school as if it had never been flung" {
  var scene = Scene(), without = Scene()
  for link in [60, 900, 1730] { fling(edit scene, link, down(100.0)) }
  for link in [60, 1730] { fling(edit without, link, down(100.0)) }
  scene.reel(900)
  for ms in [250, 0, 449] { scene.advance(ms) }
  expect scene.fleet.kites.size == 3
  scene.advance(1)
  expect scene.fleet.tube == without.fleet.tube and scene.poise.balance == without.poise.balance
}

test "after any play, the school is soon drawn straight and at its tilt" (moves: List<Move>) {
  var scene = Scene()
  for move in moves { make_move(edit scene, move) }
  scene.drop_grip()
  rested = scene.after_frames([17, 0, 250, 3433])
  posture = rested.posture()
  floor = posture.place(point(200.0, 0.0)) - posture.place(point(-200.0, 0.0))
  expect floor.length().is_near(400.0, 0.001) and posture.tugs.is_empty()
  expect floor.y.atan2(floor.x).to_degrees().is_near(F64(rested.poise.balance.tilt) / 100.0, 0.001)
}

test "the first of three kites, or all of them, fly again to the same balance in a gale" {
  var scene = Scene()
  for link in [60, 900, 1730] { fling(edit scene, link, down(100.0)) }
  expect scene.flies_again_alike(each(some(60), none), [250, 450], Weather { wind: :gale(:left) })
}

test "a wall that's put back twangs to both sides" {
  var scene = Scene()
  stretch(edit scene, link_at(left_wall), point(-200.0, 0.0))
  scene.drop_grip()
  expect scene.posture().place(left_wall).x.is_near(-226.0, 0.1)

  // Half a swing takes 115 ms, and leaves 0.889 of a wobble's strength.
  scene.advance(115)
  expect scene.posture().place(left_wall).x.is_near(-176.9, 0.1)
}

test "a kite starts as the piece in the hand, and ends joint for joint in its own gap" {
  var scene = Scene()
  stretch(edit scene, link_at(left_wall), down(150.0))
  (some(held), some(piece)) = (scene.grip, scene.held_piece()) else panic("nothing is held")
  in_hand = held.stretch(piece, scene.posture())
  home = schoolhouse.joints[piece.from..=piece.to]
  expect scene.let_go() == piece
  for i, joint in scene.fleet.kites[0].joints(scene.sky, home) {
    expect joint.distance_to(in_hand[i]) < 0.001
  }

  scene.advance(each(0, 300, 3000))
  scene.reel(piece.knot)
  scene.advance(699)
  for i, joint in scene.fleet.kites[0].joints(scene.sky, home) {
    expect joint.distance_to(home[i]) < 0.01
  }
}

// The four kites of a takeoff, each pulled this far down in this window.
fn four_kites(camera: Camera, distance: F64) -> Scene {
  var scene = Scene()
  scene.sky.camera = camera
  for part in [Part.left_fence, :right_fence, :clock, :door] {
    expect scene.pinch_part(part)
    fling(edit scene, scene.grip?.knot else panic("nothing is held"), down(distance))
  }

  scene
}

// Neither one's glow touches the other's.
fn are_apart(these: [Point], those: [Point]) -> Bool {
  these.all(at => those.all(other => other.distance_to(at) > 10.0))
}

// Through a whole turn of the wind, as the school climbs and then hangs in the breeze.
fn expect_kites_apart(edit scene: Scene) {
  flag_links = schoolhouse.links.count(link => link.part == :flag)
  for _ in 0..12 {
    scene.advance(3000)
    scene.sky.seconds += 3.0
    drawn = scene.fleet.kites.map(kite => kite.joints(scene.sky, kite.throw.joints))
    for i, joints in drawn {
      expect are_apart(joints, scene.posture().joints(0, flag_links))
      expect drawn[..i].all(other => are_apart(joints, other))
    }
  }
}

const phone = Camera { width: 390.0, height: 800.0 }

test "on a phone, four full kites keep clear of each other and of the flag, even if it was turned" {
  var scene = four_kites(each(phone, Camera { width: 800.0, height: 390.0 }), each(275.0, -275.0))
  scene.fit_to(phone)
  expect_kites_apart(edit scene)
}

type Flings = List<(u16, u8)> where it.size <= 8

// The scene once it has settled, in a window that's narrow enough for the kites to crowd.
fn crowded_sky(flings: Flings) -> Scene {
  var scene = Scene()
  scene.sky.camera = Camera { width: 800.0, height: 800.0 }
  for (choice, slack) in flings {
    link = Int(choice) * 37 % schoolhouse.links.size
    if scene.fleet.tube.is_standing(link) { fling(edit scene, link, down(280.0 - F64(slack))) }
  }

  scene.advance(3000)
  scene
}

test "wherever a press lands, it finds what's drawn there" (flings: Flings, seconds: u8) {
  var scene = crowded_sky(flings)
  scene.sky.seconds = F64(seconds)
  (kites, reach) = (scene.fleet.kites, 30.0)
  drawn = kites.map(kite => kite.joints(scene.sky, kite.throw.joints))
  for own, kite in kites {
    for joint in 0..drawn[own].size by 17 {
      // These are on the kite's tube, and a little to each side of it.
      at = drawn[own][joint].toward(kite.center(scene.sky), F64(joint % 3 - 1) / 4.0)
      gaps = List.filled_by(kites.size, i => gap_to(drawn[i], kites[i].outline.size, at))
      is_on_a_kite = gaps.has(0.0)
      match scene.target_at(at, reach) {
        none => expect not is_on_a_kite
        some(:link(link)) =>
          expect not is_on_a_kite or scene.posture().joint(link).distance_to(at) < 10.0
        some(:kite(knot)) => {
          found = kites.find_where(other => other.piece.knot == knot) else panic("no such kite")
          off_center = kites[found].center(scene.sky).distance_to(at)
          if is_on_a_kite {
            expect gaps[found] <= 5.0 or off_center <= 10.0
          } else {
            expect gaps[found] <= reach
          }
        }
      }
    }
  }
}

// How far a point is from a kite's tube, or 0 if it's on the sail.
fn gap_to(joints: [Point], outline_size: Int, at: Point) -> F64 {
  if is_inside(at, joints[..outline_size]) { return 0.0 }
  joints.map(joint => joint.distance_to(at)).min() else panic("a kite has joints")
}
