// What the tests of the scene share. They play it directly, with no page.
import ../rules/balance { Balance }
import ../words
import ./blueprint { Part, schoolhouse }
import ./geometry { Point, point }
import ./scene as scenes { Scene }

// A ray from a point crosses an outline an odd number of times just if the point is inside it.
pub fn is_inside(at: Point, outline: [Point]) -> Bool {
  var crossings = 0
  for i in 1..outline.size {
    (a, b) = (outline[i - 1], outline[i])
    if (a.y > at.y) != (b.y > at.y) and at.x < a.x + (b.x - a.x) * (at.y - a.y) / (b.y - a.y) {
      crossings += 1
    }
  }

  crossings % 2 == 1
}

pub fn down(distance: F64) -> Point { point(0.0, distance) }

// Pulls whatever is pinched this far from where it was pinched.
pub fn pull_by(edit scene: Scene, pull: Point) {
  if scene.grip?.start is some(start) { scene.pull_to(start + pull) }
}

// Pinches a link where it's drawn, and pulls it. A link that's flying is left alone.
pub fn stretch(edit scene: Scene, link: Int, pull: Point) {
  scene.pinch(link, scene.posture().joint(link))
  pull_by(edit scene, pull)
}

// Stretches a link and lets go, which has to make a kite.
pub fn fling(edit scene: Scene, link: Int, pull: Point) {
  stretch(edit scene, link, pull)
  expect scene.let_go() is not none
}

// Stretches so many links from the place where the keys pinch a part.
pub fn stretch_part(edit scene: Scene, part: Part, links: Int) {
  expect scene.pinch_part(part)
  pull_by(edit scene, down(1.25 * F64(links)))
}

// What a player does by the keys. A fling has so many presses of the down arrow.
pub type Turn = fling(Part, presses: Int) | reel(Part) | reel_all | fly_again

pub const takeoff: List<Turn> = [
  :fling(:left_fence, 5), :fling(:right_fence, 5), :fling(:clock, 5), :fling(:door, 5),
]

// For each morning, a way from the takeoff to the top. The school has stopped before each turn.
pub const ways_up: List<List<Turn>> = [
  [:fling(:tree, 2), :fling(:word, 5), :fling(:left_window, 5), :reel(:tree), :reel(:left_window)],
  [
    :reel(:right_fence), :fling(:right_window, 4), :fling(:word, 5), :fling(:right_fence, 5),
    :reel(:left_fence), :fling(:flag, 3), :fling(:left_fence, 3),
  ],
  [
    :fling(:bell, 3), :fling(:left_wall, 3), :reel(:left_fence), :reel(:door),
    :fling(:left_window, 1), :fling(:word, 5), :fling(:flag, 5), :fling(:right_wall, 5),
  ],
]

pub fn take_turn(edit scene: Scene, turn: Turn) {
  match turn {
    :fling(part, presses) => {
      stretch_part(edit scene, part, 44 * presses)
      expect scene.let_go() is not none
    }
    :reel(part) => {
      tied = scene.fleet.tube.flown.first_where(piece => schoolhouse.links[piece.knot].part == part)
      scene.reel(tied?.knot else panic("that part has no kite"))
    }
    :reel_all => scene.reel_all()
    :fly_again => scene.fly_again()
  }
}

// Takes some turns at once, and then waits for a minute.
pub fn play(edit scene: Scene, turns: [Turn]) {
  for turn in turns { take_turn(edit scene, turn) }
  scene.advance(60_000)
}

// Flies each of the mornings before this one to the top, and back.
pub fn start_of(morning: Int) -> Scene {
  var scene = Scene()
  for earlier in 0..morning - 1 {
    play(edit scene, takeoff)
    for turn in ways_up[earlier % 3] { play(edit scene, [turn]) }
    expect scene.phase() == :arrived and scene.flight.morning == earlier + 1
    play(edit scene, [:reel_all])
  }

  scene
}

// The first morning, after the takeoff and so many turns of its way up.
pub fn first_morning(turns: Int) -> Scene {
  var scene = Scene()
  play(edit scene, takeoff)
  for turn in ways_up[0][..turns] { play(edit scene, [turn]) }
  scene
}

pub fn shown(balance: Balance) -> Text { "{balance.lift_percent()}%, {words.tilt(balance)}" }

pub fn gauges(scene: Scene) -> Text { "{scene.flight.meters()} m, {shown(scene.poise.balance)}" }
