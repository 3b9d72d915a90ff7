// The page's state, and what a person can do to it.
import ./sound
import ./world/blueprint { Part, arms }
import ./world/camera { Camera }
import ./world/geometry { Point, point }
import ./world/scene as scenes { Scene, Target }

// How near a pointer has to come to something, in pixels.
const mouse_reach = 26.0
const finger_reach = 36.0

// A press that comes this soon after one that reeled in a kite, and this near to it, is part of a
// double click.
const double_click_ms = 500.0
const double_click_pixels = 20.0

const links_per_creak = 20
const stretch_per_key = Point { y: 55.0 }

pub var scene = Scene()

// Where the mouse is resting on the stage, or the kite that the keys have chosen since it moved.
type Aim = nowhere | mouse(Point) | kite(knot: Int)
var aim = Aim.nowhere
pub live is_aimed_by_keys = @aim is :kite(_)

// What would be taken hold of there.
pub live target: Target? = match @aim {
  :mouse(at) => target_at(at, mouse_reach)
  :kite(knot) if flying_knots().has(knot) => :kite(knot)
  else => none
}

// Whose hand is on the tube, or would be at the next pinch. A pointer takes over from the keys by
// pinching, and then the arrows and any other pointer are ignored until it lets go.
type Holder = keys | pointer(id: Int)
var holder = Holder.keys

// The latest presses that reeled in a kite, with their places in pixels.
data Click { at: Point, ms: F64 }
var reeling_clicks: List<Click> = []

// The part that the arrow keys last pinched.
var part = Part.word

pub fn advance(ms: Int, camera: Camera) {
  @scene.fit_to(camera)

  // Stopping the sky's clock stills the rain, the wind and the flickering signs.
  if not Window.matches_media("(prefers-reduced-motion: reduce)") {
    @scene.sky.seconds += F64(ms) / 1000.0
  }

  (was_loose, was_at_summit) = (@scene.flight.is_loose(), @scene.phase() == :arrived)
  @scene.advance(ms)

  // No pointer holds the keys' hand in one place, so it rides along with the link that it pinched.
  if @holder == :keys { @scene.carry_grip() }
  if @scene.flight.is_loose() and not was_loose { sound.school_bell() }
  if @scene.phase() == :arrived and not was_at_summit { sound.sunrise() }
}

fn place_of(event: PointerEvent) -> Point { @scene.sky.camera.to_stage(point(event.x, event.y)) }

fn target_at(at: Point, reach: F64) -> Target? {
  @scene.target_at(at, reach / @scene.sky.camera.scale())
}

pub fn press(event: PointerEvent) {
  if event.button != 0 or @holder is :pointer(_) { return }
  @aim = :nowhere
  @scene.drop_grip()
  match target_at(place_of(event), if event.touch { finger_reach } else { mouse_reach }) {
    some(:kite(knot)) =>
      reel_by_click(knot, Click { at: point(event.x, event.y), ms: event.time_stamp })
    some(:link(link)) => {
      @scene.pinch(link, place_of(event))
      @holder = :pointer(event.id)
    }
    none => {}
  }
}

pub fn move(event: PointerEvent) {
  if @holder == :pointer(event.id) {
    pull_to(place_of(event))
  } else if @scene.grip is none and not event.touch {
    @aim = :mouse(place_of(event))
  }
}

pub fn leave() { @aim = :nowhere }

pub fn release(event: PointerEvent) {
  if @holder == :pointer(event.id) { let_go() }
}

pub fn cancel(event: PointerEvent) {
  if @holder == :pointer(event.id) { drop_grip() }
}

fn links_held() -> Int { @scene.held_piece()?.size() else 0 }

fn pull_to(hand: Point) {
  before = links_held()
  @scene.pull_to(hand)
  if links_held() / links_per_creak != before / links_per_creak { sound.creak(links_held()) }
}

fn let_go() {
  @holder = :keys
  if @scene.let_go() is some(piece) { sound.twang(piece.size()) }
}

pub fn drop_grip() {
  @holder = :keys
  if @aim is :kite(_) { @aim = :nowhere }
  @scene.drop_grip()
}

// What an arrow key does. A direction is -1 for left and 1 for right.
pub type Arrow = pinch(direction: Int) | stretch | fling | choose_kite(direction: Int)

pub fn press_arrow(arrow: Arrow) {
  if @holder != :keys { return }
  match arrow {
    :pinch(direction) => pinch_next_part(direction)
    :stretch => stretch_by_key()
    :fling => let_go()
    :choose_kite(direction) => choose_next_kite(direction)
  }
}

// Goes left or right to the next part that's still standing.
fn pinch_next_part(direction: Int) {
  @aim = :nowhere
  for _ in Part.all {
    @part = Part.all[(Int(@part) + direction).floor_mod(Part.all.size)]
    if @scene.pinch_part(@part) { return }
  }
}

fn stretch_by_key() {
  if @scene.grip is none { pinch_next_part(1) }
  if @scene.grip is some(grip) { pull_to(grip.hand + stretch_per_key) }
}

// Goes to the kite that's tied next to the left or the right.
fn choose_next_kite(direction: Int) {
  knots = flying_knots().sorted_by(knot => (direction * arms[knot], direction * knot))
  if knots.is_empty() { return }
  @scene.drop_grip()
  chosen = knots.find_where(knot => @aim == :kite(knot)) else -1
  @aim = :kite(knots[(chosen + 1) % knots.size])
}

fn reel(knot: Int) {
  @scene.reel(knot)
  sound.reel()
}

fn reel_by_click(knot: Int, click: Click) {
  @reeling_clicks.retain(earlier => click.ms - earlier.ms <= double_click_ms)
  if @reeling_clicks.any(earlier => earlier.at.distance_to(click.at) <= double_click_pixels) {
    return
  }

  @reeling_clicks.push(click)
  reel(knot)
}

// The knots of the kites that aren't on their way home, from the oldest to the newest.
fn flying_knots() -> List<Int> {
  @scene.fleet.kites.filter_map(kite => if kite.is_flying() { Int(kite.piece.knot) } else { none })
}

pub fn reel_by_key() {
  knots = flying_knots()
  if @aim is :kite(chosen) and knots.has(chosen) {
    reel(chosen)
  } else if knots.last() is some(newest) {
    reel(newest)
  }
}

pub fn reel_all() {
  if @scene.fleet.kites.any(kite => kite.is_flying()) { sound.reel() }
  @scene.reel_all()
}

pub fn fly_again() {
  if not @scene.can_fly_again() { return }

  // A whole fleet gets one twang, since one for each kite would be far too loud.
  sound.twang(@scene.fleet.on_offer().sum(kite => kite.piece.size()))
  drop_grip()
  @scene.fly_again()
}

// A button that's let go in another window is never reported.
task drop_grip_on_blur {
  loop {
    await Window.wait_for(["blur"])
    drop_grip()
  }
}
