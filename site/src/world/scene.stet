// The whole toy as one value. It joins the rules to the shapes, and knows nothing of the browser.
import ../rules/balance { Balance, the_same_kites_balance_alike }
import ../rules/classroom { Classroom, all_follow_the_floor }
import ../rules/course { Course, a_step_runs_its_course, runs_its_course }
import ../rules/flight { Flight, Phase, counts_the_mornings, follows_the_balance }
import ../rules/rocking { Rocking }
import ../rules/tube { Piece, Tube }
import ../rules/weather as weathers { Weather }
import ../rules/wobble { StepMs, Wobble, max_step_ms }
import ./blueprint { Part, arms, schoolhouse }
import ./camera { Camera }
import ./fleet {
  Fleet, a_fling_costs_the_kites_at_stake, flying_again_undoes_a_reeling, has_flown_again,
  has_moved_on, is_all_reeled, is_reeled_at, perch_among, remembers, time_adds_up,
}
import ./geometry { Point, middle_of, mix, point }
import ./grip { Grip }
import ./kite { Kite, Throw }
import ./posture { Posture, Tug }
import ./sky { Sky }

part scene/proofs

const strongest_recoil = 260.0
const camera_lag_ms = 350.0
const news_ms = 4000

// A bulge that has been let go, and is shivering away.
data Twang { tug: Tug, wobble: Wobble = Wobble.plucked() }

// Flying again has just left so many kites home.
pub data News { kites_left_home: Int, age_ms: Int = 0 }

// A thing that can be taken hold of.
pub type Target = link(Int) | kite(knot: Int)

spec data Tally { count: Int }

pub type Scene {
  pub sky: Sky = Sky {},
  pub readonly fleet: Fleet,

  // How the kites balance the school in the weather that it's in, and in that of the next layer up.
  pub readonly balance: Balance,
  balance_above: Balance,

  pub readonly flight: Flight = Flight(),
  pub readonly classroom: Classroom = Classroom(),
  pub readonly grip: Grip? = none,
  pub readonly news: News? = none,

  // These follow the flight's altitude, layer and strain a little late, so that nothing starts
  // with a jerk.
  pub readonly height: F64 = 0.0,
  pub readonly layer: F64 = 0.0,
  pub readonly looseness: F64 = 0.0,

  rocking: Rocking = Rocking.resting_at(0),
  twangs: List<Twang> = [],

  // How many edges it has crossed.
  changes_of_air: ProofOnly<Tally> = proof_only(Tally { count: 0 }),
}
  // The tube is always the whole of the blueprint's, and the balance is always that of the tube.
  claim @fleet.tube.standing.size == arms.size
  claim @balance == Balance.of(@fleet.tube, arms, @flight.weather())
  claim @balance_above == Balance.of(@fleet.tube, arms, @flight.weather_above())
  // The school comes to rest at the tilt that its kites give it.
  claim @rocking.to == @balance.tilt
  // A twang that has died away is forgotten.
  claim every twang in @twangs { not twang.wobble.is_still() }
  // A hand can only hold tube that's still in the building.
  claim if @grip is some(held) { @fleet.tube.is_standing(held.knot) }
  // Pinching, pulling and putting back make no kite, and disturb none.
  claim every method except [let_go, launch, reel, reel_all, fly_again, fit_to, advance, step] {
    identical(@fleet, old @fleet)
  }
  // The last reeling outlasts any fling, any wait and a new morning.
  claim every method except [reel, reel_all, fly_again] {
    identical(@fleet.last_reeled, old @fleet.last_reeled)
  }
  // Neither time nor reeling moves the hand.
  claim every method except [pinch, pinch_part, pull_to, drop_grip, let_go, fly_again] {
    identical(@grip, old @grip)
  }
  // Only a new kite or the passing of time touches the rocking.
  claim every method except [let_go, launch, fly_again, advance, step, fly] {
    @rocking == old @rocking
  }
  // Only time moves the school and its class.
  claim every method except [advance, step, fly] {
    @flight == old @flight and @classroom == old @classroom
  }

pub fn Scene.new() -> Scene {
  fleet = Fleet(schoolhouse.links.size)
  Scene {
    balance: Balance.of(fleet.tube, arms, Flight().weather()),
    balance_above: Balance.of(fleet.tube, arms, Flight().weather_above()),
    fleet,
  }
}

// Kites that shared a wide sky would pile up in a tall one, so they move as a phone is turned.
pub fn Scene.fit_to(edit self, camera: Camera) {
  claim @fleet.tube == old @fleet.tube
  claim every i, kite in old @fleet.kites {
    identical(@fleet.kites[i], Kite { ..kite, perch: @fleet.kites[i].perch })
  }

  must_move =
    camera.origin() != @sky.camera.origin() and (camera.is_tall() or @sky.camera.is_tall())
  @sky.camera = camera
  if must_move { @fleet.perch_again(@sky) }
}

pub fn Scene.phase(self) -> Phase { @flight.phase(@balance, @balance_above) }

pub fn Scene.angle(self) -> F64 { (F64(@rocking.tilt()) / 100.0).to_radians() }

pub fn Scene.posture(self) -> Posture {
  var tugs = @twangs.map(twang => Tug { ..twang.tug, by: twang.tug.by * twang.wobble.swing(230.0) })
  if @grip is some(held) { tugs.push(held.tug()) }
  Posture(@angle(), @looseness, tugs)
}

// The nearest kite or link. Where a kite covers the building, a direct hit gets the tube.
pub fn Scene.target_at(self, at: Point, reach: F64) -> Target? {
  nearest = @link_near(at, reach)
  gap = nearest.map(link => @posture().joint(link).distance_to(at)) else reach
  if gap >= reach / 3.0 and @fleet.kite_at(at, gap, @sky) is some(knot) { return :kite(knot) }
  :link(try nearest)
}

// The standing link that's nearest to a point, if one is within reach.
fn Scene.link_near(self, at: Point, reach: F64) -> Int? {
  posture = @posture()
  var nearest: Int? = none, least = reach
  for link, is_standing in @fleet.tube.standing {
    if not is_standing { continue }
    distance = posture.joint(link).distance_to(at)
    if distance < least {
      nearest = link
      least = distance
    }
  }

  nearest
}

pub fn Scene.pinch(edit self, knot: Int, hand: Point) {
  claim if @fleet.tube.is_standing(knot) { @grip?.knot == knot } else { identical(self, old self) }

  if not @fleet.tube.is_standing(knot) { return }
  @grip = Grip { knot, start: hand, hand }
  @news = none
}

// Pinches what's left of a part, near its middle, and where it's lit if any of it is. Returns false
// if it has all gone.
pub fn Scene.pinch_part(edit self, part: Part) -> Bool {
  claim result
    == any i, link in schoolhouse.links { link.part == part and @fleet.tube.is_standing(i) }
  claim if result {
    @grip is some(held) and schoolhouse.links[held.knot].part == part
  }

  var left = List<Int>()
  for i, link in schoolhouse.links {
    if link.part == part and @fleet.tube.is_standing(i) { left.push(i) }
  }

  lit = left.filter(link => schoolhouse.links[link].is_lit)
  choices = if lit.is_empty() { left } else { lit }
  middle = middle_of(choices.map(link => schoolhouse.joints[link]))
  knot = choices.min_by(link => schoolhouse.joints[link].distance_to(middle)) else return false
  @pinch(knot, @posture().joint(knot))
  true
}

pub fn Scene.pull_to(edit self, hand: Point) {
  claim identical(@grip, (old @grip).map(held => Grip { ..held, hand }))

  if edit @grip is some(held) { held.hand = hand }
}

// The piece that would fly if the hand let go now.
pub fn Scene.held_piece(self) -> Piece? {
  held = try @grip
  if held.is_taut() { @fleet.tube.unravel(held.knot, held.links_wanted()) } else { none }
}

// How many of the kites on offer would lose tube if the hand let go now.
pub fn Scene.kites_at_stake(self) -> Int { @fleet.kites_at_stake(@held_piece() else return 0) }

// The balance that there would be if the hand let go now.
pub fn Scene.forecast(self) -> Balance? { @forecast_in(@flight.weather()) }

// While the school waits below an edge, the balance that it would have above if the hand let go.
pub fn Scene.forecast_above(self) -> Balance? {
  claim if @phase() == :waiting { result is not none and @flight.meters() % 80 == 79 }
  claim if result is not none {
    @phase() is :waiting | :stalled and not @balance_above.is_light()
  }

  if not (@balance.is_light() and @flight.is_barred(@balance_above)) { return none }
  @forecast_in(@flight.weather_above()) else @balance_above
}

fn Scene.forecast_in(self, weather: Weather) -> Balance? {
  piece = try @held_piece()
  var tube = copy @fleet.tube
  if tube.fling(piece) { Balance.of(tube, arms, weather) } else { none }
}

// Lets the tube spring back into place, with no kite.
pub fn Scene.drop_grip(edit self) {
  claim @grip is none

  held = @grip.take() else return
  pluck = Tug { ..held.tug(), by: point(3.0, 8.0) }
  @twangs.push(Twang { tug: if held.is_taut() { held.tug() } else { pluck } })
}

// Returns the piece that flew, if it had been stretched far enough.
pub fn Scene.let_go(edit self) -> Piece? {
  // A taut grip always makes one kite, which is tied at the link that was pinched.
  claim @grip is none
  claim (result is not none) == ((old @grip) is some(pinch) and pinch.is_taut())
  claim if result is some(flung) {
    flung.knot == (old @grip)?.knot and @fleet.tube.flown == old @fleet.tube.flown + [flung]
  } else {
    identical(@fleet, old @fleet) and @rocking == old @rocking
  }

  // The new kite stays out, and the others are left as they were.
  claim every i, kite in @fleet.kites {
    if i < old @fleet.kites.size {
      identical(kite, (old @fleet).kites[i])
    } else {
      kite.is_flying()
    }
  }

  // The forecast always comes true.
  claim old @forecast() == if result is none { none } else { some(@balance) }
  claim if old @forecast_above() is some(promised) { promised == @balance_above }

  // So does the warning: letting go takes just that many kites off offer.
  claim @fleet.on_offer().size == (old @fleet).on_offer().size - old @kites_at_stake()

  held = try @grip
  (loose, posture) = (@held_piece(), @posture())
  @drop_grip()
  if loose is some(piece) {
    @launch(held, piece, posture)
    proof a_fling_costs_the_kites_at_stake(old @fleet, @fleet, piece)
  }

  loose
}

fn Scene.launch(edit self, held: Grip, piece: Piece, posture: Posture) {
  require @grip is none

  joints = held.stretch(piece, posture).map(joint => joint - held.hand)
  recoil = (-held.pull()).limited_to(strongest_recoil)
  aim = point(1.5 * held.start.x + 0.8 * recoil.x, -600.0 + recoil.y)
  perch = perch_among(@fleet.kites, @sky, aim, piece)
  if @fleet.launch(piece, Throw { hand: held.hand, recoil, joints, aim }, perch) {
    reweigh(@fleet.tube, @flight, edit @balance, edit @balance_above, edit @rocking)
  }
}

pub fn Scene.reel(edit self, knot: Int) {
  claim is_reeled_at(old @fleet, @fleet, knot)
  claim remembers(
    old @fleet,
    @fleet,
    (old @fleet).kites.filter(kite => kite.piece.knot == knot and kite.is_flying()),
  )

  @fleet.reel(knot)
  @news = none
}

pub fn Scene.reel_all(edit self) {
  claim @fleet.tube == old @fleet.tube and every kite in @fleet.kites { not kite.is_flying() }
  claim is_all_reeled(old @fleet, @fleet)
  claim remembers(old @fleet, @fleet, (old @fleet).kites.filter(kite => kite.is_flying()))

  @fleet.reel_all()
  @news = none
}

pub fn Scene.can_fly_again(self) -> Bool { not @fleet.on_offer().is_empty() }

pub fn Scene.fly_again(edit self) {
  claim has_flown_again(old @fleet, @fleet)
  claim if old @can_fly_again() { @grip is none } else { identical(self, old self) }
  claim not @can_fly_again()

  // The news counts every kite that was reeled and hasn't gone back up.
  claim if old @can_fly_again() {
    missing = (old @fleet).last_reeled.size - (@fleet.kites.size - (old @fleet).kites.size)
    if missing == 0 { @news is none } else { @news?.kites_left_home == missing }
  }

  offer = @fleet.on_offer()
  if offer.is_empty() { return }
  kites_left_home = @fleet.last_reeled.size - offer.size
  @news = if kites_left_home > 0 { News { kites_left_home } } else { none }
  @drop_grip()
  @fleet.fly_again(@posture(), @sky)
  reweigh(@fleet.tube, @flight, edit @balance, edit @balance_above, edit @rocking)

  // The building twangs as it did when a hand let each kite go.
  for kite in offer {
    held = Grip { knot: kite.piece.knot, start: Point {}, hand: -kite.throw.recoil }
    @twangs.push(Twang { tug: held.tug() })
  }
}

fn reweigh(
  tube: Tube,
  at: Flight,
  edit balance: Balance,
  edit above: Balance,
  edit rocking: Rocking,
) {
  balance = Balance.of(tube, arms, at.weather())
  above = Balance.of(tube, arms, at.weather_above())
  rocking.tip_to(balance.tilt)
}

pub fn Scene.advance(edit self, ms: Int) {
  require ms >= 0
  claim has_moved_on(old @fleet, @fleet, ms)
  claim settles_for(old self, self, ms)
  claim drifts_for(old self, self, ms)

  var done = 0
  while done < ms {
    // The kites have moved on by the time that has passed so far.
    invariant 0 <= done <= ms and has_moved_on(old @fleet, @fleet, done)

    // The wobbles and the school are that much nearer to rest.
    invariant settles_for(old self, self, done) and drifts_for(old self, self, done)

    step_ms = min(ms - done, max_step_ms)
    spec before = @fleet
    @step(step_ms)

    // This step and those before it add up to one longer wait.
    proof time_adds_up(old @fleet, before, @fleet, done, step_ms)
    done += step_ms
  }
}

fn Scene.step(edit self, ms: StepMs) {
  claim has_moved_on(old @fleet, @fleet, ms)
  claim settles_for(old self, self, ms)
  claim drifts_for(old self, self, ms)

  // Only a kite that gets home, or a new layer, keeps the rocking from dying down.
  claim if @fleet.kites.size == old @fleet.kites.size and @flight.layer() == old @flight.layer() {
    rocks_less(old self, self, ms)
  }

  // The class slides by the tilt that's drawn, and not by the one that the school is swinging to.
  claim all_follow_the_floor(old @classroom, @classroom, @rocking, ms)

  // The school flies by the kites that it has now, in the weather that it was in.
  claim follows_the_balance(
    old @flight,
    @flight,
    Balance.of(@fleet.tube, arms, old @flight.weather()),
    Balance.of(@fleet.tube, arms, old @flight.weather_above()),
    ms,
  )
  claim counts_the_mornings(old @flight, @flight)

  // It never climbs to where it's too heavy to stay.
  claim if @flight.altitude > old @flight.altitude { @balance.lift >= @balance.weight }

  kites_before = @fleet.kites.size
  @fleet.advance(ms)
  if @fleet.kites.size != kites_before {
    reweigh(@fleet.tube, @flight, edit @balance, edit @balance_above, edit @rocking)
  }

  @fly(ms)
  @sky.weather = @flight.weather()
  @rocking.advance(ms)
  @classroom.advance(ms, @rocking)
  for edit twang in @twangs { twang.wobble.advance(ms) }
  @twangs.retain(twang => not twang.wobble.is_still())
  if edit @news is some(news) { news.age_ms += ms }
  if @news?.age_ms is some(age) and age >= news_ms { @news = none }

  catching_up = F64(ms) / camera_lag_ms
  @height = mix(@height, F64(@flight.altitude) / 1000.0, catching_up)
  @layer = mix(@layer, F64(@flight.layer()), catching_up)
  @looseness = mix(@looseness, F64(@flight.strain_ms) / F64(flight.tearing_ms), catching_up)
}

fn Scene.fly(edit self, ms: StepMs) {
  claim follows_the_balance(old @flight, @flight, old @balance, old @balance_above, ms)
  claim counts_the_mornings(old @flight, @flight)
  claim runs_its_course((old self).course(), @course(), ms)

  // Only a change of air rocks the school, and one that has stopped meets none.
  claim if @flight.layer() == old @flight.layer() {
    @rocking == old @rocking and @changes_of_air.count == old @changes_of_air.count
  } else {
    @changes_of_air.count > old @changes_of_air.count and not (old self).course().has_stopped()
  }

  claim identical(@twangs, old @twangs) and identical(@classroom, old @classroom)

  before = copy @flight
  @flight.advance(ms, @balance, @balance_above)
  if @flight.layer() != before.layer() {
    @changes_of_air = proof_only(Tally { count: @changes_of_air.count + 1 })
    reweigh(@fleet.tube, @flight, edit @balance, edit @balance_above, edit @rocking)
  } else if @flight.morning != before.morning {
    // The street is calm on every morning, so only the air above is new.
    @balance_above = Balance.of(@fleet.tube, arms, @flight.weather_above())
  }

  // The kites are the same on both sides of an edge, so the school goes on the way it was going.
  proof a_step_runs_its_course((old self).course(), @course(), ms)
}
