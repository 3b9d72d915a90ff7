// What a person can do to the scene: pinch, stretch, fling, reel in and fly again.
part of scene

const strongest_recoil = 260.0

// A thing that can be taken hold of.
pub type Target = link(Int) | kite(knot: Int)

// The nearest kite or link. Where a kite covers the building, a direct hit gets the tube.
pub fn Scene.target_at(self, at: Point, reach: F64) -> Target? {
  nearest = @link_near(at, reach)
  gap = nearest.map(link => @posture().joint(link).distance_to(at)) else reach
  if gap >= reach / 3.0 and @fleet.kite_at(at, gap, @sky) is some(knot) { return :kite(knot) }
  :link(try nearest)
}

// The standing link that's nearest to a point, if one is within reach.
fn Scene.link_near(self, at: Point, reach: F64) -> Int? {
  posture = @posture()
  var nearest: Int? = none, least = reach
  for link, is_standing in @fleet.tube.standing {
    if not is_standing { continue }
    distance = posture.joint(link).distance_to(at)
    if distance < least {
      nearest = link
      least = distance
    }
  }

  nearest
}

pub fn Scene.pinch(edit self, knot: Int, hand: Point) {
  claim if @fleet.tube.is_standing(knot) { @grip?.knot == knot } else { identical(self, old self) }

  if not @fleet.tube.is_standing(knot) { return }
  @grip = Grip { knot, start: hand, hand }
  @news = none
}

// Pinches what's left of a part, near its middle, and where it's lit if any of it is. Returns false
// if it has all gone.
pub fn Scene.pinch_part(edit self, part: Part) -> Bool {
  claim result
    == any i, link in schoolhouse.links { link.part == part and @fleet.tube.is_standing(i) }
  claim if result {
    @grip is some(held) and schoolhouse.links[held.knot].part == part
  }

  var left = List<Int>()
  for i, link in schoolhouse.links {
    if link.part == part and @fleet.tube.is_standing(i) { left.push(i) }
  }

  lit = left.filter(link => schoolhouse.links[link].is_lit)
  choices = if lit.is_empty() { left } else { lit }
  middle = middle_of(choices.map(link => schoolhouse.joints[link]))
  knot = choices.min_by(link => schoolhouse.joints[link].distance_to(middle)) else return false
  @pinch(knot, @posture().joint(knot))
  true
}

pub fn Scene.pull_to(edit self, hand: Point) {
  claim identical(@grip, (old @grip).map(held => Grip { ..held, hand }))

  if edit @grip is some(held) { held.hand = hand }
}

// Moves the hand along with the link that it pinched, and keeps its pull.
pub fn Scene.carry_grip(edit self) {
  claim @grip?.knot == (old @grip)?.knot
  claim identical(self, Scene { ..old self, grip: @grip })

  held = @grip else return
  start = @posture().joint(held.knot)
  @grip = Grip { knot: held.knot, start, hand: start + held.pull() }
}

// The piece that would fly if the hand let go now.
pub fn Scene.held_piece(self) -> Piece? {
  held = try @grip
  if held.is_taut() { @fleet.tube.unravel(held.knot, held.links_wanted()) } else { none }
}

// How many of the kites on offer would lose tube if the hand let go now.
pub fn Scene.kites_at_stake(self) -> Int { @fleet.kites_at_stake(@held_piece() else return 0) }

// The balance that there would be if the hand let go now.
pub fn Scene.forecast(self) -> Balance? { @forecast_in(@flight.weather()) }

// While the school waits below an edge, the balance that it would have above if the hand let go.
pub fn Scene.forecast_above(self) -> Balance? {
  claim if @phase() == :waiting { result is not none and @flight.meters() % 80 == 79 }
  claim if result is not none {
    @phase() is :waiting | :stalled and not @poise.balance_above.is_light()
  }

  if not (@poise.balance.is_light() and @flight.is_barred(@poise.balance_above)) { return none }
  @forecast_in(@flight.weather_above()) else @poise.balance_above
}

fn Scene.forecast_in(self, weather: Weather) -> Balance? {
  piece = try @held_piece()
  var tube = copy @fleet.tube
  if tube.fling(piece) { Balance.of(tube, arms, weather) } else { none }
}

// Lets the tube spring back into place, with no kite.
pub fn Scene.drop_grip(edit self) {
  claim @grip is none

  held = @grip.take() else return
  pluck = Tug { ..held.tug(), by: point(3.0, 8.0) }
  @twangs.push(Twang { tug: if held.is_taut() { held.tug() } else { pluck } })
}

// Returns the piece that flew, if it had been stretched far enough.
pub fn Scene.let_go(edit self) -> Piece? {
  // A taut grip always makes one kite, which is tied at the link that was pinched.
  claim @grip is none
  claim (result is not none) == ((old @grip) is some(pinch) and pinch.is_taut())
  claim if result is some(flung) {
    flung.knot == (old @grip)?.knot and @fleet.tube.flown == old @fleet.tube.flown + [flung]
  } else {
    identical(@fleet, old @fleet) and @poise.rocking == old @poise.rocking
  }

  // The new kite stays out, and the others are left as they were.
  claim every i, kite in @fleet.kites {
    if i < old @fleet.kites.size {
      identical(kite, (old @fleet).kites[i])
    } else {
      kite.is_flying()
    }
  }

  // The forecast always comes true.
  claim old @forecast() == if result is none { none } else { some(@poise.balance) }
  claim if old @forecast_above() is some(promised) { promised == @poise.balance_above }

  // So does the warning: letting go takes just that many kites off offer.
  claim @fleet.on_offer().size == (old @fleet).on_offer().size - old @kites_at_stake()

  held = try @grip
  (loose, posture) = (@held_piece(), @posture())
  @drop_grip()
  if loose is some(piece) {
    @launch(held, piece, posture)
    proof a_fling_costs_the_kites_at_stake(old @fleet, @fleet, piece)
  }

  loose
}

fn Scene.launch(edit self, held: Grip, piece: Piece, posture: Posture) {
  require @grip is none

  joints = held.stretch(piece, posture).map(joint => joint - held.hand)
  recoil = (-held.pull()).limited_to(strongest_recoil)
  aim = point(1.5 * held.start.x + 0.8 * recoil.x, -600.0 + recoil.y)
  perch = perch_among(@fleet.kites, @sky, aim, piece)
  if @fleet.launch(piece, Throw { hand: held.hand, recoil, joints, aim }, perch) {
    @poise.reweigh(@fleet.tube, @flight)
  }
}

pub fn Scene.reel(edit self, knot: Int) {
  claim is_reeled_at(old @fleet, @fleet, knot)
  claim remembers(
    old @fleet,
    @fleet,
    (old @fleet).kites.filter(kite => kite.piece.knot == knot and kite.is_flying()),
  )

  @fleet.reel(knot)
  @news = none
}

pub fn Scene.reel_all(edit self) {
  claim @fleet.tube == old @fleet.tube and every kite in @fleet.kites { not kite.is_flying() }
  claim is_all_reeled(old @fleet, @fleet)
  claim remembers(old @fleet, @fleet, (old @fleet).kites.filter(kite => kite.is_flying()))

  @fleet.reel_all()
  @news = none
}

pub fn Scene.can_fly_again(self) -> Bool { not @fleet.on_offer().is_empty() }

pub fn Scene.fly_again(edit self) {
  claim has_flown_again(old @fleet, @fleet)
  claim if old @can_fly_again() { @grip is none } else { identical(self, old self) }
  claim not @can_fly_again()

  // The news counts every kite that was reeled and hasn't gone back up.
  claim if old @can_fly_again() {
    missing = (old @fleet).last_reeled.size - (@fleet.kites.size - (old @fleet).kites.size)
    if missing == 0 { @news is none } else { @news?.kites_left_home == missing }
  }

  offer = @fleet.on_offer()
  if offer.is_empty() { return }
  kites_left_home = @fleet.last_reeled.size - offer.size
  @news = if kites_left_home > 0 { News { kites_left_home } } else { none }
  @drop_grip()
  @fleet.fly_again(@posture(), @sky)
  @poise.reweigh(@fleet.tube, @flight)

  // The building twangs as it did when a hand let each kite go.
  for kite in offer {
    held = Grip { knot: kite.piece.knot, start: Point {}, hand: -kite.throw.recoil }
    @twangs.push(Twang { tug: held.tug() })
  }
}
