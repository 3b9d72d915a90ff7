// The whole toy as one value. It joins the rules to the shapes, and knows nothing of the browser.
import ../rules/balance { Balance, the_same_kites_balance_alike }
import ../rules/classroom { Classroom, all_follow_the_floor }
import ../rules/course { Course, a_step_runs_its_course, runs_its_course }
import ../rules/flight { Flight, Phase, counts_the_mornings, follows_the_balance }
import ../rules/tube { Piece, Tube }
import ../rules/weather as weathers { Weather }
import ../rules/wobble { StepMs, Wobble, max_step_ms }
import ./blueprint { Part, arms, schoolhouse }
import ./camera { Camera }
import ./drawn_flight { DrawnFlight }
import ./fleet {
  Fleet, a_fling_costs_the_kites_at_stake, flying_again_undoes_a_reeling, has_flown_again,
  has_moved_on, is_all_reeled, is_reeled_at, perch_among, remembers, time_adds_up,
}
import ./geometry { Point, middle_of, point }
import ./grip { Grip }
import ./kite { Kite, Throw }
import ./news { News }
import ./poise { Poise }
import ./posture { Posture, Tug }
import ./sky { Sky }

part scene/moves, scene/time, scene/proofs

// A bulge that has been let go, and is shivering away.
data Twang { tug: Tug, wobble: Wobble = Wobble.plucked() }

// A count that only proofs keep. As spec data it has no limit, where an Int could overflow.
spec data Tally { count: Int }

pub type Scene {
  pub sky: Sky = Sky {},
  pub readonly fleet: Fleet,
  pub readonly poise: Poise,
  pub readonly flight: Flight = Flight(),
  pub readonly drawn: DrawnFlight = DrawnFlight {},
  pub readonly classroom: Classroom = Classroom(),
  pub readonly grip: Grip? = none,
  pub readonly news: News? = none,
  twangs: List<Twang> = [],

  // How many edges between layers it has crossed. Each one rocks the school anew, so the claims
  // that the rocking ends have to know of any. Comparing layers would miss an edge crossed there
  // and back.
  changes_of_air: ProofOnly<Tally> = proof_only(Tally { count: 0 }),
}
  // The tube is always the whole of the blueprint's, and the balance is always that of the tube.
  claim @fleet.tube.standing.size == arms.size
  claim @poise.balance == Balance.of(@fleet.tube, arms, @flight.weather())
  claim @poise.balance_above == Balance.of(@fleet.tube, arms, @flight.weather_above())
  // A twang that has died away is forgotten.
  claim every twang in @twangs { not twang.wobble.is_still() }
  // A hand can only hold tube that's still in the building.
  claim if @grip is some(held) { @fleet.tube.is_standing(held.knot) }
  // Pinching, pulling and putting back make no kite, and disturb none.
  claim every method except [let_go, launch, reel, reel_all, fly_again, fit_to, advance, step] {
    identical(@fleet, old @fleet)
  }
  // The last reeling outlasts any fling, any wait and a new morning.
  claim every method except [reel, reel_all, fly_again] {
    identical(@fleet.last_reeled, old @fleet.last_reeled)
  }
  // Neither time nor reeling moves the hand.
  claim every method except [pinch, pinch_part, pull_to, carry_grip, drop_grip, let_go, fly_again] {
    identical(@grip, old @grip)
  }
  // Only a new kite or the passing of time touches the rocking.
  claim every method except [let_go, launch, fly_again, advance, step, move_school] {
    @poise.rocking == old @poise.rocking
  }
  // Only time moves the school and its class.
  claim every method except [advance, step, move_school] {
    @flight == old @flight and @classroom == old @classroom
  }

pub fn Scene.new() -> Scene {
  fleet = Fleet(schoolhouse.links.size)
  Scene { poise: Poise.at_rest(fleet.tube, Flight()), fleet }
}

// Kites that shared a wide sky would pile up in a tall one, so they move as a phone is turned.
pub fn Scene.fit_to(edit self, camera: Camera) {
  claim @fleet.tube == old @fleet.tube
  claim every i, kite in old @fleet.kites {
    identical(@fleet.kites[i], Kite { ..kite, perch: @fleet.kites[i].perch })
  }

  must_move =
    camera.origin() != @sky.camera.origin() and (camera.is_tall() or @sky.camera.is_tall())
  @sky.camera = camera
  if must_move { @fleet.perch_again(@sky) }
}

pub fn Scene.phase(self) -> Phase { @flight.phase(@poise.balance, @poise.balance_above) }

pub fn Scene.angle(self) -> F64 { (F64(@poise.rocking.tilt()) / 100.0).to_radians() }

pub fn Scene.posture(self) -> Posture {
  var tugs = @twangs.map(twang => Tug { ..twang.tug, by: twang.tug.by * twang.wobble.swing(230.0) })
  if @grip is some(held) { tugs.push(held.tug()) }
  Posture(@angle(), @drawn.looseness, tugs)
}
