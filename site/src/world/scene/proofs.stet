// What the claims about the passing of time mean, and the claims that span many moves or frames.
// The page runs none of this.
part of scene

spec fn Scene.keeps_its_kites(self) -> Bool {
  every kite in @fleet.kites { kite.is_flying() }
}

spec fn Scene.course(self) -> Course {
  Course { flight: @flight, here: @poise.balance, above: @poise.balance_above }
}

// No twang or kite has more than `ms` to wobble. Nor has the rocking that a kite will start as it
// gets home.
spec fn Scene.settles_within(self, ms: Int) -> Bool {
  (every twang in @twangs { twang.wobble.ends_within(ms) }) and every kite in @fleet.kites {
    kite.wobble.ends_within(ms) and (kite.is_flying() or kite.is_home_within(ms - 3000))
  }
}

// Every wobble is `ms` nearer to its end, except that a change of air rocks the school anew.
spec fn settles_for(before: Scene, after: Scene, ms: Int) -> Bool {
  changes = after.changes_of_air.count - before.changes_of_air.count
  changes >= 0 and every left in 0..=3700 {
    if before.settles_within(left) {
      after.settles_within(max(left - ms, 0))
        and if changes == 0 and before.poise.rocking.wobble.ends_within(left) {
          after.poise.rocking.wobble.ends_within(max(left - ms, 0))
        }
    }
  }
}

// The rocking is `ms` nearer to its end.
spec fn rocks_less(before: Scene, after: Scene, ms: Int) -> Bool {
  after.poise.rocking.wobble.age_ms == min(before.poise.rocking.wobble.age_ms + ms, 3000)
}

// The last edge that it crosses may leave it rocking for three seconds.
spec fn Scene.most_ms_to_rest(self) -> Int {
  if @course().has_stopped() { return 3000 - @poise.rocking.wobble.age_ms }
  @course().most_ms_to_stop() + 3000
}

// Unless a kite is on its way home, time changes no kite, and the school goes one way toward rest.
spec fn drifts_for(before: Scene, after: Scene, ms: Int) -> Bool {
  if not before.keeps_its_kites() { return true }
  after.keeps_its_kites()
    and identical(after.fleet.tube, before.fleet.tube)
    and runs_its_course(before.course(), after.course(), ms)
    and after.most_ms_to_rest() <= max(before.most_ms_to_rest() - ms, 0)
    and if after.flight.layer() == before.flight.layer() { rocks_less(before, after, ms) }
}

// Left alone for three seconds, in frames of any length, every wobble is over. A kite that's on its
// way home may add 700 ms.
fn Scene.after_frames(take self, frames: [u16]) -> Scene {
  spec needed = if every kite in (old @fleet).kites { kite.is_flying() } { 3000 } else { 3700 }
  claim if frames.sum(ms => Int(ms)) >= needed {
    (result.poise.rocking.tilt() == result.poise.balance.tilt
        or result.changes_of_air.count > old @changes_of_air.count)
      and result.twangs.is_empty()
      and every kite in result.fleet.kites { kite.is_flying() and kite.wobble.is_still() }
  }

  // Three seconds with the same kites in the same layer end the rocking, wherever it's going.
  claim if (old self).keeps_its_kites()
      and result.flight.layer() == old @flight.layer()
      and frames.sum(ms => Int(ms)) >= 3000 {
    result.poise.rocking.wobble.is_still()
      and result.poise.rocking.tilt() == result.poise.balance.tilt
  }

  // In any weather and with any kites, the school is at rest within 104 seconds.
  claim if (old self).keeps_its_kites() and frames.sum(ms => Int(ms)) >= 104_000 {
    result.course().has_stopped() and result.poise.rocking.wobble.is_still()
  }

  // From then on, it keeps one height and one tilt.
  claim if (old self).keeps_its_kites()
      and (old self).course().has_stopped()
      and (old @poise.rocking).wobble.is_still() {
    result.flight.altitude == old @flight.altitude
      and result.poise.rocking.tilt() == old @poise.balance.tilt
  }

  prove @settles_within(needed)
  for at, frame in frames {
    invariant settles_for(old self, self, frames[..at].sum(ms => Int(ms)))
    invariant drifts_for(old self, self, frames[..at].sum(ms => Int(ms)))

    @advance(frame)
  }

  self
}

// Reeling in the kite at `knot`, or else all of them, and flying again once they're home gives the
// same balance in any weather.
fn Scene.flies_again_alike(take self, knot: Int?, frames: [u16], weather: Weather) -> Bool {
  proved require @keeps_its_kites() and frames.sum(ms => Int(ms)) >= 700
  proved require any kite in @fleet.kites { knot is none or kite.piece.knot == knot }
  claim result

  at_first = Balance.of(@fleet.tube, arms, weather)
  if knot is some(chosen) { @reel(chosen) } else { @reel_all() }
  spec reeled = @fleet
  for at, frame in frames {
    invariant has_moved_on(reeled, @fleet, frames[..at].sum(ms => Int(ms)))

    spec before = @fleet
    @advance(frame)
    proof time_adds_up(reeled, before, @fleet, frames[..at].sum(ms => Int(ms)), frame)
  }

  spec home = @fleet
  @fly_again()

  // The same pieces are out again.
  proof flying_again_undoes_a_reeling(reeled, home, @fleet, frames.sum(ms => Int(ms)))

  // Their order makes no difference.
  proof the_same_kites_balance_alike(@fleet.tube, old @fleet.tube, arms, weather)
  Balance.of(@fleet.tube, arms, weather) == at_first
}
