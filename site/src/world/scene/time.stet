// What the passing of time does to the scene.
part of scene

pub fn Scene.advance(edit self, ms: Int) {
  require ms >= 0
  claim has_moved_on(old @fleet, @fleet, ms)
  claim settles_for(old self, self, ms)
  claim drifts_for(old self, self, ms)

  var done = 0
  while done < ms {
    // The kites have moved on by the time that has passed so far.
    invariant 0 <= done <= ms and has_moved_on(old @fleet, @fleet, done)

    // The wobbles and the school are that much nearer to rest.
    invariant settles_for(old self, self, done) and drifts_for(old self, self, done)

    step_ms = min(ms - done, max_step_ms)
    spec before = @fleet
    @step(step_ms)

    // This step and those before it add up to one longer wait.
    proof time_adds_up(old @fleet, before, @fleet, done, step_ms)
    done += step_ms
  }
}

fn Scene.step(edit self, ms: StepMs) {
  claim has_moved_on(old @fleet, @fleet, ms)
  claim settles_for(old self, self, ms)
  claim drifts_for(old self, self, ms)

  // Only a kite that gets home, or a new layer, keeps the rocking from dying down.
  claim if @fleet.kites.size == old @fleet.kites.size and @flight.layer() == old @flight.layer() {
    rocks_less(old self, self, ms)
  }

  // The class slides by the tilt that's drawn, and not by the one that the school is swinging to.
  claim all_follow_the_floor(old @classroom, @classroom, @poise.rocking, ms)

  // The school flies by the kites that it has now, in the weather that it was in.
  claim follows_the_balance(
    old @flight,
    @flight,
    Balance.of(@fleet.tube, arms, old @flight.weather()),
    Balance.of(@fleet.tube, arms, old @flight.weather_above()),
    ms,
  )
  claim counts_the_mornings(old @flight, @flight)

  // It never climbs to where it's too heavy to stay.
  claim if @flight.altitude > old @flight.altitude { @poise.balance.lift >= @poise.balance.weight }

  kites_before = @fleet.kites.size
  @fleet.advance(ms)
  if @fleet.kites.size != kites_before { @poise.reweigh(@fleet.tube, @flight) }

  @move_school(ms)
  @sky.weather = @flight.weather()
  @poise.advance(ms)
  @classroom.advance(ms, @poise.rocking)
  for edit twang in @twangs { twang.wobble.advance(ms) }
  @twangs.retain(twang => not twang.wobble.is_still())
  @news = @news?.after(ms)
  @drawn.follow(@flight, ms)
}

fn Scene.move_school(edit self, ms: StepMs) {
  claim follows_the_balance(old @flight, @flight, old @poise.balance, old @poise.balance_above, ms)
  claim counts_the_mornings(old @flight, @flight)
  claim runs_its_course((old self).course(), @course(), ms)

  // Only a change of air rocks the school, and one that has stopped meets none.
  claim if @flight.layer() == old @flight.layer() {
    @poise.rocking == old @poise.rocking and @changes_of_air.count == old @changes_of_air.count
  } else {
    @changes_of_air.count > old @changes_of_air.count and not (old self).course().has_stopped()
  }

  claim identical(@twangs, old @twangs) and identical(@classroom, old @classroom)

  before = copy @flight
  @flight.advance(ms, @poise.balance, @poise.balance_above)
  if @flight.layer() != before.layer() {
    @changes_of_air = proof_only(Tally { count: @changes_of_air.count + 1 })
    @poise.reweigh(@fleet.tube, @flight)
  } else if @flight.morning != before.morning {
    // The street is calm on every morning, so only the air above is new.
    @poise.reweigh_above(@fleet.tube, @flight)
  }

  // The kites are the same on both sides of an edge, so the school goes on the way it was going.
  proof a_step_runs_its_course((old self).course(), @course(), ms)
}
