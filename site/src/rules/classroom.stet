// The children and their desks slide along the floor when it tilts. Places are in thousandths of a
// drawing unit from the middle of the room, and speeds are in those per second.
import ./rocking { Rocking }
import ./wobble { StepMs }

// In drawing units, how far each wall is from the middle, and how far a rider reaches to each side.
pub const wall = 200
pub const rider_reach = 22

const farthest = (wall - rider_reach) * 1000
const top_speed = 500_000
const walking_speed = 70_000

pub type Place = Int where -farthest <= it <= farthest
type Speed = Int where -top_speed <= it <= top_speed

// A rider stops at `leftmost` and `rightmost`, which leave room for those who are nearer the wall.
pub type Rider {
  pub readonly place: Place,
  pub readonly speed: Speed = 0,
  seat: Place,
  leftmost: Place,
  rightmost: Place,
}
  // Nobody can be anywhere but wholly between the walls.
  claim @place.abs() + rider_reach * 1000 <= wall * 1000
  claim @leftmost <= @place <= @rightmost and @leftmost <= @seat <= @rightmost

// What the floor, as it's drawn, does to a rider in one step.
pub spec fn follows_the_floor(before: Rider, after: Rider, floor: Rocking) -> Bool {
  tilt = floor.tilt()
  if tilt.abs() <= 300 and floor.stays_level() { return walks_to_seat(before, after) }

  // Nobody starts to slide uphill, or gains speed that way except by bouncing at the bottom.
  (if tilt >= 0 and before.speed >= 0 { after.place >= before.place })
    and (if tilt <= 0 and before.speed <= 0 { after.place <= before.place })
    and (if tilt >= 0 {
      after.speed >= before.speed or after.place == after.rightmost
    })
    and (if tilt <= 0 { after.speed <= before.speed or after.place == after.leftmost })
    // On a crooked floor, everybody gathers speed downhill until they get to the bottom.
    and (if tilt > 300 {
      after.speed >= min(before.speed + 100, 500_000) or after.place == after.rightmost
    })
    and (if tilt < -300 {
      after.speed <= max(before.speed - 100, -500_000) or after.place == after.leftmost
    })
}

spec fn walks_to_seat(before: Rider, after: Rider) -> Bool {
  (after.place - before.seat).abs() <= max((before.place - before.seat).abs() - 1, 1)
}

// A rider goes as far as its speed takes it, unless it gets to an end. It bounces back from there
// with at most a third of the speed that it had, or gained in this step.
spec fn moves_at_its_speed(before: Rider, after: Rider, ms: Int) -> Bool {
  bounce = (before.speed.abs() + 600 * ms) / 3
  after.place == before.place + after.speed * ms / 1000
    or (after.place == after.leftmost or after.place == after.rightmost)
      and after.speed.abs() <= bounce
      and (after.place - before.place).abs() <= 500 * ms
}

// On a crooked or rocking floor a rider slides, and on a level one it shuffles back to its seat.
pub fn Rider.advance(edit self, ms: StepMs, floor: Rocking) {
  claim follows_the_floor(old self, self, floor)
  claim moves_at_its_speed(old self, self, ms)
  claim identical(self, Rider { ..old self, place: @place, speed: @speed })

  @speed = if not floor.stays_level() {
    (@speed + floor.tilt() * ms / 3).clamp(-top_speed, top_speed)
  } else {
    ((@seat - @place) * 1000 / ms).clamp(-walking_speed, walking_speed)
  }

  unhindered = @place + @speed * ms / 1000
  @place = unhindered.clamp(@leftmost, @rightmost)
  if @place != unhindered { @speed = rebound(@speed) }
}

fn rebound(speed: Speed) -> Speed {
  if speed.abs() > walking_speed { -speed / 3 } else { 0 }
}

pub type Classroom { pub readonly children: List<Rider>, pub readonly desks: List<Rider> }
  // Nobody and nothing is ever lost.
  claim @children.size == 7 and @desks.size == 4
  // Nothing stops a rider but the wall, or the pile of those who are nearer to it.
  claim piles_up(@children, 25) and piles_up(@desks, 40)

spec fn piles_up(riders: [Rider], gap: Int) -> Bool {
  every i, rider in riders {
    rider.leftmost == -178_000 + i * gap * 1000
      and rider.rightmost == 178_000 - (riders.size - 1 - i) * gap * 1000
  }
}

pub fn Classroom.new() -> Classroom {
  Classroom {
    children: row([-160, -112, -64, 0, 64, 112, 160], 25),
    desks: row([-140, -86, 86, 140], 40),
  }
}

// Seats a row of riders, who are `gap` apart when they're piled against a wall.
fn row(seats: [Int], gap: Int) -> List<Rider> {
  claim result.size == seats.size

  var riders = List<Rider>()
  for i, units in seats {
    seat: Place = units * 1000
    leftmost = min(seat, -farthest + i * gap * 1000)
    rightmost = max(seat, farthest - (seats.size - 1 - i) * gap * 1000)
    riders.push(Rider { place: seat, seat, leftmost, rightmost })
  }

  riders
}

pub spec fn all_follow_the_floor(
  before: Classroom,
  after: Classroom,
  floor: Rocking,
  ms: Int,
) -> Bool {
  row_follows(before.children, after.children, floor, ms)
    and row_follows(before.desks, after.desks, floor, ms)
}

spec fn row_follows(before: [Rider], after: [Rider], floor: Rocking, ms: Int) -> Bool {
  after.size == before.size and every i, rider in before {
    follows_the_floor(rider, after[i], floor) and moves_at_its_speed(rider, after[i], ms)
  }
}

pub fn Classroom.advance(edit self, ms: StepMs, floor: Rocking) {
  claim all_follow_the_floor(old self, self, floor, ms)

  for edit child in @children { child.advance(ms, floor) }
  for edit desk in @desks { desk.advance(ms, floor) }
}
