// How hard the kites pull, and how far that tips the schoolhouse. Forces are counted in the weight
// of one link, and angles in hundredths of a degree.
import ./tube { Piece, Tube }
import ./weather as weathers { Weather, Wind }

const weight_of_class = 500
const weight_of_downpour = 1200
const torque_per_tilt = 60
pub const max_tilt = 1800
pub const max_level_tilt = 300

// How far a link is to the right of the middle of the building.
pub type Arm = Int where -1000 <= it <= 1000

// A positive tilt is clockwise, so the left side is high and the right side is low.
pub type Tilt = Int where -max_tilt <= it <= max_tilt

pub data Balance { lift: Int, weight: Int, tilt: Tilt }

// `arms` has the arm of each link in the tube.
pub fn Balance.of(tube: Tube, arms: [Arm], weather: Weather) -> Balance {
  require arms.size == tube.standing.size
  claim result.tilt == tilt_from(tube.flown.sum(piece => torque_of(piece, arms, weather)))
  claim result.lift == tube.flown.sum(piece => pull_of(piece, arms, weather))

  // In still air, each link that's out of the building lifts two. The class weighs as much as 500,
  // and a downpour as much as 1,200.
  spec standing = tube.standing.count(stands => stands)
  claim if weather.wind == :still { result.lift == 2 * (tube.standing.size - standing) }
  claim result.weight == standing + 500 + (if weather.is_downpour { 1200 } else { 0 })

  // With no kites, the building neither tips nor flies.
  claim if tube.flown.is_empty() { result.tilt == 0 and result.lift < result.weight }

  // Kites that are all tied on one side never pull that side down.
  claim if tube.flown.all(piece => arms[piece.knot] <= 0) { result.tilt >= 0 }
  claim if tube.flown.all(piece => arms[piece.knot] >= 0) { result.tilt <= 0 }

  rain = if weather.is_downpour { weight_of_downpour } else { 0 }
  Balance {
    lift: tube.flown.sum(piece => pull_of(piece, arms, weather)),
    weight: tube.links_standing() + weight_of_class + rain,
    tilt: tilt_from(tube.flown.sum(piece => torque_of(piece, arms, weather))),
  }
}

fn pull_of(piece: Piece, arms: [Arm], weather: Weather) -> Int {
  require piece.knot < arms.size

  // A breeze on the knot's side adds half as much again, and a gale doubles it. The middle is on
  // neither side.
  spec arm = arms[piece.knot]
  spec usual = 2 * (piece.to - piece.from)
  claim result == match weather.wind {
    :breeze(:left) if arm < 0 => usual + usual / 2
    :breeze(:right) if arm > 0 => usual + usual / 2
    :gale(:left) if arm < 0 => 2 * usual
    :gale(:right) if arm > 0 => 2 * usual
    else => usual
  }

  piece.size() * pull_per_link(weather.wind_at(arms[piece.knot]))
}

table pull_per_link(wind: Wind) -> Int {
  :still     => 2
  :breeze(_) => 3
  :gale(_)   => 4
}

// A kite pulls straight up at its knot, wherever the rest of its piece came from.
fn torque_of(piece: Piece, arms: [Arm], weather: Weather) -> Int {
  require piece.knot < arms.size
  claim result == -pull_of(piece, arms, weather) * arms[piece.knot]
  claim (result > 0) == (arms[piece.knot] < 0) and (result < 0) == (arms[piece.knot] > 0)

  pull_of(piece, arms, weather) * -arms[piece.knot]
}

fn tilt_from(torque: Int) -> Tilt {
  claim (result > 0) == (torque >= torque_per_tilt) and (result < 0) == (torque <= -torque_per_tilt)
  claim result.abs() == max_tilt or (result * torque_per_tilt - torque).abs() < torque_per_tilt
  claim (result.abs() == 1800) == (torque.abs() >= 1800 * torque_per_tilt)

  (torque / torque_per_tilt).clamp(-max_tilt, max_tilt)
}

// Pulling harder on a side never lowers it.
pub proof fn tilt_follows_torque(less: Int, more: Int) {
  require less <= more
  claim tilt_from(less) <= tilt_from(more)
}

// Whatever else is flying, one more kite never lowers the side that it's tied to.
pub proof fn a_kite_lifts_its_own_side(
  before: Tube,
  after: Tube,
  piece: Piece,
  arms: [Arm],
  weather: Weather,
) {
  require before.standing.size == arms.size and after.standing.size == arms.size
  require piece.to <= arms.size and after.flown == before.flown + [piece]

  spec change = Balance.of(after, arms, weather).tilt - Balance.of(before, arms, weather).tilt
  claim if arms[piece.knot] <= 0 { change >= 0 }
  claim if arms[piece.knot] >= 0 { change <= 0 }
}

// Whatever else is flying, one more kite always brings the building nearer to being light enough.
pub proof fn a_kite_lightens_the_building(
  before: Tube,
  after: Tube,
  piece: Piece,
  arms: [Arm],
  weather: Weather,
) {
  require before.standing.size == arms.size and after.standing.size == arms.size
  require after.flown == before.flown + [piece]

  claim Balance.of(after, arms, weather).lift
    == Balance.of(before, arms, weather).lift + pull_of(piece, arms, weather)
  claim Balance.of(after, arms, weather).weight
    == Balance.of(before, arms, weather).weight - piece.size()
}

// The order in which the kites went up makes no difference.
pub proof fn the_same_kites_balance_alike(one: Tube, other: Tube, arms: [Arm], weather: Weather) {
  require one.standing.size == arms.size and other.standing.size == arms.size
  require is_permutation(one.flown, other.flown)
  claim Balance.of(one, arms, weather) == Balance.of(other, arms, weather)
}

pub fn Balance.is_light(self) -> Bool { @lift >= @weight }

pub fn Balance.is_level(self) -> Bool { @tilt.abs() <= max_level_tilt }

// This rounds down, so that it never says 100 of a building that's too heavy.
pub fn Balance.lift_percent(self) -> Int {
  require @lift >= 0 and @weight > 0
  claim (result >= 100) == @is_light()

  @lift * 100 / @weight
}

// This rounds up, so that the same number is never shown as both level and crooked.
pub fn Balance.tilt_degrees(self) -> Int {
  claim (result <= 3) == @is_level()

  @tilt.abs().ceil_div(100)
}
