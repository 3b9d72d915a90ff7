// What the page says about the scene.
import ./rules/balance { Balance }
import ./rules/flight as flights { Flight, Phase }
import ./rules/weather as weathers { Morning, Weather, Wind }
import ./world/blueprint { schoolhouse }
import ./world/scene { Scene, Target }

pub fn advice(scene: Scene, target: Target?, is_aimed_by_keys: Bool) -> Text {
  if scene.grip is some(grip) {
    part = part_at(grip.knot)
    if not grip.is_taut() { return "Now stretch {part}…" }
    return "Let go to fling {part}!{warning(scene.kites_at_stake())}"
  }

  if scene.news is some(news) { return stayed_home(news.kites_left_home) }

  if target is some(:kite(knot)) {
    how = if is_aimed_by_keys { "Press Backspace" } else { "Click" }
    return "{how} to reel this kite back into {part_at(knot)}."
  }

  if scene.fleet.kites.is_empty() and scene.phase() == :parked {
    return "Grab any part of the school, stretch it, and let go."
  }

  flight_advice(scene.phase(), scene.poise.balance, scene.flight)
}

fn warning(kites: Int) -> Text {
  if kites == 0 { return "" }
  " It takes tube from {kites.with_noun("kite", "kites")} that could fly again."
}

fn stayed_home(kites: Int) -> Text {
  if kites == 1 { return "1 kite stayed home, since its tube is in another." }
  "{kites} kites stayed home, since their tube is in others."
}

fn flight_advice(phase: Phase, balance: Balance, flight: Flight) -> Text {
  match phase {
    :parked if balance.is_level() => "Level, but still too heavy. Fling more kites!"
    :parked => "Whee, it's crooked! {remedy(balance)}"
    :tearing => "Light and level. It's tearing loose!"
    :climbing => "Up we go! Keep it level."
    :stalled => "Too crooked to climb{wind_to_blame(flight)}. {remedy(balance)}"
    :waiting => "Too heavy {weight_to_blame(flight)}. Fling more kites!"
    :sinking => "Too heavy to stay up. Down we float…"
    :arrived => "Good morning, summer. Reel the kites in to float home."
  }
}

// Rain tips nothing, but leaving a wind can tip the school as surely as meeting one.
fn wind_to_blame(flight: Flight) -> Text {
  (here, below) = (flight.weather(), flight.weather_below())
  if here.wind != :still { return " in the {wind(here.wind)}" }
  if below.wind == :still { "" } else { " in the {weather(here)}, without the {wind(below.wind)}" }
}

// Air is too heavy for its rain, or else for want of the wind that's holding the school up.
fn weight_to_blame(flight: Flight) -> Text {
  if flight.weather_above().is_downpour { return "for {air_above(flight)}" }
  "for {air_above(flight)}, without the {wind(flight.weather().wind)}"
}

pub fn air_above(flight: Flight) -> Text {
  above = flight.weather_above()
  if above.is_downpour { "the downpour above" } else { "the {wind(above.wind)} above" }
}

pub fn weather(air: Weather) -> Text {
  match (air.is_downpour, air.wind) {
    (false, _) => wind(air.wind)
    (true, :still) => "downpour"
    (true, _) => "downpour with {wind(air.wind)}"
  }
}

fn wind(blowing: Wind) -> Text {
  match blowing {
    :still => "calm"
    :breeze(side) => "{side.name} breeze"
    :gale(side) => "{side.name} gale"
  }
}

// There may be no tube left on the low side, so this gives both ways to level the school.
fn remedy(balance: Balance) -> Text {
  "Fling from the {low_side(balance)}, or reel in a kite tied on the {high_side(balance)}."
}

fn part_at(link: Int) -> Str { schoolhouse.links[link].part.label }

fn low_side(balance: Balance) -> Str {
  if balance.tilt > 0 { "right" } else { "left" }
}

fn high_side(balance: Balance) -> Str {
  if balance.tilt > 0 { "left" } else { "right" }
}

pub fn day(morning: Morning) -> Text {
  if morning == 1 { "the first day" } else { "day {morning}" }
}

pub fn tilt(balance: Balance) -> Text {
  degrees = balance.tilt_degrees()
  if degrees == 0 { "0°" } else { "{degrees}° {low_side(balance)}" }
}

// A link is a tenth of a meter long.
pub fn meters(links: Int) -> Text { "{links / 10}.{links % 10} m" }
