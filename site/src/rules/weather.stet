// The weather in each layer of the air, on each morning.

pub type Side = left | right

pub type Wind = still | breeze(Side) | gale(Side)

pub data Weather { wind: Wind = :still, is_downpour: Bool = false }

pub const calm = Weather {}

// The layers are numbered from the street up, and the first and the last are always calm.
pub const layer_meters = 80
pub const top_layer = 4
pub type Layer = Int where 0 <= it <= top_layer

pub type Morning = Int where it >= 1

pub fn Weather.of(morning: Morning, layer: Layer) -> Weather {
  claim (result == calm) == (layer == 0 or layer == 4)

  almanac((morning - 1) % 3 + 1, layer)
}

pub proof fn mornings_repeat(morning: Morning, later: Morning, layer: Layer) {
  require later == morning + 3
  claim Weather.of(later, layer) == Weather.of(morning, layer)
}

table almanac(morning: Int, layer: Int) -> Weather {
  1 | 1 => Weather { wind: :breeze(:left) }
  1 | 2 => Weather { is_downpour: true }
  1 | 3 => Weather { wind: :breeze(:right) }
  2 | 1 => Weather { wind: :gale(:right) }
  2 | 2 => Weather { wind: :breeze(:left), is_downpour: true }
  2 | 3 => Weather { wind: :gale(:left) }
  3 | 1 => Weather { wind: :breeze(:right), is_downpour: true }
  3 | 2 => Weather { wind: :gale(:left) }
  3 | 3 => Weather { wind: :gale(:right), is_downpour: true }
  _ | _ => calm
}

pub fn Wind.side(self) -> Side? {
  match self {
    :still => none
    :breeze(side) | :gale(side) => side
  }
}

// The wind that's felt by a kite whose knot is `arm` to the right of the middle.
pub fn Weather.wind_at(self, arm: Int) -> Wind {
  match @wind.side() {
    some(:left) if arm < 0 => @wind
    some(:right) if arm > 0 => @wind
    else => :still
  }
}
