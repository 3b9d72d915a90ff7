// Fits the stage to a window. The stage travels with the schoolhouse, and its origin is where the
// middle of the floor rests. Screen positions are in CSS pixels.
import ./blueprint { yard_depth }
import ./geometry { Point, point }

const least_width = 840.0
const least_height = 920.0

// The dashboard stays this far below the floor, which is one unit clear of the yard.
const room_below_floor = yard_depth + 1.0

// `covered` is how much of the bottom of the window the dashboard needs.
pub data Camera { width: F64 = 1280.0, height: F64 = 800.0, covered: F64 = 0.0 }

pub fn Camera.is_tall(self) -> Bool { @width < @height }

// How far down the stage the floor is.
fn Camera.floor_share(self) -> F64 {
  if @is_tall() { 0.66 } else { 0.73 }
}

// Where the dashboard would cover the school, the stage is fitted as if the window were shorter.
pub fn Camera.stage_height(self) -> F64 {
  // A window that's too small for the dashboard still shows something of the school.
  clear = max(@height - @covered, @height / 4.0)
  min(@height, clear / (@floor_share() + room_below_floor / least_height))
}

pub fn Camera.scale(self) -> F64 { min(@width / least_width, @stage_height() / least_height) }

pub fn Camera.origin(self) -> Point { point(@width / 2.0, @stage_height() * @floor_share()) }

pub fn Camera.to_stage(self, on_screen: Point) -> Point { (on_screen - @origin()) / @scale() }

// These are the edges of the window on the stage. The left one is minus the right.
pub fn Camera.top(self) -> F64 { -@origin().y / @scale() }
pub fn Camera.bottom(self) -> F64 { (@height - @origin().y) / @scale() }
pub fn Camera.right(self) -> F64 { @origin().x / @scale() }
