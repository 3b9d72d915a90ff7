// Fits the stage to a window. The stage travels with the schoolhouse, and its origin is where the
// middle of the floor rests. Screen positions are in CSS pixels.
import ./geometry { Point, point }

const least_width = 840.0
const least_height = 920.0

pub data Camera { width: F64 = 1280.0, height: F64 = 800.0 }

pub fn Camera.scale(self) -> F64 { min(@width / least_width, @height / least_height) }

pub fn Camera.is_tall(self) -> Bool { @width < @height }

pub fn Camera.origin(self) -> Point {
  point(@width / 2.0, @height * (if @is_tall() { 0.66 } else { 0.73 }))
}

pub fn Camera.to_stage(self, on_screen: Point) -> Point { (on_screen - @origin()) / @scale() }

pub fn Camera.to_screen(self, on_stage: Point) -> Point { on_stage * @scale() + @origin() }

// These are the edges of the window on the stage. The left one is minus the right.
pub fn Camera.top(self) -> F64 { -@origin().y / @scale() }
pub fn Camera.bottom(self) -> F64 { (@height - @origin().y) / @scale() }
pub fn Camera.right(self) -> F64 { @origin().x / @scale() }
