// The tube, together with a kite for each piece that's out of it.
import ../rules/tube { Piece, Tube }
import ../rules/wobble { StepMs }
import ./geometry { Point }
import ./kite { Kite, Throw }
import ./shapes { Shape }
import ./sky { Perch, Sky }

pub type Fleet { pub readonly tube: Tube, pub readonly kites: List<Kite> }
  // The kites are made of exactly the pieces that the building is missing.
  claim @kites.size == @tube.flown.size
  claim every i in 0..@kites.size { @kites[i].piece == @tube.flown[i] }

pub fn Fleet.new(links: Size) -> Fleet { Fleet { tube: Tube(links), kites: [] } }

// Returns false if some of the piece is already flying.
pub fn Fleet.launch(edit self, piece: Piece, take throw: Throw, perch: Perch) -> Bool {
  claim result == old @tube.can_fling(piece)
  claim if result { @tube.flown == old @tube.flown + [piece] } else { identical(self, old self) }

  shape = @rarest_shape()
  outline = shapes.fold(shape, piece.size())
  if not @tube.fling(piece) { return false }
  @kites.push(Kite { piece, shape, outline, perch, throw })
  true
}

fn Fleet.rarest_shape(self) -> Shape {
  Shape.all.min_by(shape => @kites.count(kite => kite.shape == shape)) else :diamond
}

// Starts the kite that's tied at `knot` on its way home. It goes on pulling until it gets there.
pub fn Fleet.reel(edit self, knot: Int) {
  index = @kites.find_where(kite => kite.piece.knot == knot) else return
  if @kites[index].is_flying() { @kites[index].reeled_ms = 0 }
}

pub fn Fleet.advance(edit self, ms: StepMs) {
  for edit kite in @kites { kite.advance(ms) }
  while @kites.find_where(kite => kite.is_home()) is some(index) {
    @tube.reel_in(index)
    _ = @kites.remove(index)
  }
}

// The knot of the flying kite that's under a point, or the nearest if several are. A small one
// counts from `reach` away.
pub fn Fleet.kite_at(self, at: Point, reach: F64, sky: Sky) -> Int? {
  var hits = List<(F64, Int)>()
  for kite in @kites {
    // One that's still leaving the hand would be caught by the next pinch.
    if kite.folding() < 1.0 { continue }
    distance = kite.center(sky).distance_to(at)
    if kite.is_flying() and distance <= max(kite.radius(), reach) {
      hits.push((distance, kite.piece.knot))
    }
  }

  hits.min_by(hit => hit.0).map(hit => hit.1)
}
