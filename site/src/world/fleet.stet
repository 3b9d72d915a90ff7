// The tube, together with a kite for each piece that's out of it.
import ../rules/tube {
  Piece, Tube, have_the_same_kites, kites_share_no_tube, only_a_kite_blocks_a_fling,
}
import ../rules/wobble { StepMs }
import ./geometry { Point }
import ./kite { Kite, Throw }
import ./posture { Posture }
import ./shapes { Shape }
import ./sky { Perch, Sky }

part fleet/proofs

pub type Fleet {
  pub readonly tube: Tube,
  pub readonly kites: List<Kite>,

  // The kites that the last reeling took, as they flew. They're forgotten once they fly again.
  pub readonly last_reeled: List<Kite> = [],
}
  // The kites are made of exactly the pieces that the building is missing.
  claim @kites.size == @tube.flown.size
  claim every i in 0..@kites.size { @kites[i].piece == @tube.flown[i] }
  // No two kites share a knot, and one that's home is no longer a kite.
  claim every i, kite in @kites {
    every j in 0..i { @kites[j].piece.knot != kite.piece.knot }
  }
  claim every kite in @kites { not kite.is_home() }
  // The kites of one reeling fit in the tube together, so none of them keeps another home.
  claim every kite in @last_reeled { kite.piece.to <= @tube.standing.size }
  claim are_apart(@last_reeled)

pub fn Fleet.new(links: Size) -> Fleet { Fleet { tube: Tube(links), kites: [] } }

// Returns false if some of the piece is already flying.
pub fn Fleet.launch(edit self, piece: Piece, take throw: Throw, perch: Perch) -> Bool {
  claim result == old @tube.can_fling(piece)
  claim if result { @tube.flown == old @tube.flown + [piece] } else { identical(self, old self) }

  shape = @rarest_shape()
  @add(Kite { piece, shape, outline: shapes.fold(shape, piece.size()), perch, throw })
}

fn Fleet.add(edit self, take new: Kite) -> Bool {
  require new.is_flying()
  claim result == old @tube.can_fling(new.piece)
  claim if result { identical(@kites, old @kites + [new]) } else { identical(self, old self) }
  claim identical(@last_reeled, old @last_reeled)

  // The new knot is still standing, so it can't be another kite's.
  prove every kite in @kites {
    kite.piece.has(kite.piece.knot) and not @tube.is_standing(kite.piece.knot)
  }

  if not @tube.fling(new.piece) { return false }
  @kites.push(new)
  true
}

pub fn perch_among(others: [Kite], sky: Sky, aim: Point, piece: Piece) -> Perch {
  sky.find_perch(aim, piece.size(), others.map(kite => (kite.perch, kite.piece.size())))
}

// Gives each kite the perch that it would have had, if it had been flung into this sky.
pub fn Fleet.perch_again(edit self, sky: Sky) {
  for i in 0..@kites.size {
    @kites[i].perch = perch_among(@kites[..i], sky, @kites[i].throw.aim, @kites[i].piece)
  }
}

fn Fleet.rarest_shape(self) -> Shape {
  Shape.all.min_by(shape => @kites.count(kite => kite.shape == shape)) else :diamond
}

// Starts the kite that's tied at `knot` on its way home. It goes on pulling until it gets there.
pub fn Fleet.reel(edit self, knot: Int) {
  claim is_reeled_at(old self, self, knot)
  claim remembers(
    old self,
    self,
    (old @kites).filter(kite => kite.piece.knot == knot and kite.is_flying()),
  )

  index = @kites.find_where(kite => kite.piece.knot == knot) else return
  if not @kites[index].is_flying() { return }
  @last_reeled = [@kites[index]]
  @kites[index].reeled_ms = 0
}

pub fn Fleet.reel_all(edit self) {
  claim is_all_reeled(old self, self)
  claim remembers(old self, self, (old @kites).filter(kite => kite.is_flying()))

  proof kites_share_no_tube(@tube)
  flying = @kites.filter(kite => kite.is_flying())
  if flying.is_empty() { return }
  @last_reeled = flying
  for edit kite in @kites {
    if kite.is_flying() { kite.reeled_ms = 0 }
  }
}

// A kite can fly again only while all of its tube is in the building. So it has to be home, and
// none of that tube can have been flung since.
pub fn Fleet.on_offer(self) -> List<Kite> {
  claim identical(result, @last_reeled.filter(kite => not @flies_any_of(kite.piece)))

  prove every kite in @last_reeled {
    @tube.can_fling(kite.piece) == not @flies_any_of(kite.piece)
  } by {
    only_a_kite_blocks_a_fling(@tube, kite.piece)
  }

  @last_reeled.filter(kite => @tube.can_fling(kite.piece))
}

// How many of the kites on offer have tube in this piece.
pub fn Fleet.kites_at_stake(self, piece: Piece) -> Int {
  @last_reeled.count(kite => @tube.can_fling(kite.piece) and kite.piece.shares_tube_with(piece))
}

// Sends up the kites that are on offer, from a building that stands in this posture.
pub fn Fleet.fly_again(edit self, posture: Posture, sky: Sky) {
  claim has_flown_again(old self, self)

  offer = @on_offer()
  if offer.is_empty() { return }
  @last_reeled = []
  prove are_apart(offer)
  for done, kite in offer {
    invariant @last_reeled.is_empty() and @kites.size == old @kites.size + done
    invariant every i, other in old @kites { identical(@kites[i], other) }
    invariant every i in 0..done { @kites[old @kites.size + i].is_new_flight_of(offer[i]) }

    // Every kite that's still to go has all of its tube, so none is refused.
    invariant every i in done..offer.size { @tube.can_fling(offer[i].piece) }

    // Another kite may have taken its old perch.
    perch = perch_among(@kites, sky, kite.throw.aim, kite.piece)
    _ = @add(kite.thrown_again(posture, perch))
  }
}

pub fn Fleet.advance(edit self, ms: StepMs) {
  claim has_moved_on(old self, self, ms)
  claim if @kites.size < old @kites.size {
    any kite in old @kites { kite.is_home_within(ms) }
  } else {
    identical(@tube, old @tube)
  }

  for edit kite in @kites { kite.advance(ms) }
  spec moved = @kites
  prove every i, kite in old @kites {
    if kite.is_home_within(ms) { moved[i].is_home() } else { moved[i].is_later(kite, ms) }
  }

  while @kites.find_where(kite => kite.is_home()) is some(index) {
    invariant if @kites.size < old @kites.size {
      any kite in old @kites { kite.is_home_within(ms) }
    } else {
      identical(@tube, old @tube)
    }

    invariant every kite in old @kites {
      kite.is_home_within(ms) or any later in @kites { later.is_later(kite, ms) }
    }

    invariant every later in @kites {
      later.is_home() or any kite in old @kites { later.is_later(kite, ms) }
    }

    @tube.reel_in(index)
    _ = @kites.remove(index)
  }
}

// The knot of the flying kite that's under a point, or failing that, just beside it. Where several
// overlap, it's the one whose middle is nearest. A small one counts from `reach` away.
pub fn Fleet.kite_at(self, at: Point, reach: F64, sky: Sky) -> Int? {
  near_miss = reach / 3.0
  var hits = List<Hit>()
  for kite in @kites {
    // One that's still leaving the hand would be caught by the next pinch.
    if kite.folding() < 1.0 or not kite.is_flying() { continue }
    off_center = kite.center(sky).distance_to(at)

    // A scrap is too small to hit exactly, and may be in front of a larger kite.
    gap = if off_center <= near_miss { 0.0 } else { kite.gap_to(at, sky) }
    if gap <= near_miss or off_center <= reach {
      hits.push(Hit { knot: kite.piece.knot, gap, off_center })
    }
  }

  hits.min_by(hit => (hit.gap, hit.off_center))?.knot
}

data Hit { knot: Int, gap: F64, off_center: F64 }
