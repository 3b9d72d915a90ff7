// The tube, together with a kite for each piece that's out of it.
import ../rules/tube {
  Piece, Tube, have_the_same_kites, kites_share_no_tube, only_a_kite_blocks_a_fling,
}
import ../rules/wobble { StepMs }
import ./geometry { Point }
import ./kite { Kite, Throw }
import ./posture { Posture }
import ./shapes { Shape }
import ./sky { Perch, Sky }

pub type Fleet {
  pub readonly tube: Tube,
  pub readonly kites: List<Kite>,

  // The kites that the last reeling took, as they flew. They're forgotten once they fly again.
  pub readonly last_reeled: List<Kite> = [],
}
  // The kites are made of exactly the pieces that the building is missing.
  claim @kites.size == @tube.flown.size
  claim every i in 0..@kites.size { @kites[i].piece == @tube.flown[i] }
  // No two kites share a knot, and one that's home is no longer a kite.
  claim every i, kite in @kites {
    every j in 0..i { @kites[j].piece.knot != kite.piece.knot }
  }
  claim every kite in @kites { not kite.is_home() }
  // The kites of one reeling fit in the tube together, so none of them keeps another home.
  claim every kite in @last_reeled { kite.piece.to <= @tube.standing.size }
  claim are_apart(@last_reeled)

spec fn are_apart(kites: [Kite]) -> Bool {
  every i, kite in kites {
    every j in 0..i { not kites[j].piece.overlaps(kite.piece) }
  }
}

pub fn Fleet.new(links: Size) -> Fleet { Fleet { tube: Tube(links), kites: [] } }

// Returns false if some of the piece is already flying.
pub fn Fleet.launch(edit self, piece: Piece, take throw: Throw, perch: Perch) -> Bool {
  claim result == old @tube.can_fling(piece)
  claim if result { @tube.flown == old @tube.flown + [piece] } else { identical(self, old self) }

  shape = @rarest_shape()
  @add(Kite { piece, shape, outline: shapes.fold(shape, piece.size()), perch, throw })
}

fn Fleet.add(edit self, take new: Kite) -> Bool {
  require new.is_flying()
  claim result == old @tube.can_fling(new.piece)
  claim if result { identical(@kites, old @kites + [new]) } else { identical(self, old self) }
  claim identical(@last_reeled, old @last_reeled)

  // The new knot is still standing, so it can't be another kite's.
  prove every kite in @kites {
    kite.piece.has(kite.piece.knot) and not @tube.is_standing(kite.piece.knot)
  }

  if not @tube.fling(new.piece) { return false }
  @kites.push(new)
  true
}

pub fn perch_among(others: [Kite], sky: Sky, aim: Point, piece: Piece) -> Perch {
  sky.find_perch(aim, piece.size(), others.map(kite => (kite.perch, kite.piece.size())))
}

// Gives each kite the perch that it would have had, if it had been flung into this sky.
pub fn Fleet.perch_again(edit self, sky: Sky) {
  for i in 0..@kites.size {
    @kites[i].perch = perch_among(@kites[..i], sky, @kites[i].throw.aim, @kites[i].piece)
  }
}

fn Fleet.rarest_shape(self) -> Shape {
  Shape.all.min_by(shape => @kites.count(kite => kite.shape == shape)) else :diamond
}

// The kite that's tied at `knot` sets off home, unless it already has, and no other kite changes.
pub spec fn is_reeled_at(before: Fleet, after: Fleet, knot: Int) -> Bool {
  after.tube == before.tube and every i, kite in before.kites {
    if kite.piece.knot == knot and kite.is_flying() {
      identical(after.kites[i], Kite { ..kite, reeled_ms: 0 })
    } else {
      identical(after.kites[i], kite)
    }
  }
}

// A reeling is remembered in place of the last, unless it takes no kite.
pub spec fn remembers(before: Fleet, after: Fleet, taken: [Kite]) -> Bool {
  identical(after.last_reeled, if taken.is_empty() { before.last_reeled } else { taken })
}

// Starts the kite that's tied at `knot` on its way home. It goes on pulling until it gets there.
pub fn Fleet.reel(edit self, knot: Int) {
  claim is_reeled_at(old self, self, knot)
  claim remembers(
    old self,
    self,
    (old @kites).filter(kite => kite.piece.knot == knot and kite.is_flying()),
  )

  index = @kites.find_where(kite => kite.piece.knot == knot) else return
  if not @kites[index].is_flying() { return }
  @last_reeled = [@kites[index]]
  @kites[index].reeled_ms = 0
}

// Every kite sets off home, unless it already has.
pub spec fn is_all_reeled(before: Fleet, after: Fleet) -> Bool {
  after.tube == before.tube and every i, kite in before.kites {
    identical(after.kites[i], if kite.is_flying() { Kite { ..kite, reeled_ms: 0 } } else { kite })
  }
}

pub fn Fleet.reel_all(edit self) {
  claim is_all_reeled(old self, self)
  claim remembers(old self, self, (old @kites).filter(kite => kite.is_flying()))

  proof kites_share_no_tube(@tube)
  flying = @kites.filter(kite => kite.is_flying())
  if flying.is_empty() { return }
  @last_reeled = flying
  for edit kite in @kites {
    if kite.is_flying() { kite.reeled_ms = 0 }
  }
}

spec fn Fleet.flies_any_of(self, piece: Piece) -> Bool {
  any out in @tube.flown { out.overlaps(piece) }
}

// A kite can fly again only while all of its tube is in the building. So it has to be home, and
// none of that tube can have been flung since.
pub fn Fleet.on_offer(self) -> List<Kite> {
  claim identical(result, @last_reeled.filter(kite => not @flies_any_of(kite.piece)))

  prove every kite in @last_reeled {
    @tube.can_fling(kite.piece) == not @flies_any_of(kite.piece)
  } by {
    only_a_kite_blocks_a_fling(@tube, kite.piece)
  }

  @last_reeled.filter(kite => @tube.can_fling(kite.piece))
}

// How many of the kites on offer have tube in this piece.
pub fn Fleet.kites_at_stake(self, piece: Piece) -> Int {
  @last_reeled.count(kite => @tube.can_fling(kite.piece) and kite.piece.shares_tube_with(piece))
}

pub proof fn a_fling_costs_the_kites_at_stake(before: Fleet, after: Fleet, piece: Piece) {
  require after.tube.flown == before.tube.flown + [piece]
  require identical(after.last_reeled, before.last_reeled)
  claim after.on_offer().size == before.on_offer().size - before.kites_at_stake(piece)

  prove every kite in before.last_reeled {
    after.tube.can_fling(kite.piece)
      == (before.tube.can_fling(kite.piece) and not kite.piece.overlaps(piece))
  } by {
    only_a_kite_blocks_a_fling(before.tube, kite.piece)
    only_a_kite_blocks_a_fling(after.tube, kite.piece)
  }

  each_is_kept_or_at_stake(before.last_reeled, before.tube, after.tube, piece)
}

// Each kite that was on offer either still is, or was at stake, so the counts add up.
proof fn each_is_kept_or_at_stake(kites: [Kite], before: Tube, after: Tube, piece: Piece) {
  require every kite in kites {
    after.can_fling(kite.piece) == (before.can_fling(kite.piece) and not kite.piece.overlaps(piece))
  }

  claim kites.count(kite => before.can_fling(kite.piece))
    == kites.count(kite => after.can_fling(kite.piece))
      + kites.count(kite => before.can_fling(kite.piece) and kite.piece.shares_tube_with(piece))

  if kites.size > 0 {
    each_is_kept_or_at_stake(kites[..kites.size - 1], before, after, piece)
  }
}

// The kites that were on offer are flying as they did before, and no other is new or disturbed.
pub spec fn has_flown_again(before: Fleet, after: Fleet) -> Bool {
  offer = before.on_offer()
  if offer.is_empty() { return identical(after, before) }
  after.last_reeled.is_empty()
    and after.kites.size == before.kites.size + offer.size
    and (every i, kite in before.kites { identical(after.kites[i], kite) })
    and every i, kite in offer { after.kites[before.kites.size + i].is_new_flight_of(kite) }
}

// Sends up the kites that are on offer, from a building that stands in this posture.
pub fn Fleet.fly_again(edit self, posture: Posture, sky: Sky) {
  claim has_flown_again(old self, self)

  offer = @on_offer()
  if offer.is_empty() { return }
  @last_reeled = []
  prove are_apart(offer)
  for done, kite in offer {
    invariant @last_reeled.is_empty() and @kites.size == old @kites.size + done
    invariant every i, other in old @kites { identical(@kites[i], other) }
    invariant every i in 0..done { @kites[old @kites.size + i].is_new_flight_of(offer[i]) }

    // Every kite that's still to go has all of its tube, so none is refused.
    invariant every i in done..offer.size { @tube.can_fling(offer[i].piece) }

    // Another kite may have taken its old perch.
    perch = perch_among(@kites, sky, kite.throw.aim, kite.piece)
    _ = @add(kite.thrown_again(posture, perch))
  }
}

// After `ms`, the kites that were due home have gone, every other is still out, and none is new.
pub spec fn has_moved_on(before: Fleet, after: Fleet, ms: Int) -> Bool {
  none_is_lost = every kite in before.kites {
    kite.is_home_within(ms) or any later in after.kites { later.is_later(kite, ms) }
  }

  none_is_lost and every later in after.kites {
    any kite in before.kites { not kite.is_home_within(ms) and later.is_later(kite, ms) }
  }
}

pub fn Fleet.advance(edit self, ms: StepMs) {
  claim has_moved_on(old self, self, ms)
  claim if @kites.size < old @kites.size {
    any kite in old @kites { kite.is_home_within(ms) }
  } else {
    identical(@tube, old @tube)
  }

  for edit kite in @kites { kite.advance(ms) }
  spec moved = @kites
  prove every i, kite in old @kites {
    if kite.is_home_within(ms) { moved[i].is_home() } else { moved[i].is_later(kite, ms) }
  }

  while @kites.find_where(kite => kite.is_home()) is some(index) {
    invariant if @kites.size < old @kites.size {
      any kite in old @kites { kite.is_home_within(ms) }
    } else {
      identical(@tube, old @tube)
    }

    invariant every kite in old @kites {
      kite.is_home_within(ms) or any later in @kites { later.is_later(kite, ms) }
    }

    invariant every later in @kites {
      later.is_home() or any kite in old @kites { later.is_later(kite, ms) }
    }

    @tube.reel_in(index)
    _ = @kites.remove(index)
  }
}

// It doesn't matter how time is cut into steps and frames.
pub proof fn time_adds_up(first: Fleet, second: Fleet, third: Fleet, ms: Int, more_ms: Int) {
  require ms >= 0 and more_ms >= 0
  require has_moved_on(first, second, ms) and has_moved_on(second, third, more_ms)
  claim has_moved_on(first, third, ms + more_ms)
}

// From 700 ms after one kite is reeled, the building has that kite's links back, and no others.
pub proof fn reeling_restores_just_its_piece(
  before: Fleet,
  reeled: Fleet,
  after: Fleet,
  index: Int,
  ms: Int,
) {
  require 0 <= index < before.kites.size and every kite in before.kites { kite.is_flying() }
  require is_reeled_at(before, reeled, before.kites[index].piece.knot)
  require ms >= 700 and has_moved_on(reeled, after, ms)
  require after.tube.standing.size == before.tube.standing.size
  claim every link, stands in after.tube.standing {
    stands == (before.tube.standing[link] or before.kites[index].piece.has(link))
  }
}

// The last reeling has only just begun, and every kite that it didn't take is flying.
pub spec fn Fleet.has_just_reeled(self) -> Bool {
  (every taken in @last_reeled {
    any kite in @kites { kite.piece == taken.piece and kite.reeled_ms == 0 }
  })
    and every kite in @kites {
      kite.is_flying()
        or kite.reeled_ms == 0 and any taken in @last_reeled { taken.piece == kite.piece }
    }
}

// A reeling's kites are all on offer from 700 ms after it, and none is before that.
pub proof fn a_reeling_is_on_offer_once_home(reeled: Fleet, later: Fleet, ms: Int) {
  require reeled.has_just_reeled() and ms >= 0 and has_moved_on(reeled, later, ms)
  require identical(later.last_reeled, reeled.last_reeled)
  claim if ms < 700 {
    later.on_offer().is_empty()
  } else {
    identical(later.on_offer(), reeled.last_reeled)
  }

  kites_share_no_tube(reeled.tube)
  prove every taken in later.last_reeled { later.flies_any_of(taken.piece) == (ms < 700) }
}

// Flying it again brings back the very pieces that were out, though maybe in another order.
pub proof fn flying_again_undoes_a_reeling(reeled: Fleet, home: Fleet, after: Fleet, ms: Int) {
  require reeled.has_just_reeled() and ms >= 700 and has_moved_on(reeled, home, ms)
  require identical(home.last_reeled, reeled.last_reeled) and has_flown_again(home, after)
  claim is_permutation(after.tube.flown, reeled.tube.flown)

  a_reeling_is_on_offer_once_home(reeled, home, ms)
  have_the_same_kites(after.tube, reeled.tube)
}

// The knot of the flying kite that's under a point, or failing that, just beside it. Where several
// overlap, it's the one whose middle is nearest. A small one counts from `reach` away.
pub fn Fleet.kite_at(self, at: Point, reach: F64, sky: Sky) -> Int? {
  near_miss = reach / 3.0
  var hits = List<Hit>()
  for kite in @kites {
    // One that's still leaving the hand would be caught by the next pinch.
    if kite.folding() < 1.0 or not kite.is_flying() { continue }
    off_center = kite.center(sky).distance_to(at)

    // A scrap is too small to hit exactly, and may be in front of a larger kite.
    gap = if off_center <= near_miss { 0.0 } else { kite.gap_to(at, sky) }
    if gap <= near_miss or off_center <= reach {
      hits.push(Hit { knot: kite.piece.knot, gap, off_center })
    }
  }

  hits.min_by(hit => (hit.gap, hit.off_center))?.knot
}

data Hit { knot: Int, gap: F64, off_center: F64 }
