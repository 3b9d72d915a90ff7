// What the claims about a fleet mean, and the lemmas that join one move to the next. The page runs
// none of this.
part of fleet

spec fn are_apart(kites: [Kite]) -> Bool {
  every i, kite in kites {
    every j in 0..i { not kites[j].piece.overlaps(kite.piece) }
  }
}

// The kite that's tied at `knot` sets off home, unless it already has, and no other kite changes.
pub spec fn is_reeled_at(before: Fleet, after: Fleet, knot: Int) -> Bool {
  after.tube == before.tube and every i, kite in before.kites {
    if kite.piece.knot == knot and kite.is_flying() {
      identical(after.kites[i], Kite { ..kite, reeled_ms: 0 })
    } else {
      identical(after.kites[i], kite)
    }
  }
}

// Every kite sets off home, unless it already has.
pub spec fn is_all_reeled(before: Fleet, after: Fleet) -> Bool {
  after.tube == before.tube and every i, kite in before.kites {
    identical(after.kites[i], if kite.is_flying() { Kite { ..kite, reeled_ms: 0 } } else { kite })
  }
}

// A reeling is remembered in place of the last, unless it takes no kite.
pub spec fn remembers(before: Fleet, after: Fleet, taken: [Kite]) -> Bool {
  identical(after.last_reeled, if taken.is_empty() { before.last_reeled } else { taken })
}

spec fn Fleet.flies_any_of(self, piece: Piece) -> Bool {
  any out in @tube.flown { out.overlaps(piece) }
}

// The kites that were on offer are flying as they did before, and no other is new or disturbed.
pub spec fn has_flown_again(before: Fleet, after: Fleet) -> Bool {
  offer = before.on_offer()
  if offer.is_empty() { return identical(after, before) }
  after.last_reeled.is_empty()
    and after.kites.size == before.kites.size + offer.size
    and (every i, kite in before.kites { identical(after.kites[i], kite) })
    and every i, kite in offer { after.kites[before.kites.size + i].is_new_flight_of(kite) }
}

// After `ms`, the kites that were due home have gone, every other is still out, and none is new.
pub spec fn has_moved_on(before: Fleet, after: Fleet, ms: Int) -> Bool {
  none_is_lost = every kite in before.kites {
    kite.is_home_within(ms) or any later in after.kites { later.is_later(kite, ms) }
  }

  none_is_lost and every later in after.kites {
    any kite in before.kites { not kite.is_home_within(ms) and later.is_later(kite, ms) }
  }
}

// The last reeling has only just begun, and every kite that it didn't take is flying.
pub spec fn Fleet.has_just_reeled(self) -> Bool {
  (every taken in @last_reeled {
    any kite in @kites { kite.piece == taken.piece and kite.reeled_ms == 0 }
  })
    and every kite in @kites {
      kite.is_flying()
        or kite.reeled_ms == 0 and any taken in @last_reeled { taken.piece == kite.piece }
    }
}

// It doesn't matter how time is cut into steps and frames.
pub proof fn time_adds_up(first: Fleet, second: Fleet, third: Fleet, ms: Int, more_ms: Int) {
  require ms >= 0 and more_ms >= 0
  require has_moved_on(first, second, ms) and has_moved_on(second, third, more_ms)
  claim has_moved_on(first, third, ms + more_ms)
}

// From 700 ms after one kite is reeled, the building has that kite's links back, and no others.
pub proof fn reeling_restores_just_its_piece(
  before: Fleet,
  reeled: Fleet,
  after: Fleet,
  index: Int,
  ms: Int,
) {
  require 0 <= index < before.kites.size and every kite in before.kites { kite.is_flying() }
  require is_reeled_at(before, reeled, before.kites[index].piece.knot)
  require ms >= 700 and has_moved_on(reeled, after, ms)
  require after.tube.standing.size == before.tube.standing.size
  claim every link, stands in after.tube.standing {
    stands == (before.tube.standing[link] or before.kites[index].piece.has(link))
  }
}

// A reeling's kites are all on offer from 700 ms after it, and none is before that.
pub proof fn a_reeling_is_on_offer_once_home(reeled: Fleet, later: Fleet, ms: Int) {
  require reeled.has_just_reeled() and ms >= 0 and has_moved_on(reeled, later, ms)
  require identical(later.last_reeled, reeled.last_reeled)
  claim if ms < 700 {
    later.on_offer().is_empty()
  } else {
    identical(later.on_offer(), reeled.last_reeled)
  }

  kites_share_no_tube(reeled.tube)
  prove every taken in later.last_reeled { later.flies_any_of(taken.piece) == (ms < 700) }
}

// Flying it again brings back the very pieces that were out, though maybe in another order.
pub proof fn flying_again_undoes_a_reeling(reeled: Fleet, home: Fleet, after: Fleet, ms: Int) {
  require reeled.has_just_reeled() and ms >= 700 and has_moved_on(reeled, home, ms)
  require identical(home.last_reeled, reeled.last_reeled) and has_flown_again(home, after)
  claim is_permutation(after.tube.flown, reeled.tube.flown)

  a_reeling_is_on_offer_once_home(reeled, home, ms)
  have_the_same_kites(after.tube, reeled.tube)
}

pub proof fn a_fling_costs_the_kites_at_stake(before: Fleet, after: Fleet, piece: Piece) {
  require after.tube.flown == before.tube.flown + [piece]
  require identical(after.last_reeled, before.last_reeled)
  claim after.on_offer().size == before.on_offer().size - before.kites_at_stake(piece)

  prove every kite in before.last_reeled {
    after.tube.can_fling(kite.piece)
      == (before.tube.can_fling(kite.piece) and not kite.piece.overlaps(piece))
  } by {
    only_a_kite_blocks_a_fling(before.tube, kite.piece)
    only_a_kite_blocks_a_fling(after.tube, kite.piece)
  }

  each_is_kept_or_at_stake(before.last_reeled, before.tube, after.tube, piece)
}

// Each kite that was on offer either still is, or was at stake, so the counts add up.
proof fn each_is_kept_or_at_stake(kites: [Kite], before: Tube, after: Tube, piece: Piece) {
  require every kite in kites {
    after.can_fling(kite.piece) == (before.can_fling(kite.piece) and not kite.piece.overlaps(piece))
  }

  claim kites.count(kite => before.can_fling(kite.piece))
    == kites.count(kite => after.can_fling(kite.piece))
      + kites.count(kite => before.can_fling(kite.piece) and kite.piece.shares_tube_with(piece))

  if kites.size > 0 {
    each_is_kept_or_at_stake(kites[..kites.size - 1], before, after, piece)
  }
}
