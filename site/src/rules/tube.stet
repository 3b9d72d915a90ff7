// The schoolhouse is one tube of equal links, which are numbered from one end. This file knows
// which links stand in the building and which are flying, and nothing about their shapes.

// The links from `from` up to but not including `to`. The knot is the one that was pinched.
pub data Piece { from: Size, knot: Size, to: Size } where from <= knot < to

pub fn Piece.size(self) -> Int { @to - @from }

pub fn Piece.has(self, link: Int) -> Bool { @from <= link < @to }

pub fn Piece.shares_tube_with(self, other: Piece) -> Bool { @has(other.from) or other.has(@from) }

pub spec fn Piece.overlaps(self, other: Piece) -> Bool { @from < other.to and other.from < @to }

pub type Tube { pub readonly standing: List<Bool>, pub readonly flown: List<Piece> }
  claim every piece in @flown { piece.to <= @standing.size }
  // Each link is in exactly one place, which is the building or a single kite.
  claim every link in 0..@standing.size {
    @flown.count(piece => piece.has(link)) == (if @standing[link] { 0 } else { 1 })
  }
  // The building and the kites always add up to the whole tube.
  claim @standing.count(stands => stands) + @flown.sum(piece => piece.size()) == @standing.size

pub fn Tube.new(links: Size) -> Tube {
  claim result.standing.size == links and result.flown.is_empty()

  Tube { standing: List.filled(links, true), flown: [] }
}

pub fn Tube.is_standing(self, link: Int) -> Bool { 0 <= link < @standing.size and @standing[link] }

pub fn Tube.links_standing(self) -> Int { @standing.count(stands => stands) }

// The piece that comes loose when `knot` is pulled hard enough to free `wanted` links. It grows
// evenly both ways, and goes on one way if it meets a gap or an end of the tube on the other.
pub fn Tube.unravel(self, knot: Int, wanted: Int) -> Piece? {
  require wanted >= 1
  claim (result is none) == not @is_standing(knot)
  claim if result is some(piece) { piece.knot == knot and @can_fling(piece) }
  claim if result is some(piece) {
    piece.size() == wanted
      or piece.size() < wanted and not @is_standing(piece.from - 1) and not @is_standing(piece.to)
  }

  if not @is_standing(knot) { return none }
  var from = knot, to = knot + 1
  while to - from < wanted {
    can_go_on = @is_standing(to)
    if @is_standing(from - 1) and (knot - from < to - knot or not can_go_on) {
      from -= 1
    } else if can_go_on {
      to += 1
    } else {
      break
    }
  }

  Piece { from, knot, to }
}

pub fn Tube.can_fling(self, piece: Piece) -> Bool {
  claim result == every link in piece.from..piece.to { @is_standing(link) }

  piece.to <= @standing.size and @standing[piece.from..piece.to].all(stands => stands)
}

pub proof fn only_a_kite_blocks_a_fling(tube: Tube, piece: Piece) {
  require piece.to <= tube.standing.size
  claim tube.can_fling(piece) == every out in tube.flown { not out.overlaps(piece) }

  prove every out in tube.flown {
    if out.overlaps(piece) {
      not tube.is_standing(max(out.from, piece.from)) and not tube.can_fling(piece)
    }
  }
}

pub proof fn kites_share_no_tube(tube: Tube) {
  claim every i, piece in tube.flown {
    every j in 0..i { not tube.flown[j].overlaps(piece) }
  }

  prove every i, piece in tube.flown {
    every j in 0..i {
      spec link = max(piece.from, tube.flown[j].from)
      tube.flown.count(out => out.has(link)) >= Int(piece.has(link)) + Int(tube.flown[j].has(link))
    }
  }
}

// No piece flies twice, so two tubes that fly the same ones differ only in their order.
pub proof fn have_the_same_kites(one: Tube, other: Tube) {
  require every piece in one.flown { other.flown.has(piece) }
  require every piece in other.flown { one.flown.has(piece) }
  claim is_permutation(one.flown, other.flown)

  prove every piece in one.flown + other.flown {
    one.flown.count_of(piece) == 1 and other.flown.count_of(piece) == 1
  } by {
    flies_once(one, piece)

    // The same goes for the other.
    flies_once(other, piece)
  }
}

proof fn flies_once(tube: Tube, piece: Piece) {
  require tube.flown.has(piece)
  claim tube.flown.count_of(piece) == 1

  // Each copy of the piece would have its knot, which is in one place only.
  each_copy_has_the_link(tube.flown, piece, piece.knot)
}

proof fn each_copy_has_the_link(pieces: [Piece], piece: Piece, link: Int) {
  require piece.has(link)
  claim pieces.count_of(piece) <= pieces.count(out => out.has(link))
}

// Takes a piece out of the building. Returns false if some of it is already flying.
pub fn Tube.fling(edit self, piece: Piece) -> Bool {
  claim result == old @can_fling(piece)
  claim @standing.size == old @standing.size
  claim if result { @flown == old @flown + [piece] } else { identical(self, old self) }

  if not @can_fling(piece) { return false }
  mark(edit @standing, piece, false)
  @flown.push(piece)
  true
}

// Puts the piece at `index` in `flown` back into the building, and changes no other link.
pub fn Tube.reel_in(edit self, index: Int) {
  require 0 <= index < @flown.size
  claim @standing.size == old @standing.size
  claim @flown == old @flown[..index] + old @flown[index + 1..]
  claim every link in 0..@standing.size {
    @standing[link] == ((old @standing)[link] or (old @flown)[index].has(link))
  }

  piece = @flown.remove(index)
  mark(edit @standing, piece, true)
}

pub proof fn reeling_in_undoes_a_fling(before: Tube, piece: Piece) {
  require before.can_fling(piece)
  claim flung_and_reeled_in(before, piece) == before
}

fn flung_and_reeled_in(take tube: Tube, piece: Piece) -> Tube {
  if tube.fling(piece) { tube.reel_in(tube.flown.size - 1) }
  tube
}

fn mark(edit standing: List<Bool>, piece: Piece, is_standing: Bool) {
  for link in piece.from..piece.to { standing[link] = is_standing }
}
