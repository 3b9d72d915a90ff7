// Flying the last reeling again.
import ../rules/tube { Piece }
import ./blueprint { Part, schoolhouse }
import ./helpers { Turn, down, fling, stretch, stretch_part, take_turn, takeoff }
import ./scene as scenes { Scene }
import ./shapes { Shape }

// Waits after each turn for just as long as a kite takes to come home.
fn after(turns: [Turn]) -> Scene {
  var scene = Scene()
  for turn in turns {
    take_turn(edit scene, turn)
    scene.advance(700)
  }

  scene
}

fn parts_flying(scene: Scene) -> List<Part> {
  scene.fleet.kites.map(kite => schoolhouse.links[kite.piece.knot].part)
}

test "a kite is on offer from the moment that it's home, and only once" {
  var scene = after([:fling(:left_fence, 5)])
  take_turn(edit scene, each(Turn.reel(:left_fence), :reel_all))
  scene.advance(699)
  expect not scene.can_fly_again()
  scene.advance(1)
  expect scene.can_fly_again()
  scene.fly_again()
  expect parts_flying(scene) == [:left_fence] and not scene.can_fly_again()
}

test "a kite that's already on its way home is no part of a later reeling" {
  var scene = after([:fling(:left_fence, 5), :fling(:clock, 2), :fling(:tree, 2)])
  take_turn(edit scene, :reel(:clock))
  scene.advance(300)
  scene.reel_all()
  take_turn(edit scene, :reel(:clock))
  scene.reel_all()
  scene.advance(700)
  scene.fly_again()
  expect parts_flying(scene) == [:left_fence, :tree]
}

test "a fleet flies again in its old shapes, which aren't those that new kites would get" {
  var scene = after([:fling(:tree, 1)] + takeoff + [:reel(:tree)])
  before = scene.fleet.kites.map(kite => (kite.piece, kite.shape))
  expect before.map(((_, shape)) => shape) == [:swallow, :star, :fish, :butterfly]
  scene.reel_all()
  scene.advance(20_000)
  scene.fly_again()
  expect scene.fleet.kites.map(kite => (kite.piece, kite.shape)) == before
}

test "a kite whose tube has been flung since stays home, and the rest of its reeling fly" {
  var scene = after(takeoff + [:reel_all, :fling(:clock, 1)])
  scene.fly_again()
  expect parts_flying(scene) == [:clock, :left_fence, :right_fence, :door]
  expect scene.fleet.tube.flown.map(piece => piece.size()) == [44, 220, 220, 220]
}

test "if that leaves no kite, nothing is on offer and a stretch is left alone" {
  var scene = after([:fling(:clock, 5), :reel_all, :fling(:clock, 1)])
  stretch_part(edit scene, :tree, 88)
  scene.fly_again()
  expect not scene.can_fly_again() and parts_flying(scene) == [:clock]
  expect scene.held_piece()?.size() == 88
}

test "a stretch of the kite's own tube is put back, and doesn't keep it home" {
  var scene = after([:fling(:clock, 5), :reel_all])
  stretch_part(edit scene, :clock, 44)
  scene.fly_again()
  expect scene.grip is none and scene.fleet.tube.flown.map(piece => piece.size()) == [220]
}

test "a kite leaves from its place in the tilted building, which twangs, and folds as before" {
  var scene = after([:fling(:left_fence, 5), :fling(:tree, 2)])
  scene.advance(3000)
  before = copy scene.fleet.kites[1]
  take_turn(edit scene, :reel(:tree))
  scene.advance(4000)
  home = scene.posture().joints(before.piece.from, before.piece.to)
  scene.fly_again()
  expect scene.posture().tugs.size == 1 and scene.posture().tugs[0].by.length() > 10.0
  for i, joint in scene.fleet.kites[1].joints(scene.sky, home) {
    expect joint.distance_to(home[i]) < 0.001
  }

  scene.advance(3000)
  expect scene.posture().tugs.is_empty()
  for i, joint in scene.fleet.kites[1].joints(scene.sky, home) {
    expect joint.distance_to(before.joints(scene.sky, home)[i]) < 0.001
  }
}

test "a kite keeps clear of one that has perched by its old place" {
  var scene = after([:fling(:clock, 2)])
  old_place = scene.sky.place(scene.fleet.kites[0].perch)
  scene.reel_all()
  scene.advance(700)
  take_turn(edit scene, :fling(:door, 2))
  newcomer = scene.sky.place(scene.fleet.kites[0].perch)
  expect newcomer.distance_to(old_place) < 60.0
  scene.fly_again()
  expect scene.sky.place(scene.fleet.kites[1].perch).distance_to(newcomer) > 110.0
}

test "the whole tube, flung in scraps, flies again" {
  var scene = Scene()
  for gap in [20, 1] {
    for link in 0..schoolhouse.links.size by gap {
      if scene.fleet.tube.is_standing(link) { fling(edit scene, link, down(24.25)) }
    }
  }

  (pieces, balance) = (copy scene.fleet.tube.flown, copy scene.poise.balance)
  expect pieces.size == 169 and scene.fleet.tube.links_standing() == 0
  scene.reel_all()
  scene.advance(700)
  scene.fly_again()
  expect scene.fleet.tube.flown == pieces and scene.poise.balance == balance
}

// A plain model, from the ticket's words. It keeps the time at which each reeled kite is due home.
data Flier { piece: Piece, shape: Shape, due: Int? = none }
data Model { now: Int = 0, out: List<Flier> = [], last: List<Flier> = [], last_due: Int = 0 }

fn Model.reel(edit self, is_chosen: fn(Flier) -> Bool) {
  taken = @out.filter(flier => flier.due is none and is_chosen(flier))
  if taken.is_empty() { return }
  for edit flier in @out {
    if taken.has(flier) { flier.due = @now + 700 }
  }

  @last = taken
  @last_due = @now + 700
}

fn Model.offer(self) -> List<Flier> {
  if @now < @last_due { return [] }
  @last.filter(flier => {
    @out.all(other => other.piece.to <= flier.piece.from or flier.piece.to <= other.piece.from)
  })
}

type Move = fling(link: u8, size: u8) | reel(u8) | reel_all | fly_again | wait(u8)

test "any play offers and flies just the kites that the model does" (moves: List<Move>) {
  var scene = Scene(), model = Model {}
  for move in moves {
    match move {
      :fling(link, size) => {
        // These are near enough to each other that they often want the same tube.
        stretch(edit scene, 3 * Int(link), down(24.25 + F64(size)))
        if scene.let_go() is some(piece) {
          model.out.push(Flier { piece, shape: scene.fleet.kites[model.out.size].shape })
        }
      }
      :reel(index) => if model.out.get(Int(index) % 4)?.piece.knot is some(knot) {
        scene.reel(knot)
        model.reel(flier => flier.piece.knot == knot)
      }
      :reel_all => {
        scene.reel_all()
        model.reel(_ => true)
      }
      :fly_again => {
        scene.fly_again()
        offer = model.offer()
        model.out.extend(offer)
        if not offer.is_empty() { model.last = [] }
      }
      :wait(time) => {
        ms = Int(time) % 4 * 350
        scene.advance(ms)
        model.now += ms
        model.out.retain(flier => flier.due is none or (flier.due else 0) > model.now)
      }
    }

    expect scene.can_fly_again() == not model.offer().is_empty()
    expect scene.fleet.kites.map(kite => (kite.piece, kite.shape, kite.is_flying()))
      == model.out.map(flier => (flier.piece, flier.shape, flier.due is none))
  }
}
