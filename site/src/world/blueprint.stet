// The shape that the tube is bent into. It runs unbroken from the flag to the tree, and the origin
// is the middle of the floor. As in a real neon sign, it's blacked out where it crosses between
// parts.
import math { pi }
import ../rules/balance { Arm }
import ../rules/classroom { wall }
import ./geometry { Point, divide, length_of, line, point, ring }

pub const link_length = 4.0
pub const half_width = 360.0

// The yard is painted down to this far below the floor, where it rests on the street.
pub const yard_depth = 9.0

// The parts are listed from left to right, which is how the arrow keys go through them.
pub table Part | label: Str         | hue: Int {
  flag         | "the flag"         | 355
  left_fence   | "the left fence"   | 172
  left_wall    | "the left wall"    | 325
  left_window  | "the left window"  | 195
  bell         | "the bell"         | 45
  word         | "the word SCHOOL"  | 48
  clock        | "the clock"        | 185
  door         | "the door"         | 22
  tower        | "the tower"        | 285
  roof         | "the roof"         | 335
  floor        | "the floor"        | 270
  right_window | "the right window" | 195
  right_wall   | "the right wall"   | 325
  right_fence  | "the right fence"  | 172
  tree         | "the tree"         | 115
}

pub data Link { part: Part, is_lit: Bool }

// Link i runs from joint i to joint i + 1.
pub data Blueprint { joints: List<Point>, links: List<Link> }

pub const schoolhouse = bend_schoolhouse()
pub const arms: List<Arm> = List.filled_by(schoolhouse.links.size, link => arm_of(link))

fn arm_of(link: Int) -> Arm {
  schoolhouse.joints[link].x.round().to_int() else panic("a joint isn't a number")
}

fn bend_schoolhouse() -> Blueprint {
  var plan = Blueprint { joints: [point(-350.0, -168.0)], links: [] }
  plan.bend(:flag, line([(-350, -168), (-286, -190), (-356, -214), (-356, 0)]))
  plan.bend(:left_fence, fence(-356, -wall, 5))
  plan.bend(:left_wall, line([(-wall, 0), (-wall, -172)]))
  plan.bend(:roof, line([(-228, -180), (-172, -268), (-44, -268)]))
  plan.bend_tower()
  plan.bend(:roof, line([(44, -268), (172, -268), (228, -180), (-214, -180)]))
  plan.bend_word()
  plan.bend(:right_wall, line([(wall, -172), (wall, 0)]))
  plan.bend(:floor, line([(wall, 0), (32, 0)]))
  plan.bend(:door, line([(32, 0), (32, -80), (28, -95), (17, -106), (0, -110)]))
  plan.bend(:door, line([(0, -110), (-17, -106), (-28, -95), (-32, -80), (-32, 0)]))
  plan.bend(:floor, line([(-32, 0), (8 - wall, 0)]))
  plan.bend(:left_window, window(-166))
  plan.bend(:bell, line([(-20, -132), (-13, -141), (-11, -156), (-5, -163), (5, -163)]))
  plan.bend(:bell, line([(5, -163), (11, -156), (13, -141), (20, -132), (-14, -132)]))
  plan.bend(:bell, line([(-5, -128), (0, -123), (5, -128)]))
  plan.bend(:right_window, window(74))
  plan.bend(:right_fence, fence(wall + 8, 322, 4))
  plan.bend_tree()
  plan
}

// Goes on with the tube along `path`, after crossing unlit to its start.
fn Blueprint.bend(edit self, part: Part, path: [Point]) {
  end = @joints[@joints.size - 1]
  if end.distance_to(path[0]) > 1.0 { @extend(Link { part, is_lit: false }, [end, path[0]]) }
  @extend(Link { part, is_lit: true }, path)
}

fn Blueprint.extend(edit self, link: Link, path: [Point]) {
  count = (length_of(path) / link_length).round().to_int_clamped(1, 1000)
  @joints.extend(divide(path, count)[1..])
  @links.grow_by(count, link)
}

fn Blueprint.bend_tower(edit self) {
  @bend(:tower, line([(-44, -268), (-44, -348), (-58, -348), (0, -398)]))
  @bend(:tower, line([(0, -398), (58, -348), (44, -348), (44, -312)]))
  @bend(:clock, ring(point(0.0, -312.0), 0.0, _ => 30.0))
  @bend(:clock, line([(0, -334), (0, -312), (8, -299)]))
  @bend(:tower, line([(44, -308), (44, -268)]))
}

const letter_s = [
  (0, -6), (8, 0), (23, 0), (32, -7), (32, -17), (24, -23),
  (8, -26), (0, -32), (0, -41), (9, -48), (23, -48), (31, -43),
]

const letter_c = [(32, -41), (24, -48), (10, -48), (0, -37), (0, -11), (10, 0), (24, 0), (32, -7)]
const letter_h = [(0, 0), (0, -48), (0, -24), (32, -24), (32, 0), (32, -48)]

const letter_o = [
  (10, -48), (0, -37), (0, -11), (10, 0), (23, 0), (33, -11), (33, -37), (23, -48), (10, -48),
]

const letter_l = [(2, -48), (2, 0), (32, 0)]

fn Blueprint.bend_word(edit self) {
  letters = [
    line(letter_s),
    line(letter_c),
    line(letter_h),
    line(letter_o),
    line(letter_o),
    line(letter_l),
  ]
  for i, letter in letters {
    corner = point(-138.0 + 49.0 * F64(i), -200.0)
    @bend(:word, letter.map(at => corner + at))
  }
}

fn Blueprint.bend_tree(edit self) {
  @bend(:tree, line([(322, 0), (329, -14), (331, -70), (334, -104)]))
  @bend(
    :tree,
    ring(point(334.0, -142.0), pi / 2.0, angle => 38.0 + 10.0 * (3.5 * angle).sin().abs()),
  )
  @bend(:tree, line([(334, -104), (340, -70), (343, -14), (352, 0)]))
}

fn fence(from: Int, to: Int, pickets: Int) -> List<Point> {
  var path = line([(from, 0)])
  for i in 0..pickets {
    x = from + (to - from) * (2 * i + 1) / (2 * pickets)
    path.append(line([(x - 7, 0), (x - 7, -46), (x, -58), (x + 7, -46), (x + 7, 0)]))
  }

  path + line([(to, 0)])
}

// A frame with a bar up its middle.
fn window(left: Int) -> List<Point> {
  (middle, right) = (left + 46, left + 92)
  line([
    (middle, -92),
    (left, -92),
    (left, -154),
    (right, -154),
    (right, -92),
    (middle, -92),
    (middle, -150),
  ])
}
