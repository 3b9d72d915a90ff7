// How a piece of tube folds into a kite. Its outline and its tail are exactly as long as the piece.
import math { pi, tau }
import ./blueprint { link_length }
import ./geometry { Point, divide, length_of, line, point, polar }

pub type Shape = diamond | swallow | star | fish | butterfly | rocket | heart | cat | sun

const longest_tail = 42
const fewest_links_to_fold = 8

// The joints of a kite's outline, about its middle. They start and end where the tail joins. A
// scrap that's too short to fold is all tail.
pub fn fold(shape: Shape, links: Int) -> List<Point> {
  if links < fewest_links_to_fold { return [Point {}] }
  outline_links = links - min(links / 4, longest_tail)
  joints = divide(silhouette(shape), outline_links)
  scale = F64(outline_links) * link_length / length_of(joints)
  joints.map(joint => joint * scale)
}

// Adds the rest of a kite's links to its outline, as a tail that streams in the wind.
pub fn with_tail(outline: [Point], links: Int, wind: F64, seconds: F64) -> List<Point> {
  var joints: List<Point> = outline
  for i in 0..links + 1 - outline.size {
    freedom = min(F64(i) / 12.0, 1.0)
    ripple = 0.7 * (F64(i) * 0.33 - seconds * 5.0).sin()
    joints.push(joints[joints.size - 1] + polar(link_length, pi / 2.0 + freedom * (ripple - wind)))
  }

  joints
}

fn silhouette(shape: Shape) -> List<Point> {
  match shape {
    :diamond => mirrored([(0, 62), (40, 0), (0, -36)])
    :swallow => mirrored([
      (0, 30), (17, 52), (9, 8), (30, 2), (72, 18), (52, -14), (28, -24), (10, -18), (8, -32),
      (0, -44),
    ])
    :star => spiked(5, 0.48)
    :fish => mirrored([
      (0, 48), (27, 64), (8, 32), (23, 10), (42, 10), (27, -12), (23, -34), (12, -51), (0, -58),
    ])
    :butterfly => mirrored([
      (0, 20), (18, 44), (36, 42), (42, 24), (24, 4), (48, -6), (60, -34), (48, -46), (22, -36),
      (0, -12),
    ])
    :rocket =>
      mirrored([(0, 36), (14, 36), (36, 56), (36, 28), (21, 10), (22, -18), (14, -44), (0, -64)])
    :heart =>
      mirrored([(0, 48), (30, 20), (45, -4), (46, -24), (35, -38), (18, -40), (6, -32), (0, -20)])
    :cat =>
      mirrored([(0, 38), (22, 35), (39, 22), (46, 4), (41, -16), (42, -52), (16, -30), (0, -32)])
    :sun => spiked(9, 0.74)
  }
}

// A whole outline, from its right half, which goes from the bottom to the top.
fn mirrored(half: [(Int, Int)]) -> List<Point> {
  right = line(half)
  right + right.reversed().map(at => point(-at.x, at.y))
}

fn spiked(spikes: Int, waist: F64) -> List<Point> {
  List.filled_by(2 * spikes + 1, i => {
    polar(if i % 2 == 0 { waist } else { 1.0 }, pi / 2.0 + tau * F64(i) / F64(2 * spikes))
  })
}
