// Paints a length of the tube. Each link keeps its own color, whether it's in a wall or in a kite.
import browser
import ../world/blueprint { Link, schoolhouse }
import ../world/geometry { Point }
import ./brush { Pen, stroke, trace_path }

// `joints` are the ends of the links from `first_link` on. Pulling a length loose lights up even
// the parts of it that were blacked out.
pub fn paint_tube(pen: Pen, first_link: Int, joints: [Point], is_loose: Bool) {
  links = schoolhouse.links[first_link..first_link + joints.size - 1]
  var from = 0
  for to in 1..=links.size {
    link = links[from]
    if to < links.size and look_alike(links[to], link, is_loose) { continue }
    trace_path(pen, joints[from..=to])
    if link.is_lit or is_loose {
      stroke_neon(pen, link.part.hue)
    } else {
      // It's only a soft shadow, since a thin or a pale line would look like a scratch.
      stroke(pen, "rgb(10 4 28 / 0.17)", 6.0)
    }

    from = to
  }
}

fn look_alike(a: Link, b: Link, is_loose: Bool) -> Bool {
  a.part == b.part and (is_loose or a.is_lit == b.is_lit)
}

pub fn stroke_neon(pen: Pen, hue: Int, width: F64 = 5.0) {
  // This deep shade is a glow at night, and an outline against the sun.
  stroke(pen, "hsl({hue} 100% 20% / 0.6)", width * 1.9)
  stroke(pen, "hsl({hue} 100% 58%)", width)
  stroke(pen, "hsl({hue} 100% 91%)", width * 0.36)
}
