// Paints the town, which slides down the window as the schoolhouse climbs.
import browser
import ../world/blueprint { yard_depth }
import ../world/camera { Camera }
import ../world/geometry { point }
import ../world/sky { Sky }
import ./brush { Pen, disc, rgb, scatter }
import ./signs { Sign }

const tower_width = 160.0
const mast_height = 130.0
const tower_spacing = 172.0

// The towers stand on alternate sides of the school, from the nearest outward.
data Tower { height: F64, signs: List<Sign> = [] }

const towers = [
  Tower {
    height: 1480.0,
    signs: [
      Sign { text: "DINER", height: 300.0, hue: 8 },
      Sign { text: "ICE CREAM", height: 800.0, hue: 320 },
      Sign { text: "CINEMA", height: 1180.0, hue: 40, is_upright: true },
      Sign { text: "GOING UP?", height: 1520.0, hue: 150 },
    ],
  },
  Tower {
    height: 1830.0,
    signs: [
      Sign { text: "BAKERY", height: 280.0, hue: 35 },
      Sign { text: "POOL", height: 900.0, hue: 190, is_upright: true },
      Sign { text: "KITE REPAIR", height: 1330.0, hue: 95 },
      Sign { text: "NO HOMEWORK", height: 1870.0, hue: 350 },
    ],
  },
  Tower {
    height: 2080.0,
    signs: [
      Sign { text: "MOTEL", height: 140.0, hue: 205, is_upright: true },
      Sign { text: "ARCADE", height: 990.0, hue: 275 },
      Sign { text: "RADIO", height: 1860.0, hue: 15, is_upright: true },
    ],
  },
  Tower {
    height: 1600.0,
    signs: [
      Sign { text: "JAZZ", height: 120.0, hue: 290, is_upright: true },
      Sign { text: "SKATES", height: 1120.0, hue: 325 },
      Sign { text: "SODA", height: 1640.0, hue: 55 },
    ],
  },
  Tower { height: 900.0, signs: [Sign { text: "BIKES", height: 150.0, hue: 130 }] },
  Tower { height: 1150.0, signs: [Sign { text: "COMICS", height: 170.0, hue: 200 }] },
  Tower { height: 1300.0 },
  Tower { height: 700.0 },
]

pub fn paint(pen: Pen, sky: Sky, height: F64) {
  paint_skyline(pen, sky.camera, height * 0.3, 1, "#1f1546")
  paint_skyline(pen, sky.camera, height * 0.5 + 90.0, 2, "#150e33")

  // In a narrow window the towers crowd in behind the yard, so that their signs can still be seen.
  nearest = (sky.camera.right() - 100.0).clamp(300.0, 510.0)
  for i, tower in reverse towers {
    if height - tower.height - mast_height > sky.camera.bottom() { continue }
    side = if i % 2 == 0 { -1.0 } else { 1.0 }
    pen.save()
    pen.translate(side * (nearest + F64(i / 2) * tower_spacing), height)
    paint_tower(pen, tower, i, sky.seconds)
    pen.restore()
  }
}

fn paint_skyline(pen: Pen, camera: Camera, ground: F64, salt: Int, color: Str) {
  reach = (camera.right() / 84.0).ceil().to_int_clamped(1, 40)
  for i in -reach..reach {
    (left, top) = (F64(i) * 84.0, ground - 150.0 - 300.0 * scatter(i, salt))
    if top > camera.bottom() { continue }
    pen.fill_style = color
    pen.fill_rect(left, top, 85, camera.bottom() - top)
    pen.fill_rect(left + 20.0, top - 18.0, 40.0 * scatter(i, salt + 5), 20)
    pen.fill_style = "rgb(255 190 130 / 0.2)"
    for lit in 0..14 {
      column = (scatter(i * 14 + lit, salt) * 4.0).floor()
      pen.fill_rect(left + 11.0 + column * 17.0, top + 14.0 + F64(lit) * 30.0, 5, 8)
    }
  }
}

fn paint_tower(pen: Pen, tower: Tower, salt: Int, seconds: F64) {
  left = -tower_width / 2.0
  pen.fill_style = "#0b0720"
  pen.fill_rect(left, -tower.height, tower_width, tower.height + yard_depth)
  pen.fill_rect(left - 6.0, -tower.height, tower_width + 12.0, 10)
  pen.fill_rect(-2, -tower.height - mast_height, 4, mast_height)
  disc(
    pen,
    point(0.0, -tower.height - mast_height),
    4.0,
    rgb(0xff4050).css(opacity: 0.6 + 0.4 * (seconds * 2.0).sin()),
  )
  floors = (tower.height / 52.0).to_int_clamped(1, 100) - 1
  for is_lit in [false, true] {
    pen.fill_style = if is_lit { "#6b4536" } else { "#171036" }
    for pane in 0..floors * 4 {
      if (scatter(pane, salt) < 0.16) != is_lit { continue }
      pen.fill_rect(left + 19.0 + F64(pane % 4) * 35.0, -70.0 - F64(pane / 4) * 52.0, 17, 26)
    }
  }

  for sign in tower.signs { signs.paint(pen, sign, seconds) }
}
