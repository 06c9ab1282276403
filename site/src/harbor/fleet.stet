// Three square-rigged boats, which are sheets and shorts on a line, with a basket under each.
import math { pi }
import shading { Rgb, Vec2, abs, fract, smoothstep, srgb, vec2 }
import ../hope { Hope }
import ../laundry/wicker
import ../painting { Brush, fine, ramp, wander }
import ../path { Path, Place }

const canvas_brush = Brush { size: 0.6, length: 4.5, variety: 0.05 }
const trims: [u32; _] = [0xee5a48, 0x4a86d8, 0xf2a53a, 0x3fae96, 0xe873a4]

const mainsail =
  "-6.4,-26 Q 0,-24.8 6.4,-26 Q 9.4,-17 6.6,-7.6 Q 1,-10.4 -6.6,-7.2 Q -4,-16 -6.4,-26"

const topsail = "-3.2,-34 3.2,-34 Q 5.4,-31 5,-27.6 Q 0.6,-29.6 -4.6,-27.6 Q -3,-31 -3.2,-34"

// The clothesline, and each boat's washing.
pub const lines = 1 + 3 * washing_lines

// A boat's origin is at its waterline, under the mast.
pub fn add(edit hope: Hope, fleet: Place) {
  claim hope.pen.lines == old hope.pen.lines + lines

  boats = [F32(-16.8), 0, 16.8].map(
    x => fleet.part(x - 1, hope.dice.spread(2), size: hope.dice.between(0.86, 1.04))
  )
  draw_clothesline(edit hope, boats)
  (first_trim, striped) = (hope.dice.count(1, trims.size), hope.dice.count(0, 2))
  for number, boat in boats {
    trim = srgb(trims[(first_trim + number) % trims.size])
    paint_hull(edit hope, boat, trim)
    paint_sails(edit hope, boat, trim, is_ticking: number == striped)
    draw_washing(edit hope, boat)
  }
}

fn paint_hull(edit hope: Hope, boat: Place, trim: Rgb) {
  for _ in 0..70 {
    depth = hope.dice.between(0, 2.3).powi(2)
    ripple = boat.point(hope.dice.spread(6), depth + 0.8)
    hope.paint.dab(ripple, vec2(1.3, 0), 0.2, ramp([0x2f5f96, 0x5a8fb0, 0xfff4dc], depth / 3))
  }

  hope.paint.follow(boat.path("0,-3 0,-37"), 0.22, srgb(0xb9865a))
  hope.paint.follow(boat.path("6,-4 10,-6"), 0.17, srgb(0xb9865a))
  hope.paint.fill(
    boat.path("-7.6,-5.2 Q 0,-3 8.2,-5.4 Q 7,-1 5,0.8 -5.6,0.8 Q -7.2,-1.6 -7.6,-5.2"),
    fine,
    at => ramp(
      [0xf0b865, 0xd08a45, 0x9c5a3a],
      boat.local(at).y / 5 + 0.8 + wander(at, 6, 0.5) * 0.3,
    ),
    at => (boat.at.x - at.x) * 0.04,
  )

  hope.paint.follow(boat.path("-7.2,-4.9 Q 0,-2.8 7.6,-5"), 0.32, trim)
  hope.paint.block(boat.path("0,-37.4 Q 2,-37.2 4.6,-36 Q 2,-36 0,-35.6"), trim)
}

fn paint_sails(edit hope: Hope, boat: Place, trim: Rgb, is_ticking: Bool) {
  hope.paint.fill(
    boat.path(mainsail),
    canvas_brush,
    at => sail_color(boat.local(at), trim, is_ticking),
    at => if is_ticking or boat.local(at).y < -16 {
      pi / 2 + (boat.local(at).y + 17) * 0.035 * boat.facing
    } else {
      (at.x - boat.at.x) * 0.05
    },
  )

  hope.paint.fill(
    boat.path(topsail),
    fine,
    at => trim.mix(srgb(0xfffaf0), 0.4 + boat.local(at).x * 0.06),
    _ => pi / 2,
  )

  hope.paint.follow(boat.path("-7,-26 7,-26"), 0.18, srgb(0xb9865a))
  hope.paint.follow(boat.path("-3.8,-34 3.8,-34"), 0.16, srgb(0xb9865a))
}

// A sail is striped like mattress ticking, or else has two bands along its hem.
fn sail_color(at: Vec2, trim: Rgb, is_ticking: Bool) -> Rgb {
  across = at.x + (at.y + 17).powi(2) * 0.017
  down = at.y - at.x * at.x * 0.03
  is_dyed = if is_ticking { fract(across / 3.4) < 0.36 } else { abs(abs(down + 12.8) - 1) < 0.5 }
  cloth = ramp([0xb9bce8, 0xf3eef2, 0xffffff, 0xfff3d6], smoothstep(-7, 8, across))
  if is_dyed { cloth * trim.mix(cloth, 0.15) } else { cloth }
}

// Two ropes run between two posts, one along each row of yards.
fn draw_clothesline(edit hope: Hope, boats: [Place]) {
  lower = Path { points: boats.flat_map(boat => boat.path("-6.4,-26.1 6.4,-26.1").points) }
  upper = Path { points: boats.flat_map(boat => boat.path("-3.2,-34 3.2,-34").points).reversed() }
  near_post = boats[0].path("-8.8,-1 -8.8,-36.5 -8.8,-27")
  far_post = boats[boats.size - 1].path("9.6,-27 9.6,-1 9.6,-36.5 9.6,-35.5")
  hope.pen.line(
    near_post.then(lower).then(far_post).then(upper).then(boats[0].path("-3.2,-34 -8.8,-35.5"))
  )
}

// A sheet, some shorts, a basket and its weave.
const washing_lines = 4

fn draw_washing(edit hope: Hope, boat: Place) {
  claim hope.pen.lines == old hope.pen.lines + washing_lines

  top = "-6.4,-26 -5.8,-25 -6,-27.8 -5.2,-27.8 -5.4,-25 -5.2,-25.8"
    + " Q 0,-24 5.2,-25.8 5.4,-25 5.2,-27.8 6,-27.8 5.8,-25 6.4,-26"
  hem = "Q 5,-7 3.4,-8.4 Q 4.6,-13 4.2,-18 Q 4.6,-13 3.4,-8.4"
    + " Q 1.6,-9.6 0.4,-8.4 Q -1,-7.4 -2.4,-8.4 Q -1.2,-12 -1.4,-15 Q -1.2,-12 -2.4,-8.4"
  hope.pen.outline(
    boat.path("{top} Q 9.4,-17 6.6,-7.6 {hem} Q -4,-8.8 -6.6,-7.2 Q -4,-16 -6.4,-26"),
    nib: :regular,
  )
  shorts = "-3.4,-32.7 -3.2,-34 3.2,-34 3.8,-32.7 Z"
    + " -4.6,-28.4 -0.6,-27.8 0.3,-30.2 1.2,-27.8 5.2,-28.4 3.8,-32.7"
  hope.pen.outline(boat.path(shorts), nib: :regular)

  handles =
    "-7.4,-4.4 -6.6,-4.4 Q -5.4,-7.6 -3.8,-4.4 -6.6,-4.4 6.6,-4.4 Q 5.4,-7.6 3.8,-4.4 7.4,-4.4"
  hope.pen.cover(boat.path("-7.4,-4.4 7.4,-4.4 5.6,0.9 -5.6,0.9"))
  hope.pen.line(boat.path("{handles} 7,-3.1 -7,-3.1 7,-3.1 5.6,0.9 -5.6,0.9 Z"))
  wicker.draw(edit hope.pen, boat.part(0, -1.1), 6.3, 2, 5)
}
