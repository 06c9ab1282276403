// Two whales, which are sacks of washing. Their tails are the sacks' tied necks, and the spout is a
// pair of socks.
import math { pi }
import shading { Rgb, direction, fract, srgb, vec2 }
import ../hope { Hope }
import ../painting { Brush, fine, ramp, wander }
import ../path { Path, Place }

// Each runs from shadow to light.
const hides: [[u32; 3]; _] = [
  [0x3c4c9c, 0x5c78c4, 0x9cb8e8],
  [0x5c4c98, 0x8878bc, 0xc4b4e0],
  [0x386888, 0x5894ac, 0xa0ccd4],
]

const skin = Brush { size: 0.7, length: 4, scatter: 0.3, variety: 0.1 }

// One lies on the water with its tail in the air, and the other is diving.
const basking = "-15,0.6 Q -19,-7 -15.6,-14.6 Q -8,-19.4 1,-15.6 Q 8,-12.6 9.2,-19 12.4,-19"
  + " Q 15,-3 5,0.6 Q -5,1.6 -15,0.6"

const diving = "-9,0.6 Q -11,-10 -4,-17 Q 0.6,-21 1.4,-25 4.6,-25 Q 5,-20 6.6,-15"
  + " Q 9.6,-7 7,0.6 Q 0,2 -9,0.6"

const stencil: List<Str> = [
  "0,0 0.7,3.6 1.4,1 2.1,3.6 2.8,0",
  "0,3.6 1.2,0 2.4,3.6 2,2.4 0.4,2.4",
  "2.2,0.4 Q 0,-0.8 0.1,1 Q 0.4,1.7 1.2,1.8 Q 2.4,2 2.3,2.8 Q 2,4.4 0,3.2",
  "0,0 0,3.6 0,1.8 2.2,1.8 2.2,0 2.2,3.6",
]

pub const lines = diver_lines + basker_lines

// The origin is at the waterline, between them.
pub fn add(edit hope: Hope, pod: Place) {
  claim hope.pen.lines == old hope.pen.lines + lines

  hide = hope.dice.count(0, hides.size - 1)
  diver = pod.part(15, hope.dice.between(-1.5, 0), size: hope.dice.between(0.9, 1.04))
  add_diver(edit hope, diver, hides[(hide + 1) % hides.size])
  basker = pod.part(-9, hope.dice.between(0.5, 2), size: hope.dice.between(0.88, 0.98))
  add_basker(edit hope, basker, hides[hide])
}

// The sack, its patch and its neck.
const diver_lines = 2 + tail_lines

fn add_diver(edit hope: Hope, whale: Place, hide: [u32]) {
  claim hope.pen.lines == old hope.pen.lines + diver_lines

  hope.paint.fill(
    whale.path(diving),
    skin,
    at => {
      spot = whale.local(at)
      across = spot.x - spot.y * spot.y * 0.004
      hide_color(hide, 0.75 + across * 0.06 + wander(at, 2, 4) * 0.2, across - 2.4 - spot.y * 0.04)
    },
    at => pi / 2 - whale.local(at).y * 0.02 * whale.facing,
  )

  hope.paint.block(whale.path("-7.4,-11.4 Q -11,-11 -12.4,-13 Q -12.6,-8 -8.8,-5.6"), srgb(hide[0]))
  hope.paint.block(
    whale.path("0,-1 Q 4,-2 10.4,-9.6 Q 3,-8.6 -1,-4"),
    srgb(hide[0]),
    angle: -0.6 * whale.facing,
  )
  paint_wash(edit hope, whale.part(-1, 0), 9)
  hope.pen.outline(whale.path(diving))
  draw_patch(edit hope, whale.part(-2, -10))
  add_tail(edit hope, whale.part(3, -25), hide)
}

// The sack, its seam and its patch, and then the socks, each letter and the neck.
const basker_lines = 3 + sock_lines + stencil.size + tail_lines

fn add_basker(edit hope: Hope, whale: Place, hide: [u32]) {
  claim hope.pen.lines == old hope.pen.lines + basker_lines

  hope.paint.fill(
    whale.path(basking),
    skin,
    at => {
      spot = whale.local(at)
      jaw = -5.4 - max(-spot.x - 10, 0) * 0.25 + max(spot.x + 6, 0).powi(2) * 0.035
      hide_color(hide, 0.1 - spot.y / 24 + wander(at, 4, 2) * 0.2, (spot.y - jaw) / 0.75)
    },
    at => whale.local(at).x.powi(3) * -0.0007 * whale.facing - 0.1 * whale.facing,
  )

  hope.paint.follow(whale.path("-17,-7.2 Q -11,-4 -6,-6.4"), 0.22, srgb(hide[0]) * 0.5)
  hope.paint.dab(whale.point(-7.6, -9), vec2(0.9, 0), 0.7, srgb(0xffffff))
  hope.paint.dab(whale.point(-7.8, -9), vec2(0.55, 0), 0.5, srgb(0x302c50))
  hope.paint.block(whale.path("-3.6,-5.6 Q 1,-6 3.4,-0.6 Q -2,-0.6 -3.6,-5.6"), srgb(hide[0]))
  paint_wash(edit hope, whale.part(-4, 0), 14)

  blowhole = whale.part(-8, -17)
  paint_spout(edit hope, blowhole)

  // Its nose is the sack's bottom seam, which has a corner at each end.
  seam = "-11,0.8 -18,1.8 -15.8,-2.4 Q -18.4,-7.6 -16,-12.6 -17.8,-17.6 -12,-16.4"
  hope.pen.outline(
    whale.path(
      "{seam} Q -6,-18.4 1,-15.6 Q 8,-12.6 9.2,-19 12.4,-19 Q 15,-3 5,0.6 Q -3,1.4 -11,0.8"
    )
  )
  stitches = "-14.6,-0.8 -13.4,-2 -15,-3.6 -13.8,-5.2 -15.4,-6.8"
    + " -13.8,-8.4 -15.2,-10 -13.6,-11.6 -14.8,-13.4 -13.4,-14.6"
  hope.pen.line(whale.path(stitches), nib: :thin)
  draw_patch(edit hope, whale.part(-8.4, -8.6))
  draw_socks(edit hope, blowhole)
  label = Place { ..whale.part(3.4, -11), facing: 1 }
  for k, letter in stencil {
    hope.pen.line(label.part(F32(k) * 3.4 - 6.4, 0).path(letter))
  }

  add_tail(edit hope, whale.part(10.8, -19), hide)
}

// The belly is pale and grooved. `groove` counts along it, and is negative on the back.
fn hide_color(hide: [u32], light: F32, groove: F32) -> Rgb {
  if groove < 0 { return ramp(hide, light) }
  if fract(groove / 2) < 0.7 { srgb(0xf4f0ec) } else { srgb(hide[2]) }
}

// The white water where a whale meets the sea, and its shadow beyond that.
fn paint_wash(edit hope: Hope, waterline: Place, reach: F32) {
  for k in 0..170 {
    x = hope.dice.spread(reach + 1.5)
    if k < 80 {
      depth = hope.dice.between(0, 2.2).powi(2)
      color = ramp([0x2f5f96, 0x5a8fb0], depth / 4)
      hope.paint.dab(waterline.point(x, 1.4 + depth), vec2(1.3, 0), 0.2, color)
    } else {
      rise = hope.dice.between(-1.6, 0.4 + (x / reach).powi(4) * 2)
      spray = direction(rise * x * waterline.facing * -0.04) * 0.8
      hope.paint.dab(waterline.point(x, -rise), spray, 0.24, srgb(0xffffff), variety: 0.04)
    }
  }
}

// The sack's neck, with its cord.
const tail_lines = 1

// The origin is where the tail is thinnest, which is where the cord is tied.
fn add_tail(edit hope: Hope, tail: Place, hide: [u32]) {
  claim hope.pen.lines == old hope.pen.lines + tail_lines

  hope.paint.fill(
    tail.path("-1.6,1 Q -7.6,-1.6 -8.4,-8 Q -3,-7.6 0,-5 Q 3,-7.6 8.4,-8 Q 7.6,-1.6 1.6,1"),
    fine,
    at => ramp(hide, 0.3 - tail.local(at).y / 12 + wander(at, 2, 2) * 0.2),
    at => (at.y - tail.at.y - 2).atan2(at.x - tail.at.x),
  )

  left = "-1.6,-0.6 Q -6,-3 -7.4,-7 Q -5.6,-8.6 -3.8,-6.8 -1.6,-2.6 -3.8,-6.8 Q -2,-7.6 -0.6,-5.6"
  right =
    "-0.2,-2.6 -0.6,-5.6 Q 1.6,-8 3.6,-6.6 1.4,-2.6 3.6,-6.6 Q 5.6,-8.6 7.4,-7 Q 6,-3 1.6,-0.6"
  hope.pen.cover(tail.path("{left} {right}"))

  // The pen goes on into the cord. That goes twice around, is tied in a bow, and puckers the cloth.
  turns =
    "2,0 2,-0.8 -2,-0.8 -2,0 2,0 2,0.8 0.6,0.8 1.6,5.4 0.6,0.8 -0.6,0.8 -2,6 -0.6,0.8 -2,0.8 -2,0"
  bow = "Q -5,-2 -5.6,0 Q -5,2 -2,0 Q -4.6,2 -4.4,5"
  hope.pen.line(tail.path("{left} {right} {turns} {bow}"))
}

fn paint_spout(edit hope: Hope, blowhole: Place) {
  for side in [F32(-1), 1] {
    jet = Place { ..blowhole, facing: side }
    for _ in 0..170 {
      t = hope.dice.between(0, 1)
      at = jet.point(0.6 + t * t * 7.4, (t * 1.45 - 1).powi(2) * 9.6 - 9.6)
      heading = vec2(t * 14.8 * side, (t * 1.45 - 1) * 27.8).normalize_or_zero()
      color = ramp([0xffffff, 0xffffff, 0xb4e4f8], hope.dice.between(0, 1))
      hope.paint.dab(at + hope.dice.offset(0.3 + t * t * 1.5), heading, 0.25, color, variety: 0.03)
    }
  }
}

// The pair of socks, and the tear.
const sock_lines = 2

// They burst out feet first, back to back, with a heel where each jet bends.
fn draw_socks(edit hope: Hope, blowhole: Place) {
  claim hope.pen.lines == old hope.pen.lines + sock_lines

  // The tear hides a stretch of the sack's outline, and its edge is in front of the socks.
  tear = "-1.7,-0.2 -3.3,-2.2 -3.3,-0.9 -5,-1.3 -3.6,0.4 -2.6,0.5 -2.7,2.2 -1.2,1.1 -0.3,3.2"
    + " 0.9,1.1 2.2,2.4 2.5,0.5 3.6,0 5,-2 2.9,-1.1 1.7,-0.2"
  hope.pen.cover(blowhole.path(tear))

  stripes = "0,2.4 0,-2.6 1.8,-2.6 0,-2.6 0,-4 1.9,-4 0,-4"
  heel = "Q 0,-6.4 0.6,-8.4 Q 3,-8.4 3.4,-11.1 Q 3,-8.4 0.6,-8.4 Q 0.3,-11.8 3.4,-11.1"
  toe = "Q 6,-11 7.8,-10.1 Q 6.4,-8.6 6.8,-6.4 Q 6.4,-8.6 7.8,-10.1 Q 10,-8.6 9.3,-6.9"
  instep = "Q 8.6,-5.5 6.8,-6.4 Q 4,-8.3 2.9,-7.2 Q 2.1,-6.2 1.9,-4 1.6,1.6"
  socks = [F32(-1), 1].map(
    side => Place { ..blowhole, facing: side }.path("{stripes} {heel} {toe} {instep}")
  )

  hope.pen.outline(Path { points: socks[0].points.reversed() }.then(socks[1]), nib: :regular)
  hope.pen.line(blowhole.path(tear))
}

// A square patch, with stitches across its edges.
fn draw_patch(edit hope: Hope, patch: Place) {
  edge = "-2.4,-2.4 -1,-2.4 -1,-3.1 -1,-1.7 -1,-2.4 1,-2.4 1,-3.1 1,-1.7 1,-2.4 2.4,-2.4"
  points = [F32(0), 1, 2, 3].flat_map(side => patch.turned_path(side * pi / 2 + 0.15, edge).points)
  hope.pen.line(Path { points }, nib: :thin)
}
