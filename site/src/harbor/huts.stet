// Three beach huts, which are the guards' lockers. The life ring on one is its padlock.
import math { pi, tau }
import shading { Rgb, Vec2, direction, fract, smoothstep, srgb, vec2 }
import ../hope { Hope }
import ../painting { Brush, fine, ramp }
import ../path { Path, Place }

const paints: [u32; _] = [0xee5a48, 0x3f84dc, 0xf6b030, 0x30b090, 0xe873a4]
const trim = srgb(0xfffaf0)
const hut_width: F32 = 8

// The row of lockers, the vents of each of the three, and the padlock.
pub const lines = 5

// The origin is on the sand, under the middle hut.
pub fn add(edit hope: Hope, row: Place) {
  claim hope.pen.lines == old hope.pen.lines + lines

  huts = [-hut_width, 0, hut_width].map(x => row.part(x, 0))
  hope.paint.block(row.oval(0, 0.2, 14, 1.1), srgb(0xd0a890))
  first = hope.dice.count(0, paints.size - 1)
  for k, hut in huts {
    paint_hut(edit hope, hut, srgb(paints[(first + k) % paints.size]))
  }

  lock = huts[hope.dice.count(0, 2)].part(1.4, -7.4)
  paint_life_ring(edit hope, lock)

  hope.pen.cover(row.box(-12, -23.4, 12, -0.6))
  hope.pen.line(Path { points: huts.flat_map(hut => hut.path(locker).points) })
  for hut in huts { hope.pen.line(hut.path(vents), nib: :thin) }
  shackle = "-1.1,-1.2 Q -1.3,-3.6 0,-3.6 Q 1.3,-3.6 1.1,-1.2"
  hope.pen.outline(
    lock.path("1.8,-1.2 1.8,1.7 0,1.7 0,0.1 0,1.7 -1.8,1.7 -1.8,-1.2 {shackle} -1.1,-1.2 1.8,-1.2"),
    nib: :regular,
  )
}

// The pen crosses from the cabinet to its door by way of the hinges.
const locker = "-4,-1.4 -4,-23.4 4,-23.4 4,-21.4 -4,-21.4 -4,-17 -3,-17 -3,-20.4 3,-20.4 3,-12.6"
  + " 1.4,-12.6 1.4,-10.4 3,-10.4 3,-12.6 3,-2.6 -3,-2.6 -3,-17 -3,-6 -4,-6 -4,0.4 -2.8,0.4"
  + " -2.8,-1.4 2.8,-1.4 2.8,0.4 4,0.4 4,-21.4 4,-1.4 -4,-1.4 4,-1.4"

const vents = "-1.7,-19 1.7,-19 1.7,-18 -1.7,-18 -1.7,-19 -1.7,-17 1.7,-17 1.7,-18 1.7,-16"
  + " -1.7,-16 -1.7,-17 -1.7,-15 1.7,-15 1.7,-16"

fn paint_hut(edit hope: Hope, hut: Place, color: Rgb) {
  for stilt in ["-3.3,-2 -3.3,0.4", "3.3,-2 3.3,0.4"] {
    hope.paint.follow(hut.path(stilt), 0.5, srgb(0x9c6848))
  }

  // The boards are striped, and in shadow under the eaves.
  hope.paint.fill(
    hut.path("-3.9,-1.4 -3.9,-21 0,-25.4 3.9,-21 3.9,-1.4"),
    Brush { size: 0.4, length: 5, spill: 0.05, variety: 0.08 },
    at => {
      spot = hut.local(at)
      board = if fract(spot.x / 2.6 + 0.3) < 0.6 { color } else { color.mix(trim, 0.7) }
      board.mix(board * srgb(0xb0a8d8), smoothstep(-20, -24, spot.y - spot.x.abs()))
    },
    _ => pi / 2,
  )

  hope.paint.block(
    hut.path("-2.3,-2.4 -2.3,-11.4 Q 0,-14.6 2.3,-11.4 2.3,-2.4"),
    color * 0.8,
    angle: pi / 2,
  )
  hope.paint.dab(hut.point(1.3, -8), vec2(0.45, 0), 0.35, trim)
  hope.paint.block(hut.circle(0, -17, 1.8), trim)
  hope.paint.block(hut.circle(0, -17, 1.1), srgb(0x78b8e8))
  hope.paint.follow(hut.path("-4.4,-20.6 0,-25.6 4.4,-20.6"), 0.42, trim)
  hope.paint.follow(hut.path("-3.8,-1.8 3.8,-1.8"), 0.45, srgb(0xe0b078))
  hope.paint.follow(hut.path("0,-25.6 0,-28.6"), 0.14, srgb(0x9c6848))
  hope.paint.block(hut.path("0,-28.8 2.8,-28 0,-27.1"), color)
}

fn paint_life_ring(edit hope: Hope, ring: Place) {
  for k in 0..24 {
    outward = direction(F32(k) / 24 * tau)
    color = if k / 3 % 2 == 0 { trim } else { srgb(0xff7030) }
    hope.paint.dab(
      ring.at + outward * (1.45 * ring.size),
      outward.perpendicular() * 0.6,
      0.45,
      color,
    )
  }
}
