// Three windmills, which are electric fans. A tower is a stand, and its mound is the base.
import math { pi }
import shading { Rgb, srgb, vec2 }
import ../hope { Hope }
import ../painting { Brush, fine, ramp, wander }
import ../path { Path, Place }
import ./layout { Layout }

// A mill's sailcloth, and its tower from shadow to light.
const liveries: [(u32, [u32; 3]); _] = [
  (0xe85c44, [0x9c98c8, 0xf0e8e8, 0xfffcf0]),
  (0xf8b838, [0x984c4c, 0xd0704c, 0xf0a070]),
  (0x4c88dc, [0xa88868, 0xe8c890, 0xfff0c0]),
]

const spar = srgb(0x8c5c40)

// How far below the hub the ground is.
const tower_height: F32 = 23

pub const lines = 3 * fan_lines

// A mill's origin is at its hub.
pub fn add(edit hope: Hope, layout: Layout) {
  claim hope.pen.lines == old hope.pen.lines + lines

  for k, (cloth, walls) in liveries {
    (mill, turn) = (layout.windmills[k], pi / 4 + hope.dice.spread(0.3))
    paint_tower(edit hope, mill, walls, srgb(layout.palette.grass[2]))
    for arm in 0..4 {
      paint_sail(edit hope, mill, turn + F32(arm) * pi / 2, srgb(cloth))
    }

    hope.paint.block(mill.circle(0, 0, 1.6), srgb(0xffd860))
    draw_fan(edit hope, mill, turn)
  }
}

fn paint_tower(edit hope: Hope, mill: Place, walls: [u32], grass: Rgb) {
  foot = mill.part(0, tower_height)
  hope.paint.block(foot.oval(0, 0.4, 12, 1.4), grass)
  hope.paint.fill(
    mill.path("-5.4,20 -3.4,0 3.4,0 5.4,20"),
    fine,
    at => ramp(walls, 0.55 + mill.local(at).x / 8 + wander(at, 1.5, 0.8) * 0.15),
    at => (mill.at.x - at.x) * 0.05,
  )

  hope.paint.fill(
    foot.path("-9,0.4 -8,-2.6 -5,-3.8 5,-3.8 8,-2.6 9,0.4"),
    fine,
    at => ramp(
      [0x8c88a8, 0xbcb4b8, 0xe8dcc8],
      0.5 + foot.local(at).x / 20 + wander(at, 1.6, 0.9) * 0.5,
    ),
    _ => 0,
  )

  hope.paint.block(mill.path("-4.4,1.4 Q -4,-4.4 0,-5 Q 4,-4.4 4.4,1.4"), srgb(0x7c6880))
  hope.paint.block(
    mill.path("-1.3,19.4 -1.3,16.4 Q 0,14 1.3,16.4 1.3,19.4"),
    srgb(0x3c6c68),
    angle: pi / 2,
  )
  for y in [F32(7), 11.4] {
    hope.paint.dab(mill.point(0, y), vec2(0, 1), 0.55, srgb(0x4c5c88))
  }
}

// The cloth is spread on a lattice, mostly to one side of the spar, which runs along +x.
fn paint_sail(edit hope: Hope, mill: Place, angle: F32, cloth: Rgb) {
  hope.paint.fill(
    mill.turned_path(angle, "3,-0.9 12,-1.6 12,4.6 3,2.4"),
    Brush { size: 0.5, spill: 0.05 },
    at => cloth.mix(srgb(0xfff4e0), 0.12 + wander(at, 3, 3) * 0.12),
    _ => angle,
  )

  for bar in [
    "3.2,-0.9 3.2,2.4", "6,-1.1 6,3.1", "9,-1.4 9,3.9", "11.8,-1.6 11.8,4.6", "3,1.3 12,2.3",
  ] {
    hope.paint.follow(mill.turned_path(angle, bar), 0.13, srgb(0xfff4e0))
  }

  hope.paint.follow(mill.turned_path(angle, "0,0 13,0"), 0.26, spar)
}

// Its stand, its base, the buttons with the plug, the rim, the blades and the cage.
const fan_lines = 6

fn draw_fan(edit hope: Hope, fan: Place, turn: F32) {
  claim hope.pen.lines == old hope.pen.lines + fan_lines

  foot = fan.part(0, tower_height)
  hope.pen.outline(fan.path("-4.4,10 -4.6,19.4 4.6,19.4 4.4,10"), nib: :regular)
  hope.pen.outline(foot.path("-9,0.4 Q -9,-3.8 -4.6,-3.8 4.6,-3.8 Q 9,-3.8 9,0.4 Z"))
  buttons = [F32(-2.6), 0, 2.6].flat_map(
    x => foot.part(x, 0).path("-0.8,0.4 -0.8,-2 0.8,-2 0.8,0.4").points
  )
  plug = "Q 12,-2 11,-4 Q 10,-6 12.4,-6 12.4,-7 14,-7"
    + " 14,-6.6 15.2,-6.6 14,-6.6 14,-5.4 15.2,-5.4 14,-5.4 14,-5 12.4,-5 12.4,-6"
  hope.pen.line(Path { points: buttons }.then(foot.path("9,0.4 9,-0.6 {plug}")))

  hope.pen.outline(fan.circle(0, 0, 13.2))
  blade = "2,0 Q 6,-2.4 10.4,-1.8 Q 12.8,1.4 10.4,4.6 Q 5,4.6 1.4,1.4 Q 0.8,2 0,2"
  blades = [F32(0), 1, 2, 3].flat_map(arm => fan.turned_path(turn + arm * pi / 2, blade).points)
  hope.pen.line(
    Path { points: blades }.then(
      fan.turned_path(turn + pi * 1.5, "0,2 Q -2,2 -2,0 Q -2,-2 0,-2 Q 2,-2 2,0 Q 2,2 0,2")
    )
  )

  // The cage's wires run in from a ring, between the blades.
  cage = fan.spoked_ring(48, step => step % 12 is 5 | 7 | 9, inner: 4.4, outer: 12.2, start: turn)
  hope.pen.line(cage, nib: :thin)
}
