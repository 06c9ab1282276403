// A village on a terraced hill, which is a set of shelves with bottles of soap on them.
import math { pi }
import shading { Rgb, Vec2, smoothstep, srgb, vec2 }
import ../hope { Hope }
import ../painting { Brush, fine, ramp, wander }
import ../path { Path, Place }

const walls: [u32; _] = [0xfff3dc, 0xffcf6a, 0xf8a08e, 0xfffaf0, 0x9fd0ee, 0xf6bcd0]
const terrace_height: F32 = 10.2

// The shelves, and each of the three rows of bottles.
pub const lines = 4

// The origin is in the middle of the quay, at the waterline.
pub fn add(edit hope: Hope, village: Place) {
  claim hope.pen.lines == old hope.pen.lines + lines

  paint_headland(edit hope, village)
  paint_hill(edit hope, village)
  draw_shelves(edit hope, village)
  var wall = hope.dice.count(0, walls.size)
  for level in reverse 0..3 {
    terrace = village.part(0, -2 - F32(level) * terrace_height)
    count = 4 - level
    var bottles = List<Vec2>()
    for k in 0..count {
      x = (F32(k) - F32(count - 1) / 2) * 5.7 + hope.dice.spread(0.2 + F32(level) * 0.15)
      house = terrace.part(x, 0, size: hope.dice.between(0.78, 1.05))
      wall += 1
      paint_house(edit hope, house, srgb(walls[wall % walls.size]))
      bottles.extend(house.path(hope.dice.pick([jug, bottle])).points)
    }

    hope.pen.line(Path { points: bottles })
  }
}

// A roof is a bottle's shoulders, and its chimney is the cap.
const bottle = "-2.4,0 -2.4,-5 -0.8,-7 -0.8,-8.4 0.8,-8.4 0.8,-7 -0.8,-7 0.8,-7 2.4,-5"
  + " 2.4,-4 -2.4,-4 -2.4,-1.2 2.4,-1.2 2.4,-4 2.4,0"

const jug = "-2.4,0 -2.4,-2.6 Q 0,0 2.4,-2.6 Q 0,-5.4 -2.4,-2.6 -2.4,-5 Q -2.2,-6.6 -0.8,-7"
  + " -0.8,-8.4 0.8,-8.4 0.8,-7 Q 3.6,-7.8 2.4,-5 0.8,-7 2.4,-5 2.4,0"

// The coast runs off into the haze, on the side away from the sun.
fn paint_headland(edit hope: Hope, village: Place) {
  hope.paint.fill(
    village.path("6,-2.4 6,-25 Q 14,-22 18,-15 Q 24,-14 29,-9 Q 38,-8 46,-2.4"),
    Brush { size: 0.9, spill: 0.3, scatter: 2 },
    at => ramp(
      [0x6cb490, 0x88b8b4, 0xa8b4dc],
      village.local(at).x / 36 - 0.2 + wander(at, 4, 3) * 0.2,
    ),
    at => 0.4 * village.facing + wander(at, 4, 4) * 0.4,
  )
}

fn paint_hill(edit hope: Hope, village: Place) {
  hope.paint.fill(
    village.path("-15.5,0 Q -13,-9 -11.6,-17 Q -10,-29 -1,-29 Q 9,-29 11.6,-18 Q 13,-8 15.5,0"),
    Brush { size: 0.8, length: 2.2, spill: 0.7, scatter: 1.5, variety: 0.2 },
    at => ramp(
      [0x3f9a86, 0x7cc06a, 0xcfdc78],
      0.55 + village.local(at).x / 40 + wander(at, 3, 2) * 0.5,
    ),
    at => wander(at, 2, 2) * 1.2,
  )

  hope.paint.block(village.box(-15, -2, 15, 0.2), srgb(0xe6c398))
  hope.paint.block(village.box(-11, -12.2, 11, -11.2), srgb(0xe6c398))
  hope.paint.block(village.box(-8.6, -22.4, 8.6, -21.4), srgb(0xe6c398))
  for _ in 0..150 {
    ripple = village.point(hope.dice.spread(12), 0.8 + hope.dice.between(0, 2.4).powi(2))
    hope.paint.dab(ripple, vec2(1.1, 0), 0.17, srgb(hope.dice.pick(walls)))
  }
}

fn paint_house(edit hope: Hope, house: Place, color: Rgb) {
  hope.paint.fill(
    house.box(-2.4, -5.2, 2.4, 0),
    fine,
    at => color.mix(color * srgb(0xbcb4dc), smoothstep(-0.6, -1.6, house.local(at).x)),
    _ => pi / 2,
  )

  hope.paint.dab(house.point(0, -7.4), vec2(0, 1.1), 0.6, srgb(0xfff0dc))
  hope.paint.block(house.path("-3.1,-4.8 -1,-7.2 1,-7.2 3.1,-4.8"), srgb(0xe8683f))
  for x in [F32(-1), 1] {
    hope.paint.dab(house.point(x, -2.6), vec2(0, 0.9), 0.42, srgb(0x3f6cab))
  }
}

fn draw_shelves(edit hope: Hope, village: Place) {
  hope.pen.cover(village.box(-12.4, -32, 12.4, -1))
  left = "-12.4,1 -12.4,-2 12.4,-2 12.4,-1 -12.4,-1 -12.4,-12.2 12.4,-12.2 12.4,-11.2 -12.4,-11.2"
  top = "-12.4,-22.4 12.4,-22.4 12.4,-21.4 -12.4,-21.4 -12.4,-32.4 12.4,-32.4 12.4,1"
  hope.pen.line(village.path("{left} {top}"))
}
