// A lake with a little steamer on it, which is an ironing board and its iron.
import math { pi, tau }
import shading { cos, sin, srgb, vec2 }
import ../hope { Hope }
import ../painting { Brush, ramp, wander }
import ../path { Path, Place, traced }

const board = "-21,-4 8,-4 Q 22,-3.6 24,0 Q 22,3.6 8,4 -23,4 Q -24.4,0 -21,-4"

// The board and each of its legs, and the iron, its handle and its flex.
pub const lines = 6

pub fn add(edit hope: Hope, lake: Place) {
  claim hope.pen.lines == old hope.pen.lines + lines

  shore = lake.path(board).subdivided(2).map(at => at + vec2(0, wander(at, 4, 4) * 1.1))
  hope.paint.fill(
    Path { points: shore },
    Brush { size: 0.55, length: 5, spill: 0.3, variety: 0.15 },
    at => ramp(
      [0x4a86d4, 0x4cb8dc, 0xa4e8e8],
      lake.local(at).y / 9 + 0.45 + wander(at, 6, 0.7) * 0.3,
    ),
    _ => 0,
  )

  hope.pen.line(lake.path("-12,5.2 13,15 15,15"), nib: :bold)
  hope.pen.line(lake.path("10,5.2 -15,15 -17,15"), nib: :bold)
  hope.pen.outline(
    lake.path("{board} Q -24.4,0 -23,4 -23,5.2 8,5.2 Q 22,4.8 24,1.2 24,0 Q 22,3.6 8,4 -23,4")
  )

  steamer = lake.part(hope.dice.between(-4, 5), 0.6, size: 1.1)
  paint_steamer(edit hope, steamer)
  draw_iron(edit hope, steamer)
}

fn paint_steamer(edit hope: Hope, steamer: Place) {
  for _ in 0..60 {
    astern = hope.dice.between(0, 9)
    hope.paint.dab(
      steamer.point(-7 - astern, hope.dice.spread(0.3 + astern * 0.14)),
      vec2(0.9, 0),
      0.16,
      srgb(0xffffff),
    )
  }

  hope.paint.block(steamer.box(0.4, -11, 2.6, -8), srgb(0xf6b73c), angle: pi / 2)
  hope.paint.block(steamer.path("-6,-4 -6,-8.6 3.4,-8.6 4.6,-4"), srgb(0xfff2d4))
  hope.paint.follow(steamer.path("-6.2,-8.4 3.6,-8.4"), 0.4, srgb(0xe8503c))
  for x in [F32(-3.6), -1.2, 1.2] {
    hope.paint.dab(steamer.point(x, -6), vec2(0, 1.4), 1, srgb(0x4a86c8))
  }

  hope.paint.block(
    steamer.path("-7.4,-4.2 3,-4.2 8.6,-4.6 Q 8,-1.6 6.8,0.4 -6.8,0.4"),
    srgb(0xe8503c),
  )
  hope.paint.follow(steamer.path("-7,0.5 9.6,0.5"), 0.42, srgb(0xf4f8ff))
  for _ in 0..110 {
    drift = hope.dice.between(0, 3)
    steam =
      steamer.point(1.5 - drift * drift, -11.8 - drift * 1.3) + hope.dice.offset(0.3 + drift * 0.4)
    hope.paint.dab(steam, hope.dice.offset(0.5) + vec2(0.9, 0), 0.35, srgb(0xffffff), variety: 0.04)
  }
}

fn draw_iron(edit hope: Hope, iron: Place) {
  hope.pen.outline(
    iron.path(
      "-7.4,-0.2 -7.2,-7 Q -7,-9 -5,-9 2,-9 Q 4,-9 4.8,-5.4 Q 8.6,-4 10,-0.2 10,1 -7.4,1 Z 10,-0.2"
    )
  )
  hope.pen.line(iron.path("-4.8,-4.6 -4.8,-6 Q -4.8,-7.2 -3.6,-7.2 1,-7.2 Q 2.4,-7.2 2.7,-4.6 Z"))
  hope.pen.line(
    traced(
      70,
      t => iron.point(-8.4 - t * 8 + cos(t * tau * 5), t * 4 - 4 + sin(t * tau * 5) * 1.1),
    ),
    nib: :thin,
  )
}
