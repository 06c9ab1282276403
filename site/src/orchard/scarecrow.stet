// A scarecrow with a rag tied to its arm, which is the guard. The origin is between his boots.
import math { pi }
import shading { Vec2, direction, srgb, vec2 }
import ../hope { Hope }
import ../laundry/guard
import ../painting { fine, medium, ramp, wander }
import ../path { Place }
import ../sky { circling }

pub const lines = uniform_lines + guard.head_lines + guard.sock_lines

pub fn add(edit hope: Hope, scarecrow: Place) {
  claim hope.pen.lines == old hope.pen.lines + lines

  head = scarecrow.part(0, -35.5, size: 1.15)
  paint_body(edit hope, scarecrow)
  paint_head(edit hope, head)
  draw_uniform(edit hope, scarecrow)
  guard.draw_head(edit hope.pen, head)
  guard.add_sock(edit hope, scarecrow.part(14, -28.5))
}

fn paint_body(edit hope: Hope, body: Place) {
  // This mound of earth is his boots.
  hope.paint.block(body.path("-12,0.8 Q -9,-3.8 0,-3.4 Q 9,-3.8 12,0.8"), srgb(0xa47458))
  for pole in ["0,1 0,-30", "-15.5,-28.5 15.5,-28.5"] {
    hope.paint.follow(body.path(pole), 0.5, srgb(0xa87848))
  }

  for side in [F32(-1), 1] {
    half = Place { ..body, facing: side }
    paint_straw(edit hope, half.point(4, -4), vec2(side * 0.5, 1))
    paint_straw(edit hope, half.point(11.4, -28.4), vec2(side, 0.2))
    hope.paint.block(
      half.path("0,-17 5.6,-17 6.4,-3.6 4,-4.6 1.6,-3.6 0,-12"),
      srgb(0x6c78b8),
      angle: pi / 2,
    )
  }

  hope.paint.fill(
    body.path(
      "-12,-30.2 0,-31 12,-30.2 12,-26 5.4,-26 6.6,-14.6"
        + " 3,-16.4 0,-15 -3,-16.6 -6.6,-14.4 -5.4,-26 -12,-26"
    ),
    medium,
    at => ramp([0x4474c8, 0x78acec], 0.5 + body.local(at).x / 16 + wander(at, 1.5, 6) * 0.4),
    at => if body.local(at).y < -26 { 0 } else { pi / 2 },
  )

  hope.paint.block(body.box(2, -26.4, 4.2, -24), srgb(0xffd040))
  hope.paint.block(body.box(-5, -10.6, -2.4, -8), srgb(0xe8705c))
  hope.paint.follow(body.path("-5.6,-18 5.6,-18"), 0.8, srgb(0xd8ac68))
}

fn paint_straw(edit hope: Hope, from: Vec2, heading: Vec2) {
  for _ in 0..60 {
    reach = heading.rotate(direction(hope.dice.spread(0.7))) * hope.dice.between(1.2, 2.3)
    hope.paint.dab(
      from + reach + hope.dice.offset(0.8),
      reach,
      0.17,
      ramp([0xd8982c, 0xffe888], hope.dice.between(0, 1)),
    )
  }
}

fn paint_head(edit hope: Hope, head: Place) {
  hope.paint.fill(
    head.oval(0, 0.4, 4, 4.2),
    fine,
    at => ramp([0xffe0ac, 0xe0a874], (head.local(at) - vec2(1, 0)).length() / 5),
    at => circling(head.at, at),
  )

  for eye in head.path("-1.1,-0.5 2.1,-0.5").points {
    hope.paint.dab(eye, vec2(0, 0.7), 0.55, srgb(0x5c4858))
  }

  hope.paint.follow(head.path("-1.7,1.8 Q 0.4,3.2 2.4,1.8"), 0.17, srgb(0xa86850))
  hope.paint.block(head.path("-4,-3.4 -3.4,-7.6 2.6,-8.2 4,-3.4"), srgb(0x5884d4))
  hope.paint.follow(head.path("-6.6,-2.2 Q 0,-4.6 6.8,-2.6"), 0.6, srgb(0x4468b8))
}

// His jacket, his pointing hand, and what every guard wears.
const uniform_lines = 2 + guard.trouser_lines + guard.belt_lines + guard.tie_lines

fn draw_uniform(edit hope: Hope, body: Place) {
  claim hope.pen.lines == old hope.pen.lines + uniform_lines

  guard.draw_trousers(edit hope.pen, body)
  outstretched = "5.7,-19.4 5.3,-26 Q 9,-25.6 12.4,-27 12.4,-30 4,-31"
  pointing = "-4,-31 -12,-30.2 -12,-26.4 -5.3,-26 -5.7,-19.4"
  hope.pen.cover(body.box(-5.8, -20, 5.8, -16))
  hope.pen.outline(body.path("{outstretched} {pointing}"))

  // With his other hand, he points the way back to the cells.
  hope.pen.outline(
    body.path("-12,-29.8 -17,-29.8 Q -18,-29.2 -17,-28.7 -14.8,-28.7 Q -15.4,-26 -12,-26.8"),
    nib: :regular,
  )
  guard.draw_belt(edit hope.pen, body.part(0, -18), 5.8)
  guard.draw_tie(edit hope.pen, body.part(0, -30))
}
