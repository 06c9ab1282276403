// A snowman with a long scarf, which is the guard. The origin is between his boots.
import shading { srgb, vec2 }
import ../hope { Hope }
import ../laundry/guard
import ../painting { Brush, ramp }
import ../path { Place }
import ../sky { circling }

pub const lines = uniform_lines + guard.head_lines + guard.sock_lines

pub fn add(edit hope: Hope, snowman: Place) {
  claim hope.pen.lines == old hope.pen.lines + lines

  head = snowman.part(0, -32.5, size: 1.15)
  hope.paint.block(snowman.oval(-2, 0, 11, 1.5), srgb(0x8c9adc))
  hope.paint.follow(snowman.path("6,-25 14.6,-27"), 0.4, srgb(0x9a6c48))
  hope.paint.follow(snowman.path("-6,-25 -10.4,-21 -8,-17"), 0.34, srgb(0x9a6c48))
  paint_snowball(edit hope, snowman.part(0, -8.6), 9.2)
  paint_snowball(edit hope, snowman.part(0, -21.4), 7.4)
  paint_snowball(edit hope, head, 4.4)
  paint_trimmings(edit hope, snowman, head)
  draw_uniform(edit hope, snowman)
  guard.draw_head(edit hope.pen, head)
  guard.add_sock(edit hope, snowman.part(14, -27))
}

fn paint_snowball(edit hope: Hope, ball: Place, radius: F32) {
  hope.paint.fill(
    ball.circle(0, 0, radius),
    Brush { size: 0.6, scatter: 0.6, variety: 0.05 },
    at => ramp(
      [0xfffff6, 0xfffaf4, 0xdcdcf8, 0x8c9ce0],
      (ball.local(at) / radius - vec2(0.25, -0.3)).length() / 1.35,
    ),
    at => circling(ball.at, at),
  )
}

fn paint_trimmings(edit hope: Hope, snowman: Place, head: Place) {
  hope.paint.block(head.path("-4,-3.4 -4.4,-8 4.4,-8 4,-3.4"), srgb(0x4a72cc))
  hope.paint.follow(head.path("-5.6,-3.2 5.6,-3.2"), 0.6, srgb(0x3a5ab0))
  for coal in head.path("-1.1,-0.5 2.1,-0.5").points + snowman.path("0,-24 0,-21 0,-15.4").points {
    hope.paint.dab(coal, vec2(0, 0.7), 0.55, srgb(0x4a4668))
  }

  hope.paint.block(head.path("0.2,0.1 4.8,1.3 0.2,1.6"), srgb(0xff8a2c))
  for k, at in snowman.path("-4,-28 Q 1,-26 5,-27.4 Q 9,-26.4 14,-27.4").subdivided(0.5) {
    hope.paint.dab(at, vec2(0.1, 1.3), 0.4, srgb(if k / 4 % 2 == 0 { 0xee4538 } else { 0xffefcc }))
  }
}

// Each leg, his jacket, and what every guard wears.
const uniform_lines = 3 + guard.belt_lines + guard.tie_lines

fn draw_uniform(edit hope: Hope, snowman: Place) {
  claim hope.pen.lines == old hope.pen.lines + uniform_lines

  for side in [F32(-1), 1] {
    leg = "0,-14 7.8,-14 Q 10.6,-7 6.4,-2.8"
      + " Q 10.6,-2.6 10.4,0.9 0.8,0.9 0.9,-2.8 6.4,-2.8 0.9,-2.8 0,-8"
    hope.pen.outline(Place { ..snowman, facing: side }.path(leg))
  }

  outstretched = "7.6,-16.8 Q 8,-21 7,-24 Q 10,-24.4 12.4,-25.7 12.4,-28.5 Q 8,-28.4 4,-28"
  akimbo = "-4.4,-28 Q -9,-26.6 -11.8,-21 -8,-16.2 -7.6,-19 -8.8,-21 -7,-23.6 Q -8,-21 -7.6,-16.8"
  hope.pen.cover(snowman.box(-7.7, -17, 7.7, -13))
  hope.pen.outline(snowman.path("{outstretched} {akimbo}"))
  guard.draw_belt(edit hope.pen, snowman.part(0, -15.4), 7.7)
  guard.draw_tie(edit hope.pen, snowman.part(0, -27))
}
