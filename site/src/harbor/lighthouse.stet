// A lighthouse with a windsock, which is the guard. The origin is between his boots.
import math { pi }
import shading { Rgb, direction, smoothstep, srgb, vec2 }
import ../hope { Hope }
import ../laundry/guard
import ../painting { fine, medium, ramp, wander }
import ../path { Place }

pub const lines = uniform_lines + guard.head_lines + guard.sock_lines

pub fn add(edit hope: Hope, tower: Place) {
  claim hope.pen.lines == old hope.pen.lines + lines

  lantern = tower.part(0, -36.5, size: 1.15)
  paint_beams(edit hope, lantern)
  paint_tower(edit hope, tower)
  paint_rocks(edit hope, tower)
  paint_lantern(edit hope, lantern)
  draw_uniform(edit hope, tower)
  guard.draw_head(edit hope.pen, lantern)
  guard.add_sock(edit hope, tower.part(14, -28.5))
}

fn paint_beams(edit hope: Hope, lantern: Place) {
  for _ in 0..380 {
    heading = direction(hope.dice.spread(0.15)) * hope.dice.facing()
    distance = 4 + hope.dice.between(0, 1).powi(2) * 13
    at = lantern.at + heading * distance
    hope.paint.dab(
      at,
      heading * 2,
      0.3 - distance * 0.007,
      ramp([0xffee8a, 0xfffbe0], distance / 16),
    )
  }
}

// The tower is round, so one side is in violet shadow.
fn tower_color(x: F32, y: F32) -> Rgb {
  band = srgb(if y < -19.4 { 0xfffaf0 } else if y < -16.6 { 0xe8483a } else { 0x4a7ed6 })
  band * srgb(0xffffff).mix(srgb(0xaaa8d8), smoothstep(1, -6, x))
}

fn paint_tower(edit hope: Hope, tower: Place) {
  hope.paint.block(tower.path("4,-31 14.6,-29.6 14.6,-27.6 4,-27"), srgb(0xfff4e0))
  hope.paint.follow(tower.path("5,-31.6 16.2,-28 5,-26.6"), 0.2, srgb(0xb9865a))
  hope.paint.fill(
    tower.path("-6.9,-2 -4.9,-31.5 4.9,-31.5 6.9,-2"),
    fine,
    at => tower_color(tower.local(at).x, tower.local(at).y),
    at => (tower.at.x - at.x) * 0.04,
  )

  hope.paint.block(
    tower.path("-1.2,-2 -1.1,-8 Q 0,-11 1.1,-8 1.2,-2"),
    srgb(0x2c4488),
    angle: pi / 2,
  )
  for y in [F32(-28), -24.5] {
    hope.paint.dab(tower.point(0, y), vec2(0, 1.2), 0.6, srgb(0x35508f))
  }
}

fn paint_rocks(edit hope: Hope, tower: Place) {
  for x in [F32(-8), 7.5, -3.2, 2.6, 11] {
    rock = tower.part(
      x,
      0.8 + hope.dice.spread(0.5),
      size: if x > 10 { 0.5 } else { hope.dice.between(0.85, 1.15) },
    )
    hope.paint.fill(
      rock.path("-3.6,0 -3,-2.6 -0.6,-4.6 2.2,-3.6 3.8,0"),
      medium,
      at => ramp(
        [0xf0c398, 0xb08a84, 0x6f68a0],
        (rock.local(at).y - rock.local(at).x * 0.6) / 5 + 0.85,
      ),
      at => wander(at, 2, 2),
    )
  }
}

fn paint_lantern(edit hope: Hope, lantern: Place) {
  glass = lantern.box(-3.8, -3.4, 3.8, 4)
  hope.paint.fill(
    glass,
    fine,
    at => ramp([0xffffee, 0xffe27a, 0xffb560], lantern.local(at).length() / 4.5),
    _ => pi / 2,
  )
  hope.paint.fill(
    lantern.path("-5,-3.2 Q -5,-8 0,-8.2 Q 5,-8 5,-3.2"),
    fine,
    at => ramp([0x35549f, 0x5f94e6], lantern.local(at).x / 8 + 0.5),
    at => (at.x - lantern.at.x) * 0.2,
  )

  hope.paint.follow(lantern.path("0,-8 0,-9.4"), 0.3, srgb(0xf5c04a))
  for x in [F32(-3.7), -1.3, 1.3, 3.7] {
    hope.paint.follow(lantern.part(x, 0).path("0,-3 0,3.6"), 0.15, srgb(0xeea04a))
  }

  hope.paint.block(lantern.path("-6,3.9 6,3.9 5,5.3 -5,5.3"), srgb(0x4a72c4))
}

// His jacket, and what every guard wears.
const uniform_lines = 1 + guard.trouser_lines + guard.belt_lines + guard.tie_lines

fn draw_uniform(edit hope: Hope, tower: Place) {
  claim hope.pen.lines == old hope.pen.lines + uniform_lines

  guard.draw_trousers(edit hope.pen, tower)
  outstretched = "5.7,-19.4 5.3,-26.6 Q 9,-26 12.4,-27.2 12.4,-30 Q 8,-30.2 5.6,-31.9"
  behind_his_back = "-5.4,-31.9 Q -7.6,-31 -8.6,-23.6 -5.7,-19.6 -5.2,-27 -5.7,-19.4"
  hope.pen.cover(tower.box(-5.8, -20, 5.8, -16))
  hope.pen.outline(tower.path("{outstretched} {behind_his_back}"))
  guard.draw_belt(edit hope.pen, tower.part(0, -18), 5.8)
  guard.draw_tie(edit hope.pen, tower.part(0, -31))
}
