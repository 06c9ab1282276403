// A pond behind a bank of reeds, which is a washtub. Its jetty is a washboard, its lilies are suds,
// and its duck is still a duck, but a rubber one.
import math { pi }
import shading { direction, srgb, vec2 }
import ../hope { Hope }
import ../laundry/suds
import ../painting { Brush, ramp, wander }
import ../path { Path, Place }

// The tub, the washboard, its ribs, the duck and the suds.
pub const lines = tub_lines + 3 + suds.bubble_lines

pub fn add(edit hope: Hope, pond: Place) {
  claim hope.pen.lines == old hope.pen.lines + lines

  bank = pond.oval(0, 0, 21, 5.2).points.map(at => at + vec2(0, wander(at, 5, 5) * 1.5))
  hope.paint.fill(
    Path { points: bank },
    Brush { size: 0.6, length: 5, spill: 0.6 },
    at => ramp(
      [0x3f94cc, 0x62c4e4, 0xbcf0ec],
      pond.local(at).y / 10 + 0.5 + wander(at, 6, 0.8) * 0.3,
    ),
    _ => 0,
  )

  paint_reeds(edit hope, pond)
  draw_tub(edit hope, pond)
  add_jetty(edit hope, pond.part(-9, 1))
  add_lilies(edit hope, pond.part(11, 0))
  add_duck(edit hope, pond.part(0.5, 0.6))
}

// How far below the pond's middle its near edge is.
fn near_edge(x: F32) -> F32 { max(1 - (x / 19.5).powi(2), 0).sqrt() * 5 }

// The reeds grow in ragged clumps, and green into the grass at their feet.
fn paint_reeds(edit hope: Hope, pond: Place) {
  for _ in 0..800 {
    (x, down) = (hope.dice.spread(22), hope.dice.between(1, 8.5))
    clump = wander(pond.point(x, 0), 2.5, 1)
    at = pond.point(x, near_edge(x) + down + clump * 2)
    color = ramp(
      [0xf8dc88, 0xd8b85c, 0x94ac4c, 0x4c9c5c],
      down / 12 + clump * 0.35 + hope.dice.between(0, 0.4),
    )
    hope.paint.dab(at, direction(hope.dice.spread(0.4) - pi / 2) * 2.2, 0.22, color)
  }

  for _ in 0..14 {
    bulrush = pond.part(
      hope.dice.between(16.5, 22) * hope.dice.facing(),
      3,
      size: hope.dice.between(0.6, 1.1),
    )
    hope.paint.follow(bulrush.path("0,0 0.7,-9"), 0.17, srgb(0x3c8c54))
    hope.paint.dab(bulrush.point(0.6, -8), vec2(0, 1.3), 0.42, srgb(0xa06840))
  }
}

// Its side, its rim, its hoop and three seams between its staves.
const tub_lines = 6

fn draw_tub(edit hope: Hope, tub: Place) {
  claim hope.pen.lines == old hope.pen.lines + tub_lines

  hope.pen.outline(tub.path("-19.5,0 -17.4,9.4 Q 0,16.6 17.4,9.4 19.5,0"))
  hope.pen.outline(tub.oval(0, 0, 19.5, 5))
  hope.pen.line(tub.path("-18.5,4.6 Q 0,12.6 18.5,4.6 18.2,6 Q 0,14 -18.2,6"))
  for x in [F32(-10), 0, 10] {
    hope.pen.line(tub.part(x, near_edge(x)).path("0,0 {x * -0.07},7.7"), nib: :thin)
  }
}

fn add_jetty(edit hope: Hope, jetty: Place) {
  var ribs = jetty.path("-4,0.6 -4,0")
  for k in 0..7 {
    plank = jetty.part(F32(k) * -0.6, F32(k) * -1.25, size: 1 - F32(k) * 0.025)
    hope.paint.block(plank.box(-4, -0.5, 4, 0.5), ramp([0xc08c60, 0xf0d4a8], F32(k % 2)))
    ribs = ribs.then(plank.path(if k % 2 == 0 { "-4,0 4,0" } else { "4,0 -4,0" }))
  }

  hope.pen.outline(jetty.path("-4,0.6 -8.2,-10.4 Q -5.4,-12 -1.6,-10.4 4.2,0.6 Z"))
  hope.pen.line(ribs, nib: :thin)
}

fn add_lilies(edit hope: Hope, patch: Place) {
  for k in 0..90 {
    at = patch.at + hope.dice.offset(1) * vec2(4.4, 1.6)
    color = if k < 25 { 0x84cc94 } else { hope.dice.pick([u32(0xffffff), 0xffffff, 0xffd8e8]) }
    hope.paint.dab(at, direction(hope.dice.spread(0.8)) * 0.9, 0.45, srgb(color), variety: 0.04)
  }

  suds.draw_bubbles(edit hope, patch.at + vec2(-4.5, 1), 5)
}

fn add_duck(edit hope: Hope, duck: Place) {
  body = "-3.2,-2.2 Q -1.4,-1 0.4,-1.8 Q -0.6,-4.6 1.6,-4.6 Q 2.8,-4.6 2.9,-3.5 4.2,-3.1 2.6,-2.4"
  outline = duck.path("{body} Q 3.8,1 0,1 Q -3,1 -3.2,-2.2")
  hope.paint.block(outline, srgb(0xffdc48))
  hope.paint.dab(duck.point(3.5, -3), vec2(0.9, 0), 0.4, srgb(0xff7c28))
  hope.paint.dab(duck.point(1.9, -3.6), vec2(0.35, 0), 0.27, srgb(0x504058))
  hope.pen.outline(outline, nib: :regular)
}
