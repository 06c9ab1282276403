// A waterfall with a wheel beside it, which is a mangle. The logs of its weir are the rollers, the
// crags are the frame, and the water is a blue blanket on its way through.
import math { pi, tau }
import shading { direction, srgb, vec2 }
import ../hope { Hope }
import ../painting { Brush, fine, medium, ramp, wander }
import ../path { Path, Place, traced }
import ../sky { circling }
import ./layout { Palette }

const water: [u32; _] = [0x2f94d0, 0x4cc4e4, 0xb0f0f0, 0xffffff]
const timber: [u32; _] = [0x9c5c40, 0xd8985c, 0xf8d098]
const spokes = 6

pub const lines = mangle_lines + crank_lines

// The origin is on the ground, under the middle of the whole thing.
pub fn add(edit hope: Hope, gorge: Place, palette: Palette) {
  claim hope.pen.lines == old hope.pen.lines + lines

  (fall, wheel) = (gorge.part(-6, 0), gorge.part(15.6, -17.4))
  paint_crags(edit hope, fall, palette)
  paint_weir(edit hope, fall)
  paint_water(edit hope, fall)
  paint_wheel(edit hope, wheel)
  draw_mangle(edit hope, fall)
  draw_crank(edit hope, wheel)
}

fn paint_crags(edit hope: Hope, fall: Place, palette: Palette) {
  hope.paint.fill(
    fall.path("-19,-1 -16,-20 -10,-25 11,-25 17,-22 24,-9 29,-1"),
    Brush { size: 0.9, spill: 0.4, scatter: 1.5 },
    at => ramp(palette.rock, 0.65 + wander(at, 2.5, 4) * 0.5),
    at => pi / 2 + wander(at, 3, 3) * 0.7,
  )

  for side in [F32(-1), 1] {
    crag = Place { ..fall, facing: side }
    hope.paint.fill(
      crag.path("10,0 11.6,-7 10.8,-16 11.4,-25 13.4,-28 16,-24.6 15.4,-17 16.6,-9 19,0"),
      medium,
      at => ramp(palette.rock, wander(at, 1.6, 3) * 0.6 + 0.15) * 0.8,
      at => pi / 2 + wander(at, 2, 2) * 0.6,
    )

    for ledge in crag.path("13.4,-26.6 15.6,-13 13.4,-7.4 17,-1.6").points {
      drift = Place { at: ledge + hope.dice.offset(0.5), size: hope.dice.between(0.7, 1.1) }
      hope.paint.block(drift.path("-2.8,1 Q 0,-2.8 2.8,1 Q 0,0.4 -2.8,1"), srgb(palette.snow[3]))
    }
  }
}

// The stream comes out of the snow, and over two logs.
fn paint_weir(edit hope: Hope, fall: Place) {
  hope.paint.fill(
    fall.path("-9,-23 -4,-26.4 1,-27.6 -2,-29.4 5,-29.4 8,-27.4 9,-23"),
    Brush { size: 0.5, length: 5 },
    at => ramp(water, 0.4 + wander(at, 4, 0.6) * 0.4),
    _ => 0,
  )

  for y in [F32(-21.6), -17.4] {
    log = fall.part(0, y)
    hope.paint.fill(
      log.box(-11.4, -2, 11.4, 2),
      Brush { size: 0.5, length: 5 },
      at => ramp(timber, 0.5 - log.local(at).y * 0.22 + wander(at, 5, 0.5) * 0.25),
      _ => 0,
    )
  }

  for _ in 0..40 {
    spill = fall.point(hope.dice.spread(7), hope.dice.between(-23.4, -20))
    hope.paint.dab(spill, vec2(0, 1.3), 0.16, ramp(water, hope.dice.between(0.4, 1)))
  }
}

fn paint_water(edit hope: Hope, fall: Place) {
  hope.paint.fill(
    fall.path("-14,-2 Q 0,-6 26,-5 Q 31,-2 22,0.4 Q 0,3 -11,1.4"),
    Brush { size: 0.55, length: 5, spill: 0.3 },
    at => ramp(water, 0.25 + wander(at, 5, 0.7) * 0.3),
    _ => 0,
  )

  hope.paint.fill(
    fall.path("-8,-19.4 8,-19.4 Q 9.4,-12 9.2,-2.6 -9.2,-2.6 Q -9.4,-12 -8,-19.4"),
    Brush { size: 0.5, length: 6, variety: 0.08 },
    at => ramp(water, 0.62 + fall.local(at).y * 0.012 + wander(at, 0.9, 9) * 0.5),
    at => pi / 2 - (at.x - fall.at.x) * 0.012,
  )

  for _ in 0..220 {
    foam = fall.point(hope.dice.spread(10.4), -1.4 - hope.dice.between(0, 1.8).powi(2))
    hope.paint.dab(foam, direction(hope.dice.spread(pi)) * 0.7, 0.28, srgb(0xffffff), variety: 0.03)
  }
}

fn paint_wheel(edit hope: Hope, wheel: Place) {
  for _ in 0..70 {
    at = wheel.point(5.6 + hope.dice.spread(1.6), hope.dice.between(5, 14))
    hope.paint.dab(at, vec2(0, 1.4), 0.17, ramp(water, hope.dice.between(0.3, 1)))
  }

  for k in 0..spokes * 3 {
    outward = direction(F32(k) / F32(spokes * 3) * tau) * wheel.size
    hope.paint.dab(wheel.at + outward * 7.7, outward * 1.3, 0.5, srgb(timber[0]))
    if k % 3 == 0 {
      hope.paint.follow(Path { points: [wheel.at, wheel.at + outward * 6] }, 0.42, srgb(timber[1]))
    }
  }

  hope.paint.fill(
    wheel.circle(0, 0, 7.4),
    fine,
    at => ramp([0xb83c38, 0xf06c48], 0.5 - wheel.local(at).y / 12),
    at => circling(wheel.at, at),
    around: wheel.circle(0, 0, 5.8),
  )
  hope.paint.block(wheel.circle(0, 0, 1.4), srgb(0xd84c40))
}

// Each side of the frame, the pair of rollers, the blanket and its fringe.
const mangle_lines = 5

fn draw_mangle(edit hope: Hope, mangle: Place) {
  claim hope.pen.lines == old hope.pen.lines + mangle_lines

  hope.pen.cover(mangle.box(-15, -26, 15, -1))
  for side in [F32(-1), 1] {
    leg = "0,-24.4 11.4,-24.4 11.4,-8 Q 11.4,-3 9.8,0.6 12.4,0.6"
      + " Q 13.6,-3.6 15,0.6 18,0.6 Q 15.2,-4 15.2,-9"
    screw = "13.3,-26.2 13.3,-28.4 11.2,-28.4 15.4,-28.4 13.3,-28.4 13.3,-26.2"
    hope.pen.line(
      Place { ..mangle, facing: side }.path("{leg} 15.2,-26.2 {screw} 0,-26.2"),
      nib: :bold,
    )
  }

  upper = "-10.4,-19.5 Q -12,-21.5 -10.4,-23.5 10.4,-23.5 Q 12,-21.5 10.4,-19.5"
    + " Q 8.8,-21.5 10.4,-23.5 Q 8.8,-21.5 10.4,-19.5"
  lower = "Q 12,-17.4 10.4,-15.4 -10.4,-15.4 Q -12,-17.4 -10.4,-19.5 10.4,-19.5"
  hope.pen.line(mangle.path("{upper} {lower}"))

  hem = "Q 7,-3 4.6,-4.4 Q 4.8,-9 4,-14 Q 4.8,-9 4.6,-4.4 Q 2,-5.6 0,-4.2 Q -2,-3 -4,-4.4"
    + " Q -4.2,-8 -3.4,-12 Q -4.2,-8 -4,-4.4 Q -6.6,-5.6 -9.2,-4"
  hope.pen.outline(
    mangle.path("-8,-19.4 8,-19.4 Q 9.4,-12 9.2,-4.4 {hem} Q -9.4,-12 -8,-19.4"),
    nib: :regular,
  )

  // The foam is its fringe.
  fringe =
    List.filled_by(25, k => mangle.point(F32(k) * 0.75 - 9, if k % 2 == 0 { -4 } else { -1.8 }))
  hope.pen.line(Path { points: fringe }, nib: :thin)
}

// The wheel, and its handle.
const crank_lines = 2

fn draw_crank(edit hope: Hope, wheel: Place) {
  claim hope.pen.lines == old hope.pen.lines + crank_lines

  spoked = wheel.part(0, 0, size: 5.8).spoked_ring(36, step => step % (36 / spokes) == 0)
  rim = traced(36, t => wheel.at + direction(t * tau) * (7.4 * wheel.size))
  hope.pen.cover(rim)
  hope.pen.line(spoked.then(rim))
  grip = "0,-0.8 5,3.4 6.2,3.4 6.2,2.8 9.6,2.8 Q 10.8,4 9.6,5.2 6.2,5.2 6.2,4.8 4.4,4.8 -0.8,0.4 Z"
  hope.pen.outline(wheel.path(grip))
}
