// A tractor at haymaking, which is a vacuum cleaner. Its cab is the handle and its smoke is the
// hose, and a pitchfork in the hay is the wand and its nozzle.
import math { pi, tau }
import shading { Vec2, direction, srgb, vec2 }
import ../hope { Hope }
import ../painting { Brush, fine, medium, ramp, wander }
import ../path { Path, Place }
import ../sky { circling }

// Each runs from shadow to light.
const liveries: [[u32; 3]; _] = [
  [0xa83438, 0xe84c38, 0xff8c60],
  [0x2c50a0, 0x3c7cd8, 0x80b8f4],
  [0xc05820, 0xf88828, 0xffc058],
]

const hay: [u32; _] = [0xc88c30, 0xf4c850, 0xffec98]

pub const lines = hose_lines + cleaner_lines

// The origin is on the ground, under the middle of the whole thing.
pub fn add(edit hope: Hope, tractor: Place) {
  claim hope.pen.lines == old hope.pen.lines + lines

  hope.paint.block(tractor.oval(-6, 0, 15, 1.2), srgb(0x4c8850))
  paint_smoke(edit hope, tractor)
  paint_body(edit hope, tractor, hope.dice.pick(liveries))
  paint_wheel(edit hope, tractor.part(-13, -5.6), 5.6)
  paint_wheel(edit hope, tractor.part(3.4, -2.4), 2.4)
  paint_hay(edit hope, tractor)
  draw_hose(edit hope, tractor)
  draw_cleaner(edit hope, tractor)
}

// The smoke billows out as it goes, and some of it drifts off the line of the hose.
fn paint_smoke(edit hope: Hope, tractor: Place) {
  for puff in tractor.path("2.6,-17.6 3.6,-20.4 6.4,-22 10,-21.6 13,-19 16,-21.4 20,-22.4").points {
    cloud = Place {
      at: puff,
      size: min(1.1 + (tractor.local(puff).x - 2.6) * 0.17, 2.3) * hope.dice.between(0.85, 1.1),
    }

    hope.paint.fill(
      cloud.oval(0, 0, 1.15, 1),
      Brush { size: 0.55, length: 2.4, spill: 0.4, variety: 0.04 },
      at => ramp([0xffffff, 0xf4f0f4, 0xb8b4d8], 0.5 + cloud.local(at).y * 0.5),
      at => circling(cloud.at, at),
    )
  }
}

fn paint_body(edit hope: Hope, tractor: Place, livery: [u32]) {
  hope.paint.follow(tractor.path("2.6,-12 2.6,-16.4"), 0.7, srgb(0x8880a0))
  hope.paint.follow(tractor.path("-16.6,-14 -16,-20 -8.2,-20 -7,-14"), 0.95, srgb(livery[1]))
  hope.paint.follow(tractor.path("-17.6,-21 -6.6,-21"), 0.45, srgb(livery[2]))
  hope.paint.follow(tractor.path("-8.6,-14.4 -10,-16 -11,-15.4 -9,-16.6"), 0.2, srgb(0x706888))
  hope.paint.fill(
    tractor.path("-20.6,-4.4 Q -21,-14 -16,-14.8 -7,-14.8 6,-13 7.6,-11 7.6,-2.6 -12,-2.6"),
    medium,
    at => ramp(livery, -tractor.local(at).y / 13 - 0.15 + wander(at, 5, 1) * 0.15),
    _ => 0,
  )

  hope.paint.block(tractor.box(-4.6, -8.4, 0.6, -4.6), srgb(0xd8d4e0))
  hope.paint.follow(tractor.path("-6,-11 5,-10.4"), 0.3, srgb(0xfff4dc))
  hope.paint.block(tractor.box(5.8, -10, 7.6, -5), srgb(0xe0dce4), angle: pi / 2)
  hope.paint.dab(tractor.point(7.4, -11), vec2(0, 1.2), 0.75, srgb(0xffec80))
}

fn paint_wheel(edit hope: Hope, hub: Place, radius: F32) {
  hope.paint.fill(
    hub.circle(0, 0, radius),
    fine,
    at => if hub.local(at).length() < radius * 0.58 {
      ramp([0xe09828, 0xffdc58], hub.local(at).length() / radius * 2.4)
    } else {
      srgb(0x787090)
    },
    at => circling(hub.at, at),
  )

  lugs = (radius * 3).to_int_clamped()
  for k in 0..lugs {
    outward = direction(F32(k) / F32(lugs) * tau) * hub.size
    slant = outward.rotate(direction(0.5)) * (radius * 0.16)
    hope.paint.dab(hub.at + outward * (radius * 0.92), slant, 0.32, srgb(0x5c5474))
  }

  hope.paint.dab(hub.at, vec2(radius * 0.18, 0), radius * 0.15, srgb(0x787090))
}

fn paint_hay(edit hope: Hope, field: Place) {
  hope.paint.follow(field.path("13.4,-16.4 16.4,-7"), 0.55, srgb(0xd8a060))
  for _ in 0..380 {
    x = hope.dice.spread(5.6)
    at = field.point(17 + x, -hope.dice.between(0, 4.2 - x * x * 0.09))
    hope.paint.dab(
      at,
      direction(x * 0.12 * field.facing + hope.dice.spread(0.6)) * 1.1,
      0.18,
      ramp(hay, hope.dice.between(0, 1)),
    )
  }

  hope.paint.follow(
    field.path("15.4,-3 15,-6.4 17.8,-7.4 18.8,-4 17.8,-7.4 16.4,-7 17.2,-3.4"),
    0.18,
    srgb(0x8888a8),
  )
}

// The hose, the wand and the nozzle.
const hose_lines = 3

fn draw_hose(edit hope: Hope, cleaner: Place) {
  claim hope.pen.lines == old hope.pen.lines + hose_lines

  // The pen goes out along one side and back along the other, and crosses over for each rib.
  spine =
    cleaner.path("2.6,-12.6 2.6,-15.4 Q 2.6,-22.4 8,-22 Q 12,-21.6 13.4,-16.4").subdivided(1.2)
  var near = List<Vec2>(), far = List<Vec2>(), ribbed = List<Vec2>()
  for k in 0..spine.size {
    along = spine[min(k + 1, spine.size - 1)] - spine[max(k - 1, 0)]
    side = along.normalize_or_zero().perpendicular() * 1.3
    near.push(spine[k] + side)
    far.push(spine[k] - side)
    ribbed.extend([spine[k] + side, spine[k] - side, spine[k] + side])
  }

  hope.pen.cover(Path { points: near + far.reversed() })
  hope.pen.line(Path { points: ribbed + far.reversed() }, nib: :thin)
  hope.pen.outline(cleaner.path("12.6,-16.2 14.2,-16.6 18,-4 16.4,-3.8 Z"), nib: :regular)
  bristles = List.filled_by(12, k => cleaner.part(11.4 + F32(k), -1).path("0,0 0,1.6 0,0").points)
  nozzle = cleaner.path("22.6,-1 22.6,-2.2 Q 20,-4 18,-4 16.2,-4 Q 14,-4 11.2,-2.2 11.2,-1")
  hope.pen.cover(nozzle)
  hope.pen.line(nozzle.then(Path { points: bristles.flat_map(tuft => tuft) }))
}

// Its handle, body, seam and vent, each wheel, and the cord.
const cleaner_lines = 7

fn draw_cleaner(edit hope: Hope, cleaner: Place) {
  claim hope.pen.lines == old hope.pen.lines + cleaner_lines

  grip = "-17.8,-14 Q -18.4,-21.4 -14,-21.4 -10,-21.4 Q -5.8,-21.4 -5.8,-14 -8.2,-14"
  hope.pen.outline(
    cleaner.path("{grip} Q -8.2,-18.8 -10.6,-18.8 -13.4,-18.8 Q -15.6,-18.8 -15.4,-14"),
    nib: :regular,
  )
  back = "-17,-2.4 Q -21.4,-3 -21,-8.6 Q -20.6,-14.8 -16,-14.8"
  hope.pen.outline(cleaner.path("{back} -7,-14.8 2,-13.6 Q 8.4,-12.8 8.4,-7.6 Q 8.4,-2.4 4,-2.4 Z"))
  hope.pen.line(cleaner.path("4,-13.2 Q 6,-8 4.6,-2.4"))
  slots = "-4.6,-8.4 0.6,-8.4 0.6,-7.1 -4.6,-7.1 -4.6,-8.4 -4.6,-5.8 0.6,-5.8 0.6,-7.1"
  hope.pen.line(cleaner.path("{slots} 0.6,-4.6 -4.6,-4.6 -4.6,-5.8"), nib: :thin)
  hope.pen.outline(cleaner.circle(3.4, -2.4, 2.4))
  hope.pen.outline(cleaner.circle(-13, -5.6, 5.6))

  plug = "-23.4,-18 -23.4,-20 -22.8,-20 -22.8,-21.6 -22.8,-20"
    + " -21.4,-20 -21.4,-21.6 -21.4,-20 -20.8,-20 -20.8,-18"
  hope.pen.line(cleaner.path("-21,-7 Q -25,-8 -23,-11.6 Q -21,-14.6 -22.1,-17 {plug} -22.1,-17"))
}
