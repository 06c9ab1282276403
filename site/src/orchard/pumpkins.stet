// Prize pumpkins, which are balls of wool. Their vines are the loose ends, and two canes are the
// knitting needles.
import math { pi, tau }
import shading { Vec2, cos, direction, mix, sign, sin, srgb, vec2 }
import ../hope { Hope }
import ../painting { Brush, ramp }
import ../path { Path, Place, traced }

// Each runs from shadow to light.
const rinds: [[u32; 3]; _] = [
  [0xc84820, 0xf8801c, 0xffbc50],
  [0xd09020, 0xfccc40, 0xfff0a0],
  [0x6c94ac, 0xb4d4d4, 0xf4fcec],
  [0xa82c38, 0xe84c38, 0xff9468],
]

const leaves: [u32; _] = [0x1f7858, 0x38985c, 0x78c068]

pub const lines = needle_lines + 3 * ball_lines

// The origin is on the ground, in the middle of the patch. A pumpkin's own place is its middle, and
// its size is its radius.
pub fn add(edit hope: Hope, patch: Place) {
  claim hope.pen.lines == old hope.pen.lines + lines

  for _ in 0..26 {
    paint_leaf(edit hope, patch.part(hope.dice.spread(20), hope.dice.between(-7, 0)))
  }

  (largest, first) = (patch.part(-0.6, -9.6, size: 8.2), hope.dice.count(1, 3))
  add_canes(edit hope, largest)
  add_pumpkin(edit hope, largest, rinds[0])
  add_pumpkin(edit hope, patch.part(12.6, -6, size: 6), rinds[first])
  add_pumpkin(
    edit hope,
    Place { ..patch.part(-13, -5.4, size: 5.4), facing: -patch.facing },
    rinds[first % 3 + 1],
  )
}

fn paint_leaf(edit hope: Hope, leaf: Place) {
  color = ramp(leaves, hope.dice.between(0, 1))
  for lobe in -2..=2 {
    reach = direction(F32(lobe) * 0.7 - pi / 2) * hope.dice.between(1.2, 1.6)
    hope.paint.dab(leaf.at + reach * 0.8, reach, 0.8, color)
  }
}

// The pair of needles.
const needle_lines = 1

// A vine has climbed each cane, and flowered at the top.
fn add_canes(edit hope: Hope, ball: Place) {
  claim hope.pen.lines == old hope.pen.lines + needle_lines

  var needles = List<Vec2>()
  crossing = ball.point(0, 0)
  for tip in ball.path("-1.35,-1.05 1.25,-1.15").points {
    along = (tip - crossing).normalize_or_zero()
    hope.paint.follow(Path { points: [crossing, tip] }, 0.5, srgb(0xd8b070))
    for petal in 0..5 {
      reach = direction(F32(petal) / 5 * tau) * 0.9
      hope.paint.dab(tip + reach * 0.8, reach, 0.55, srgb(0xffd830))
    }

    hope.paint.dab(tip, vec2(0.5, 0), 0.4, srgb(0xf08020))
    side = along.perpendicular() * 0.5
    knob = traced(16, t => tip - along.rotate(direction(t * tau)) * 1.3)
    hope.pen.cover(knob)
    needles.extend(
      [crossing + side, knob.points[0] + side]
        + knob.points
        + [knob.points[0] - side, crossing - side]
    )
  }

  hope.pen.line(Path { points: needles })
}

// A ball of wool, with its loose end.
const ball_lines = 1

fn add_pumpkin(edit hope: Hope, pumpkin: Place, rind: [u32]) {
  claim hope.pen.lines == old hope.pen.lines + ball_lines

  hope.paint.block(pumpkin.oval(0, 0.94, 1.05, 0.14), srgb(leaves[0]))

  // The outer ribs are painted first, and each nearer one overlaps them.
  for x in [F32(-0.62), 0.62, -0.34, 0.34, 0] {
    rib = pumpkin.part(x, 0)
    hope.paint.fill(
      rib.oval(0, 0.02, 0.44 - (0.62 - x.abs()) * 0.26, 0.96 - x * x * 0.45),
      Brush { size: 0.55, length: 4, variety: 0.08 },
      at => {
        spot = rib.local(at)
        ramp(rind, 0.8 - (spot.x - x * 0.3).abs() * 1.7 - spot.y * 0.25)
      },
      at => pi / 2 + rib.local(at).y * pumpkin.local(at).x * pumpkin.facing * 1.3,
    )
  }

  hope.paint.follow(
    pumpkin.path("0,-0.84 Q -0.02,-1.1 0.16,-1.2"),
    pumpkin.size * 0.085,
    srgb(0x68803c),
  )
  vine = traced(
    40,
    t => pumpkin.point(0.2 - t * 1.5 + sin(t * tau * 2) * 0.2, 1 + (1 - cos(t * tau * 2)) * 0.1),
  )
  hope.paint.follow(vine, 0.22, srgb(rind[1]).mix(srgb(0xc8e060), 0.5))

  hope.pen.cover(pumpkin.circle(0, 0, 1))
  hope.pen.line(winding(pumpkin, hope.dice.between(0.3, 0.6)).then(vine))
}

// A band of strands lies across the ball at this slant, over others that follow the pumpkin's ribs.
// The pen gets from one strand to the next along the ball's edge, and ends at the bottom.
fn winding(ball: Place, slant: F32) -> Path {
  var points = List<Vec2>()
  for k, level in [F32(-0.32), -0.08, 0.16, 0.4] {
    for step in -10..=10 {
      across = F32(if k % 2 == 0 { step } else { -step }) / 10
      at = vec2(across * (1 - level * level).sqrt(), level + (1 - across * across) * 0.14)
      points.push(at)
      if k % 3 == 0 and step % 3 == 0 and step.abs() < 9 {
        end = vec2(across * 0.85, (1 - across * across * 0.7225).sqrt() * sign(level))
        bulge = at.mix(end, 0.5) + vec2(across * 0.14, 0)
        points.extend([bulge, end, bulge, at])
      }
    }
  }

  turned = points.map(at => at.rotate(direction(slant)))
  start = pi - F32(0.4).asin() + slant
  edge = traced(60, t => direction(mix(start, 1.37 - tau, t))).points
  Path { points: (turned + edge).map(at => ball.point(at.x, at.y)) }
}
