// A palm behind a rock, which is a mop in a bucket.
import math { pi }
import shading { direction, mix, sin, vec2 }
import ../hope { Hope }
import ../painting { fine, medium, ramp, wander }
import ../path { Path, Place, traced }

// The mop's handle, its strings and the bucket.
pub const lines = 3

// The origin is under the rock.
pub fn add(edit hope: Hope, palm: Place) {
  claim hope.pen.lines == old hope.pen.lines + lines

  paint_palm(edit hope, palm)
  draw_mop(edit hope, palm)
}

fn paint_palm(edit hope: Hope, palm: Place) {
  hope.paint.fill(
    palm.path("-1.2,-5 Q -0.6,-20 1.3,-35 2.7,-35 Q 1.2,-20 1.2,-5"),
    fine,
    at => ramp([0x96603c, 0xe0aa6a], 0.5 + wander(at, 3, 0.6) * 0.7),
    _ => 0.2,
  )

  for frond in 0..13 {
    angle = mix(-pi - 0.7, 0.7, F32(frond * 5 % 13) / 12) + hope.dice.spread(0.1)
    paint_frond(edit hope, palm.part(2, -35), angle, F32(frond) / 12)
  }

  hope.paint.fill(
    palm.path("-5,0.4 -5.2,-4 -3,-7.6 1.6,-8 5,-5.6 5.4,0.4"),
    medium,
    at => ramp(
      [0xe4dcdc, 0xaab0cc, 0x7c80b0],
      (palm.local(at).y - palm.local(at).x * 0.6) / 10 + 0.9,
    ),
    at => wander(at, 3, 3),
  )
}

// A frond sets out at an angle and droops, and its leaflets hang from it.
fn paint_frond(edit hope: Hope, crown: Place, angle: F32, light: F32) {
  heading = direction(angle) * vec2(8.2, 7)
  rib = traced(
    20,
    t => crown.point(heading.x * t, heading.y * t + t * t * (1 + heading.x.abs() * 0.5)),
  )
  for k in 2..rib.points.size {
    along = (rib.points[k] - rib.points[k - 1]).normalize_or_zero()
    for side in [F32(-1), 1] {
      leaflet =
        (along * 0.6 + along.perpendicular() * side * 0.6 + vec2(0, 0.45)) * (1.3 - F32(k) * 0.03)
      color = ramp([0x1f8468, 0x4cae5a, 0xb4d65c], light * 0.8 + hope.dice.between(0, 0.3))
      hope.paint.dab(rib.points[k] + leaflet * 0.7, leaflet, 0.28, color)
    }
  }
}

fn draw_mop(edit hope: Hope, palm: Place) {
  hope.pen.outline(palm.path("-0.9,-6 1.1,-33 2.7,-33 1.1,-6"), nib: :regular)
  draw_strings(edit hope, palm.part(2, -35))
  rim = "-5.2,-7 Q 0,-9.2 5.2,-7 Q 0,-5 -5.2,-7 Q 0,1.4 5.2,-7"
  hope.pen.cover(palm.path("-5.2,-7 0,-6 5.2,-7 4.2,0.4 -4.2,0.4"))
  hope.pen.line(palm.path("{rim} 4.2,0 Q 0,1.6 -4.2,0 Z"))
}

// The mop stands on its handle, and its strings flop down in loops from the knot at the top.
fn draw_strings(edit hope: Hope, head: Place) {
  var points = head.box(-1.2, -6.8, 1.2, -5).points
  for string in -3..=3 {
    (x, drop) = (F32(string) * 2.2, hope.dice.between(11, 14.5))
    points.extend(
      hanging(head, x - 0.7, drop).points + hanging(head, x + 0.7, drop).points.reversed()
    )
  }

  hope.pen.cover(head.path("-8,6.5 Q -9,-5.4 0,-5.4 Q 9,-5.4 8,6.5"))
  hope.pen.line(Path { points }, nib: :thin)
}

fn hanging(head: Place, x: F32, drop: F32) -> Path {
  traced(
    24,
    t => head.point(x * (1 - (1 - t).powi(3)) + sin(t * t * 13) * t * 0.45, t * t * drop - 5),
  )
}
