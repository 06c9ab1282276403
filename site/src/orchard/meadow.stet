// A meadow in flower, and a picket fence that's a radiator.
import math { pi }
import shading { Vec2, direction, mix, srgb, vec2 }
import ../hope { Hope }
import ../painting { Brush, height, ramp, wander, width }
import ../path { Path, Place, origin, traced }
import ./layout { Layout }

const petals: [u32; _] = [0xf04a38, 0xfffcf0, 0xffd83c, 0x8c88ec]

// The radiator's fins, and its pipe.
pub const lines = 2

pub fn add(edit hope: Hope, layout: Layout) {
  claim hope.pen.lines == old hope.pen.lines + lines

  paint_hills(edit hope, layout)
  paint_grass(edit hope, layout)
  for _ in 0..44 { paint_flowers(edit hope, layout.sky.horizon) }
  add_fence(edit hope, layout.fence)
}

// The hills rise behind the fence, so that it stands out, and stay low behind the trees.
fn paint_hills(edit hope: Hope, layout: Layout) {
  foot = layout.sky.horizon + 1
  skyline = traced(40, t => {
    x = mix(2, width - 2, t)
    vec2(
      x,
      foot
        - 3.5
        - 13 * (((x - layout.fence.at.x) / 21).powi(2) * -1).exp()
        + wander(vec2(x, 0), 14, 1) * 2,
    )
  })

  hope.paint.fill(
    Path { points: skyline.points + [vec2(width - 2, foot), vec2(2, foot)] },
    Brush { size: 0.9, scatter: 1 },
    at => srgb(layout.palette.hills)
      .mix(srgb(layout.palette.grass[2]), 0.3 + wander(at, 12, 3) * 0.3),
    at => wander(at, 12, 9) * 0.5,
  )

  // The orchard goes on over the hills, in rows.
  for top in skyline.points {
    for row in 0..((foot - top.y) / 4).to_int_clamped() {
      tree = Place { at: top + vec2(F32(row) * 2, F32(row) * 3.4) + hope.dice.offset(0.5) }
      hope.paint.block(
        tree.oval(0, 0, 1.3, 1),
        ramp(layout.palette.leaves, hope.dice.between(0, 0.7)),
      )
    }
  }
}

// Far grass lies in level bands, and near grass stands up in blades.
fn paint_grass(edit hope: Hope, layout: Layout) {
  top = layout.sky.horizon
  hope.paint.fill(
    origin.box(1.5, top + 0.5, width - 1.5, height),
    Brush { size: 1, spill: 0.7, scatter: 2, variety: 0.18 },
    at => ramp(layout.palette.grass, (at.y - top) / (height - top) + wander(at, 18, 3) * 0.35),
    at => (at.y - top) / (top - height) * (1.2 + wander(at, 5, 5) * 0.8),
  )
}

fn paint_flowers(edit hope: Hope, horizon: F32) {
  nearness = hope.dice.between(0.2, 1)
  drift = vec2(hope.dice.between(4, width - 4), mix(horizon, height - 2, nearness))
  color = srgb(hope.dice.pick(petals))
  for _ in 0..11 {
    at = drift + hope.dice.offset(1) * vec2(6, 1.8)
    hope.paint.dab(
      at,
      direction(hope.dice.spread(1)) * (0.25 + nearness * 0.55),
      0.16 + nearness * 0.36,
      color,
    )
  }
}

fn add_fence(edit hope: Hope, fence: Place) {
  for rail in ["-16,-3 16,-3", "-16,-10 16,-10"] {
    hope.paint.follow(fence.path(rail), 0.5, srgb(0xe8e0e4))
  }

  var fins = List<Vec2>()
  for k in -4..=4 {
    picket = fence.part(F32(k) * 2.7, 0)
    hope.paint.block(
      picket.path("-0.8,0 -0.8,-12 0,-13.4 0.8,-12 0.8,0"),
      srgb(0xfffcf4),
      angle: pi / 2,
    )
    fins.extend(
      picket.path(
        "-1,-3 -1,-12 Q 0,-14.4 1,-12 1,-10 1.7,-10 1,-10 1,-1"
          + " Q 0,1 -1,-1 -1,-3 -1,-1 Q 0,1 1,-1 1,-3"
      ).points
    )
  }

  hope.pen.cover(fence.box(-12, -13, 12, 0))
  hope.pen.line(Path { points: fins })
  hope.pen.line(
    fence.path("12,-10 14,-10 14,-12.4 12.6,-12.4 15.4,-12.4 14,-12.4 14,1"),
    nib: :bold,
  )
}
