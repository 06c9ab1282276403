// The sea, which is a flooded floor, and its surf, which is suds.
import shading { Rgb, Vec2, abs, direction, mix, smoothstep, srgb, vec2 }
import ../hope { Hope }
import ../painting { Brush, ramp, wander, width }
import ../path { Path, origin, traced }
import ../sky { circling }
import ./layout { Layout }

const foam: [u32; _] = [0xffffff, 0xfffdf4, 0xc3e3f2]

pub fn add(edit hope: Hope, layout: Layout) {
  paint_water(edit hope, layout)
  paint_glitter(edit hope, layout)
  for k in 0..4 {
    left = 6 + F32(k) * 38 + hope.dice.between(0, 16)
    add_breaker(edit hope, layout, left, left + hope.dice.between(10, 18), offshore: 5.5, size: 1.2)
  }

  add_breaker(edit hope, layout, 4, width - 4, offshore: 0.6, size: 2.3)
}

fn paint_water(edit hope: Hope, layout: Layout) {
  top = layout.sky.horizon + 0.4
  shore = traced(24, t => vec2(mix(1.5, width - 1.5, t), layout.shore(t * width) + 1.5))
  water = Path { points: shore.points + [vec2(width - 1.5, top), vec2(1.5, top)] }
  brush = Brush { size: 0.8, length: 4.6, spill: 0.6, scatter: 1.2, variety: 0.17 }
  hope.paint.fill(
    water,
    brush,
    at => water_color(layout, at),
    at => wander(at, 4, 2) * (at.y - top) * 0.025,
  )
}

fn water_color(layout: Layout, at: Vec2) -> Rgb {
  sky = layout.sky
  nearness = (at.y - sky.horizon) / (layout.shore(at.x) - sky.horizon)
  water = ramp(layout.palette.sea, nearness + wander(at, 9, 1.2) * 0.22)
  shine = smoothstep(17, 2, abs(at.x - sky.light.at.x)) * smoothstep(-0.7, 0.5, wander(at, 6, 0.7))
  water.mix(ramp(layout.palette.sun, 0.3), shine * 0.85)
}

fn paint_glitter(edit hope: Hope, layout: Layout) {
  sky = layout.sky
  for _ in 0..420 {
    x = sky.light.at.x + hope.dice.spread(1) * hope.dice.between(1, 4.5).powi(2)
    at = vec2(x.clamp(3, width - 3), hope.dice.between(sky.horizon + 0.5, layout.shore(x) - 2))
    color = ramp(layout.palette.sun, hope.dice.between(-0.3, 0.8))
    hope.paint.dab(at, vec2(hope.dice.between(0.5, 2), 0), hope.dice.between(0.12, 0.26), color)
  }

  for _ in 0..260 {
    at = vec2(hope.dice.between(3, width - 3), sky.horizon + hope.dice.between(1, 15))
    hope.paint.dab(
      at,
      direction(hope.dice.spread(0.2)) * hope.dice.between(0.4, 1.3),
      0.14,
      srgb(0xeafaff),
    )
  }
}

// A breaker is a row of round curls, which follows the shore.
fn add_breaker(edit hope: Hope, layout: Layout, left: F32, right: F32, offshore: F32, size: F32) {
  var x = left
  while x < right {
    radius = size * hope.dice.between(0.55, 1.05) * (1 + wander(vec2(x, layout.tide), 11, 1) * 0.5)
    center = vec2(x, layout.shore(x) - offshore - radius * 0.35)
    hope.paint.fill(
      origin.circle(center.x, center.y, radius),
      Brush { size: 0.42, spill: 0.4, variety: 0.04 },
      at => ramp(foam, (at.y - center.y) / radius * 0.6 + 0.45),
      at => circling(center + vec2(0.4, radius * 0.6), at),
    )

    for _ in 0..7 {
      spray = center + vec2(0, -radius * 0.7) + hope.dice.offset(radius)
      hope.paint.dab(
        spray,
        direction(hope.dice.between(-1, 0)) * 0.45,
        0.17,
        srgb(0xffffff),
        variety: 0.03,
      )
    }

    x += radius * 1.35
  }
}
