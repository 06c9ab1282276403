// The sea, which is a flooded floor, and its surf, which is suds.
import shading { Rgb, Vec2, abs, direction, mix, sin, smoothstep, srgb, vec2 }
import ../hope { Hope }
import ../laundry/suds
import ../painting { Brush, ramp, wander, width }
import ../path { Path, traced }
import ./layout { Layout }

const foam: [u32; _] = [0xf2fffa, 0x8fdcdc, 0xe2f3fa, 0xffffff, 0xfffdf4]

// Three breakers, and four clusters of bubbles.
pub const lines = 3 * breaker_lines + 4 * suds.bubble_lines

pub fn add(edit hope: Hope, layout: Layout) {
  claim hope.pen.lines == old hope.pen.lines + lines

  paint_water(edit hope, layout)
  paint_glitter(edit hope, layout)
  for k in 0..2 {
    (wanted, length) = (6 + F32(k) * 62 + hope.dice.between(0, 30), hope.dice.between(20, 30))
    left = in_view(edit hope, layout, wanted, length)
    add_breaker(edit hope, layout, Breaker { left, right: left + length, offshore: 4.5, size: 2.1 })
  }

  add_breaker(edit hope, layout, Breaker { left: 2, right: width - 2, offshore: -0.8, size: 3.8 })
  for k in 0..4 {
    wanted = 6 + F32(k) * 36 + hope.dice.between(0, 18)
    x = in_view(edit hope, layout, wanted, 12)
    suds.draw_bubbles(edit hope, vec2(x, layout.shore(x) - 2), 6)
  }
}

// Where some suds of this length begin. They move if the guard or the huts would hide them.
fn in_view(edit hope: Hope, layout: Layout, wanted: F32, length: F32) -> F32 {
  var left = wanted
  while layout.blocks_view(left, left + length) { left = hope.dice.between(4, width - 4 - length) }
  left
}

fn paint_water(edit hope: Hope, layout: Layout) {
  top = layout.sky.horizon + 0.4
  shore = traced(24, t => vec2(mix(1.5, width - 1.5, t), layout.shore(t * width) + 1.5))
  water = Path { points: shore.points + [vec2(width - 1.5, top), vec2(1.5, top)] }
  brush = Brush { size: 0.8, length: 4.6, spill: 0.6, scatter: 1.2, variety: 0.17 }
  hope.paint.fill(
    water,
    brush,
    at => water_color(layout, at),
    at => wander(at, 4, 2) * (at.y - top) * 0.025,
  )
}

fn water_color(layout: Layout, at: Vec2) -> Rgb {
  sky = layout.sky
  nearness = (at.y - sky.horizon) / (layout.shore(at.x) - sky.horizon)
  water = ramp(layout.palette.sea, nearness + wander(at, 9, 1.2) * 0.22)
  shine = smoothstep(17, 2, abs(at.x - sky.light.at.x)) * smoothstep(-0.7, 0.5, wander(at, 6, 0.7))
  water.mix(ramp(layout.palette.sun, 0.3), shine * 0.85)
}

fn paint_glitter(edit hope: Hope, layout: Layout) {
  sky = layout.sky
  for _ in 0..420 {
    x = sky.light.at.x + hope.dice.spread(1) * hope.dice.between(1, 4.5).powi(2)
    at = vec2(x.clamp(3, width - 3), hope.dice.between(sky.horizon + 0.5, layout.shore(x) - 2))
    color = ramp(layout.palette.sun, hope.dice.between(-0.3, 0.8))
    hope.paint.dab(at, vec2(hope.dice.between(0.5, 2), 0), hope.dice.between(0.12, 0.26), color)
  }

  for _ in 0..260 {
    at = vec2(hope.dice.between(3, width - 3), sky.horizon + hope.dice.between(1, 15))
    hope.paint.dab(
      at,
      direction(hope.dice.spread(0.2)) * hope.dice.between(0.4, 1.3),
      0.14,
      srgb(0xeafaff),
    )
  }
}

// A line of surf, which follows the shore at a distance.
type Breaker { left: F32, right: F32, offshore: F32, size: F32 }

// It rises in crests, and thins to nothing at each end.
fn Breaker.height(self, x: F32, tide: F32) -> F32 {
  crests = 1 + sin(x * 0.42 + sin(x * 0.42) * 0.7 + tide) * 0.3 + wander(vec2(x, tide), 13, 1) * 0.5
  @size * crests * smoothstep(-2, 7, min(x - @left, @right - x))
}

const breaker_lines = suds.heap_lines

fn add_breaker(edit hope: Hope, layout: Layout, breaker: Breaker) {
  claim hope.pen.lines == old hope.pen.lines + breaker_lines

  Breaker { left, right, offshore, .. } = breaker
  foot = traced(80, t => vec2(mix(left, right, t), layout.shore(mix(left, right, t)) - offshore))
  crest = foot.points.map(at => at - vec2(0, breaker.height(at.x, layout.tide)))
  surf = Path { points: crest + foot.points.reversed() }
  hope.paint.fill(
    surf,
    Brush { size: 0.5, length: 3, spill: 0.5, scatter: 1, variety: 0.05 },
    at => {
      rise = layout.shore(at.x) - offshore - at.y
      ramp(foam, rise / (breaker.height(at.x, layout.tide) + 0.1) + wander(at, 2.5, 2.5) * 0.3)
    },
    at => wander(at, 2.2, 2.2) * 1.3 - 0.35,
  )

  for top in crest {
    for _ in 0..((right - left) / 30).ceil().to_int_clamped() {
      spray = top + hope.dice.offset(breaker.height(top.x, layout.tide) * 0.4)
      reach = direction(hope.dice.between(-1.2, 0)) * 0.45
      hope.paint.dab(spray, reach, 0.17, srgb(0xffffff), variety: 0.03)
    }
  }

  suds.draw_heap(edit hope, surf, breaker.size)
}
