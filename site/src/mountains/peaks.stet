// Snowy peaks, which are heaps of whites in laundry carts.
import math { tau }
import shading { Rgb, Vec2, abs, direction, mix, sin, smoothstep, srgb, vec2 }
import ../hope { Hope }
import ../painting { Brush, fine, ramp, wander, width }
import ../path { Path, Place, traced }
import ./layout { Layout, Palette, peak_count, peak_height }

const snow_line: F32 = 16

// A heap, the shirt in it, its cart and the pair of wheels.
const peak_lines = 4
pub const lines = peak_count * peak_lines

pub fn add(edit hope: Hope, layout: Layout) {
  claim hope.pen.lines == old hope.pen.lines + layout.peaks.size * peak_lines

  paint_far_range(edit hope, layout)
  for number, peak in layout.peaks {
    invariant hope.pen.lines == old hope.pen.lines + number * peak_lines

    paint_peak(edit hope, peak, layout.palette)
    draw_heap(edit hope, peak)
    draw_cart(edit hope, peak)
  }
}

fn paint_far_range(edit hope: Hope, layout: Layout) {
  (foot, shift) = (layout.sky.horizon + 1.5, hope.dice.between(0, 99))
  skyline =
    traced(26, t => vec2(mix(2, width - 2, t), foot - 12 + wander(vec2(t * 26, shift), 1, 1) * 5))
  hope.paint.fill(
    Path { points: skyline.points + [vec2(width - 2, foot), vec2(2, foot)] },
    Brush { size: 1.1, scatter: 1 },
    at => srgb(layout.palette.rock[2])
      .mix(srgb(layout.palette.snow[1]), smoothstep(6, 15, foot - at.y)),
    at => wander(at, 6, 20),
  )
}

fn paint_peak(edit hope: Hope, peak: Place, palette: Palette) {
  ridge = traced(24, t => {
    x = (t - 0.5) * 60
    crag = hope.dice.spread(1.5) * smoothstep(0, 4, min(abs(x), 30 - abs(x)))
    peak.point(x, (abs(x) / 30).pow(0.85) * peak_height + crag)
  })

  hope.paint.fill(
    ridge,
    Brush { size: 0.75, scatter: 0.4, variety: 0.08 },
    at => slope_color(peak.local(at), peak.at.x, palette),
    at => (at.y - peak.at.y + 2).atan2(at.x - peak.at.x),
  )

  // These boulders are the cart's wheels.
  for x in [F32(-10), 10] {
    boulder = Place { ..peak.part(x, 27), facing: hope.dice.facing() }
    hope.paint.fill(
      boulder.path("-5,3 -2.8,-1.4 -0.6,-2.8 2.4,-1.6 3.2,1 6,3"),
      fine,
      at => ramp(palette.rock, (peak.local(at).x - x) * 0.09 + wander(at, 1.5, 2) * 0.2) * 0.85,
      at => (at.x - boulder.at.x) * 0.3,
    )
  }
}

// Ribs fan out from the summit. The side toward +x faces the moon.
fn slope_color(at: Vec2, shift: F32, palette: Palette) -> Rgb {
  fan = (at.x + wander(at + shift, 9, 3) * 1.5) / (at.y + 2)
  ribs = sin(fan * 12 + shift)
  light = smoothstep(-0.06, 0.06, fan) * 0.65 + 0.15 + ribs * 0.2
  is_snow = at.y < snow_line + ribs * 2 + wander(at + shift, 1.2, 3) * 2
  if is_snow {
    ramp(palette.snow, light)
  } else {
    ramp(palette.rock, light * 0.6 + (at.y - snow_line) * 0.035)
  }
}

// Each lump of the heap's edge runs on inward, as a fold.
fn draw_heap(edit hope: Hope, peak: Place) {
  left = "-14.6,15.6 Q -14.4,10.4 -9,10.4 -7,11.2 -9,10.4 Q -9,4.6 -4,4.6"
  top = "Q -3.6,-1 0.6,-0.4 Q 4.6,0 4.6,4.4"
  right = "Q 9.6,4.6 9.4,10.2 8,11.2 9.4,10.2 Q 14.4,10.4 14.6,15.6"
  hope.pen.outline(peak.path("{left} {top} {right}"), nib: :regular)

  shirt = "-1.6,5.6 Q 0,7.6 1.8,5.8 Q 5,6.4 6.8,9 5,10.4 3.6,9.2 3.6,13.8"
  hope.pen.line(peak.path("{shirt} Q 0,14.4 -3.8,13.4 -3.4,9 -5,10 -6.6,8.4 Q -4.6,6 -1.6,5.6"))
}

// It stands on the line where the wall meets the floor, and nothing is drawn across its side.
fn draw_cart(edit hope: Hope, peak: Place) {
  hope.pen.cover(peak.path("-16,15.6 16,15.6 14,24.4 -14,24.4"))
  rim = "-16,17.2 -16,15.6 16,15.6 16,17.2 -16,17.2"
  handle = "-15.6,17.2 -16,15.6 -17.4,9.6 -20,9.6"
  hope.pen.line(peak.path("{rim} 15.6,17.2 14,24.4 -14,24.4 {handle}"), nib: :bold)

  // The pen goes from one wheel to the other along the cart's bottom edge.
  (back, front) = (peak.part(-10, 26.6), peak.part(10, 26.6))
  hope.pen.line(caster(back).then(caster(front)), nib: :bold)
}

fn caster(hub: Place) -> Path {
  wheel = traced(30, t => hub.at + direction((t - 0.25) * tau) * (2.2 * hub.size))
  hub.path("0,-2.2 0,0").then(wheel)
}
