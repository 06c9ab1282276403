// Snowy peaks, which are heaps of whites in laundry carts.
import shading { Rgb, Vec2, abs, mix, sin, smoothstep, srgb, vec2 }
import ../hope { Hope }
import ../painting { Brush, ramp, wander, width }
import ../path { Path, Place, traced }
import ./layout { Layout, Palette, peak_height }

const snow_line: F32 = 20

pub fn add(edit hope: Hope, layout: Layout) {
  claim hope.pen.lines == old hope.pen.lines + 5 * layout.peaks.size + 2

  paint_far_range(edit hope, layout)
  for number, peak in layout.peaks {
    invariant hope.pen.lines == old hope.pen.lines + 5 * number

    paint_peak(edit hope, peak, layout.palette)
    draw_cart(edit hope, peak)
    draw_heap(edit hope, peak)
  }

  layout.overhead.add_birds(edit hope)
}

fn paint_far_range(edit hope: Hope, layout: Layout) {
  (foot, shift) = (layout.sky.horizon + 1.5, hope.dice.between(0, 99))
  skyline =
    traced(26, t => vec2(mix(2, width - 2, t), foot - 12 + wander(vec2(t * 26, shift), 1, 1) * 5))
  hope.paint.fill(
    Path { points: skyline.points + [vec2(width - 2, foot), vec2(2, foot)] },
    Brush { size: 1.1, scatter: 1 },
    at => srgb(layout.palette.rock[2])
      .mix(srgb(layout.palette.snow[1]), smoothstep(6, 15, foot - at.y)),
    at => wander(at, 6, 20),
  )
}

fn paint_peak(edit hope: Hope, peak: Place, palette: Palette) {
  ridge = traced(24, t => {
    x = (t - 0.5) * 60
    crag = hope.dice.spread(1.5) * smoothstep(0, 4, min(abs(x), 30 - abs(x)))
    peak.point(x, (abs(x) / 30).pow(0.85) * peak_height + crag)
  })

  hope.paint.fill(
    ridge,
    Brush { size: 0.75, scatter: 0.4, variety: 0.08 },
    at => slope_color(peak.local(at), peak.at.x, palette),
    at => (at.y - peak.at.y + 2).atan2(at.x - peak.at.x),
  )

  // These boulders are the cart's wheels.
  for x in [F32(-13), 13] {
    hope.paint.block(peak.oval(x, peak_height - 0.6, 2.4, 1.6), srgb(palette.rock[0]))
  }
}

// Ribs fan out from the summit. The side toward +x faces the moon.
fn slope_color(at: Vec2, shift: F32, palette: Palette) -> Rgb {
  fan = (at.x + wander(at + shift, 9, 3) * 1.5) / (at.y + 2)
  ribs = sin(fan * 12 + shift)
  light = smoothstep(-0.06, 0.06, fan) * 0.65 + 0.15 + ribs * 0.2
  is_snow = at.y < snow_line + ribs * 2 + wander(at + shift, 1.2, 3) * 2
  if is_snow {
    ramp(palette.snow, light)
  } else {
    ramp(palette.rock, light * 0.6 + (at.y - snow_line) * 0.035)
  }
}

fn draw_cart(edit hope: Hope, peak: Place) {
  hope.pen.cover(
    peak.path("-20,20 20,20 18,29 15,29 15,32 11,32 11,29 -11,29 -11,32 -15,32 -15,29 -18,29")
  )
  var cart = peak.path("-20,21.2 -20,19.6 20,19.6 20,21.2 Z -18,28")
  for x in [F32(-13), 13] { cart = cart.then(peak.circle(x, peak_height, 2)) }
  hope.pen.line(cart.then(peak.path("18,28 20,21.2")), nib: :bold)
}

// Each lump of the heap's edge runs on inward, as a fold.
fn draw_heap(edit hope: Hope, peak: Place) {
  left = "-19,19.6 Q -20,15.4 -14,14.6 -11,15.4 -14,14.6 Q -14,9.6 -8.6,9.6 -6,10.6 -8.6,9.6"
  top = "Q -9,4.6 -4,4.6 -1,5.4 -4,4.6 Q -3.6,-1 0.6,-0.4 Q 4.6,0 4.6,4.4 2.6,5.6 4.6,4.4"
  right = "Q 9.6,5 9.6,10 Q 15,10.4 14.6,15 11.6,16.4 14.6,15 Q 19.6,15.4 19,19.6"
  hope.pen.outline(peak.path("{left} {top} {right}"), nib: :regular)

  shirt = "1.6,7 Q 2.6,9.4 4.8,7.8 Q 8,8.6 10.4,12.6 8.4,13.8 7,12.2 Q 6,15 6.6,18.2"
  tail = "Q 2.4,18.8 -1.6,16.6 Q 0,14 -0.4,11 -2.4,12.2 -3.8,10.2 Q -1.6,7.4 1.6,7"
  hope.pen.outline(peak.path("{shirt} {tail}"), nib: :regular)
  trousers = "-10.6,14.6 -10.2,13.2 -4.8,13.6 -4.4,15 Z Q -13,19 -12.4,26 -9.4,26 Q -9.4,21 -7.8,18"
  hope.pen.outline(
    peak.path("{trousers} Q -6.6,21 -6.8,24.6 -3.8,24.6 Q -3,19 -4.4,15"),
    nib: :regular,
  )
  sock = "10,20.6 10,18.8 12.4,18.8 12.4,20.6 Z 10,24.6"
    + " Q 10,26 12,26 14.6,26 Q 16,24.4 12.4,23.6 12.4,20.6"
  hope.pen.outline(peak.path(sock), nib: :regular)
}
