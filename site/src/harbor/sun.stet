// The sun, which is the door of a dryer.
import shading { srgb, vec2 }
import ../hope { Hope }
import ../laundry/machine
import ../painting { Brush, ramp, wander }
import ../sky { circling, soft_box }
import ./layout { Layout }

pub const lines = machine.lines

pub fn add(edit hope: Hope, layout: Layout) {
  claim hope.pen.lines == old hope.pen.lines + lines

  paint(edit hope, layout)
  machine.draw(edit hope.pen, layout.sky.light)
}

fn paint(edit hope: Hope, layout: Layout) {
  (sun, palette) = (layout.sky.light, layout.palette)
  hope.paint.fill(
    sun.circle(0, 0, 8.6),
    Brush { size: 0.75, scatter: 0.8 },
    at => ramp(palette.sun, sun.local(at).length() / 8.5 + wander(at, 3, 3) * 0.12),
    at => circling(sun.at, at),
  )

  layout.sky.paint(edit hope, (at, color) => {
    cabinet = soft_box(sun.local(at) + vec2(0, 1.5), vec2(14.5, 17), 3.5)
    layout.overhead.tint_sky(at, color).mix(srgb(palette.glow), cabinet * 0.62)
  })

  // The halo is the rim of the door.
  hope.paint.fill(
    sun.circle(0, 0, 10.6),
    Brush { size: 0.45, length: 4.5, spill: 0.4, variety: 0.06 },
    _ => srgb(0xfffbe6),
    at => circling(sun.at, at),
    around: sun.circle(0, 0, 8.7),
  )
}
