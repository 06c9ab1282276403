// The moon, which is the clock on the wall.
import math { tau }
import shading { direction }
import ../hope { Hope }
import ../painting { Brush, ramp, wander }
import ../path { Path, Place }
import ../sky { circling }
import ./layout { Layout }

// The clock's rim, its dial and its hands.
pub const lines = 3

pub fn add(edit hope: Hope, layout: Layout) {
  claim hope.pen.lines == old hope.pen.lines + lines

  moon = layout.sky.light
  hope.paint.fill(
    moon.circle(0, 0, 6.2),
    Brush { size: 0.6, variety: 0.05 },
    at => ramp([0xf4dc98, 0xfff6c8, 0xffffee], 0.6 + wander(at, 2.4, 2.4) * 0.7),
    at => circling(moon.at, at),
  )

  layout.sky.paint(edit hope, (at, color) => layout.overhead.tint_sky(at, color))
  draw_clock(edit hope, moon)
}

fn draw_clock(edit hope: Hope, clock: Place) {
  dial = clock.part(0, 0, size: 5.9).spoked_ring(36, step => step % 3 == 0, inner: 0.8)
  hope.pen.line(clock.circle(0, 0, 7), nib: :bold)
  hope.pen.line(dial, nib: :thin)
  hour = hope.dice.between(0, tau)
  minute = hour + hope.dice.between(1.2, 2.6)
  hope.pen.line(
    Path { points: [clock.at + direction(hour) * 2.7, clock.at, clock.at + direction(minute) * 4] },
    nib: :bold,
  )
}
