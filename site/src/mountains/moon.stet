// The moon, which is the clock on the wall.
import math { tau }
import shading { Vec2, direction }
import ../hope { Hope }
import ../painting { Brush, ramp, wander }
import ../path { Path, Place }
import ../sky { circling }
import ./layout { Layout }

// The clock's rim, its dial and its hands.
pub const lines = 3

pub fn add(edit hope: Hope, layout: Layout) {
  claim hope.pen.lines == old hope.pen.lines + lines

  moon = layout.sky.light
  hope.paint.fill(
    moon.circle(0, 0, 6.2),
    Brush { size: 0.6, variety: 0.05 },
    at => ramp([0xf4dc98, 0xfff6c8, 0xffffee], 0.6 + wander(at, 2.4, 2.4) * 0.7),
    at => circling(moon.at, at),
  )

  layout.sky.paint(edit hope, (at, color) => layout.overhead.tint_sky(at, color))
  draw_clock(edit hope, moon)
}

fn draw_clock(edit hope: Hope, clock: Place) {
  var dial = List<Vec2>()
  for step in 0..=36 {
    edge = direction(F32(step) / 36 * tau) * (5.9 * clock.size)
    dial.push(clock.at + edge)
    if step % 3 == 0 { dial.extend([clock.at + edge * 0.8, clock.at + edge]) }
  }

  hope.pen.line(clock.circle(0, 0, 7), nib: :bold)
  hope.pen.line(Path { points: dial }, nib: :thin)
  hour = hope.dice.between(0, tau)
  minute = hour + hope.dice.between(1.2, 2.6)
  hope.pen.line(
    Path { points: [clock.at + direction(hour) * 2.7, clock.at, clock.at + direction(minute) * 4] },
    nib: :bold,
  )
}
