// The orchard's sun, which is a bare light bulb.
import math { pi }
import shading { direction, mix, srgb, vec2 }
import ../hope { Hope }
import ../painting { fine, ramp }
import ../path { Path, Place, traced }
import ../sky { circling, soft_box }
import ./layout { Layout }

// The cord, the bulb and its filament.
pub const lines = 3

pub fn add(edit hope: Hope, layout: Layout) {
  claim hope.pen.lines == old hope.pen.lines + lines

  sun = layout.sky.light
  hope.paint.fill(
    sun.circle(0, 0, 4.8),
    fine,
    at => ramp([0xffffe8, 0xffee70, 0xffc030], sun.local(at).length() / 4.6),
    at => circling(sun.at, at),
  )

  // The sky is pale behind each tree, where a machine's cabinet will be.
  doors: List<Place> = if layout.has_trees() { layout.trees } else { [] }
  layout.sky.paint(edit hope, (at, color) => {
    cabinets = doors.sum(door => soft_box(door.local(at) + vec2(0, 1.5), vec2(14, 17), 3))
    layout.overhead.tint_sky(at, color).mix(srgb(0xfffae4), min(cabinets, 1) * 0.6)
  })

  draw_bulb(edit hope, sun)
}

fn draw_bulb(edit hope: Hope, bulb: Place) {
  glass = traced(28, t => bulb.at + direction(mix(-0.3, 1.3, t) * pi) * 4.7)
  socket = bulb.path(
    "-1.8,-5.6 -1.8,-8.2 1.8,-8.2 1.8,-6.9 -1.8,-6.9 -1.8,-5.6 1.8,-5.6 1.8,-6.9 1.8,-5.6"
  )
  hope.pen.line(Path { points: [vec2(bulb.at.x, 1), bulb.point(0, -8.2)] })
  hope.pen.line(socket.then(glass).then(socket))
  hope.pen.line(
    bulb.path("-0.7,-5.6 -0.7,-2.6 -2,1 -1,0 -0.4,1.4 0.4,0 1,1.4 2,0.4 0.7,-2.6 0.7,-5.6"),
    nib: :thin,
  )
}
