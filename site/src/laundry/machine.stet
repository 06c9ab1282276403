// A washer or a dryer. Its door is at the origin, and has glass of radius 8.7.
import math { tau }
import shading { direction }
import ../ink { Pen }
import ../path { Path, Place, traced }

// The cabinet, the door, two dials and the wash.
pub const lines = 5

pub fn draw(edit pen: Pen, door: Place) {
  claim pen.lines == old pen.lines + lines

  pen.cover(door.box(-14, -18.5, 14, 15))
  cabinet =
    "-14,-12.6 14,-12.6 14,15 12,15 12,16.3 9,16.3 9,15 -9,15 -9,16.3 -12,16.3 -12,15 -14,15"
  panel = "-14,-17 Q -14,-18.5 -12.5,-18.5 12.5,-18.5 Q 14,-18.5 14,-17 14,-12.6"
  drawer = "14,-16.5 4,-16.5 4,-14.5 14,-14.5"
  pen.line(door.path("{cabinet} {panel} {drawer}"), nib: :bold)

  // The pen crosses from the rim to the glass by way of the handle.
  handle = door.path("10.6,-2.2 12.4,-2.2 12.4,2.2 10.6,2.2 10.8,0")
  pen.line(ring(door, 10.8).then(handle).then(ring(door, 8.7)), nib: :bold)
  for x in [F32(-10), -5] {
    dial = door.part(x, -15.5)
    pen.line(ring(dial, 1.6).then(dial.path("1.6,0 0,0")))
  }

  // The wash going around.
  pen.line(traced(60, t => door.at + direction(t * tau * 2.2) * ((0.6 + t * 6.2) * door.size)))
}

fn ring(center: Place, radius: F32) -> Path {
  traced(40, t => {
    around = direction(t * tau) * radius
    center.point(around.x, around.y)
  })
}
