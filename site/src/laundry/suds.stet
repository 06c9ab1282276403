// Lather and bubbles.
import math { pi, tau }
import shading { Vec2, direction, modulo, sin }
import ../hope { Hope }
import ../path { Path, origin, traced }

pub const heap_lines = 1

// Goes clockwise around a heap of lather, in bumps of about this size.
pub fn draw_heap(edit hope: Hope, heap: Path, size: F32) {
  claim hope.pen.lines == old hope.pen.lines + heap_lines

  var points: List<Vec2> = [heap.points[0]], from = heap.points[0], span = size
  for to in heap.subdivided(0.3) {
    if (to - from).length() < span { continue }
    (middle, half) = (from.mix(to, 0.5), (to - from) / 2)
    bump =
      traced(8, t => middle - half * (t * pi).cos() - half.perpendicular() * (sin(t * pi) * 0.75))
    points.extend(bump.points)
    (from, span) = (to, size * hope.dice.between(0.55, 1.4))
  }

  hope.pen.outline(Path { points: points + [heap.points[0]] }, nib: :regular)
}

pub const bubble_lines = 1

// A cluster of bubbles. Each touches the last, so the pen never lifts.
pub fn draw_bubbles(edit hope: Hope, at: Vec2, count: Int) {
  claim hope.pen.lines == old hope.pen.lines + bubble_lines

  var points = List<Vec2>(), contact = at, heading: F32 = 0
  for number in 0..count {
    radius = hope.dice.between(0.6, 1) * (if number % 2 == 0 { 0.95 } else { 1.9 })
    center = contact + direction(heading) * radius
    start = heading + pi
    heading = hope.dice.between(0.4, 1.2) * (if center.y >= at.y - 1 { -1 } else { 1 })
    turn = tau + modulo(heading - start, tau)
    points.extend(traced(30, t => center + direction(start + turn * t) * radius).points)
    hope.pen.cover(origin.circle(center.x, center.y, radius))
    contact = center + direction(heading) * radius
  }

  hope.pen.line(Path { points }, nib: :thin)
}
