// The snowfield, which is painted with the cabin or the chapel.
import shading { vec2 }
import ../hope { Hope }
import ../painting { Brush, height, ramp, wander, width }
import ../path { origin }
import ./layout { Layout }

pub fn paint(edit hope: Hope, layout: Layout) {
  hope.paint.fill(
    origin.box(1.5, layout.sky.horizon + 1.3, width - 1.5, height),
    Brush { size: 1.1, length: 4.2, spill: 0.7, scatter: 1.2, variety: 0.06 },
    at => ramp(
      layout.palette.snow,
      0.36 + wander(at + layout.lake.at + vec2(0, wander(at, 18, 30) * 4), 22, 3) * 0.5,
    ),
    at => wander(at, 14, 9) * 0.35,
  )
}
