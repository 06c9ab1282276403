// The sand, and a starfish that's a rubber glove. They're painted with the palm or the huts.
import shading { mix, srgb, vec2 }
import ../hope { Hope }
import ../painting { Brush, height, ramp, wander, width }
import ../path { Path, Place, traced }
import ./layout { Layout }

// The glove.
pub const lines = 1

pub fn add(edit hope: Hope, layout: Layout) {
  claim hope.pen.lines == old hope.pen.lines + lines

  paint_sand(edit hope, layout)
  x = if layout.palm.at.x < 50 { hope.dice.between(62, 85) } else { hope.dice.between(12, 38) }
  star = Place { at: vec2(x, 76), facing: hope.dice.facing() }
  hope.add_part(:starfish, (edit starfish) => add_starfish(edit starfish, star))
}

fn paint_sand(edit hope: Hope, layout: Layout) {
  shore = traced(24, t => vec2(mix(1.5, width - 1.5, t), layout.shore(t * width) + 1.4))
  hope.paint.fill(
    Path { points: shore.points + [vec2(width - 1.5, height), vec2(1.5, height)] },
    Brush { size: 0.95, spill: 0.6, scatter: 1.5 },
    at => {
      dryness = (at.y - layout.shore(at.x)) / 11 + wander(at, 8, 1.5) * 0.25
      ramp([0xc9ad9a, 0xf0c890, 0xffe6ae, 0xffd99a], dryness)
    },
    at => wander(at, 9, 4) * 0.35,
  )
}

fn add_starfish(edit hope: Hope, star: Place) {
  for tip in star.path("-3,-0.8 -1.2,-2.9 1.8,-2.6 3.2,0 -0.4,2").points {
    hope.paint.follow(Path { points: [star.at, tip] }, 0.3, srgb(0xf26a4a))
    hope.paint.dab(star.at.mix(tip, 0.4), (tip - star.at) * 0.6, 0.7, srgb(0xf9805a))
  }

  fingers = "-1.5,0.6 Q -5,-0.8 -3.2,-1.5 -1.3,-0.8"
    + " Q -2.8,-3.8 -1,-3.4 -0.3,-1.4 Q -0.4,-4.6 0.8,-3.4 0.7,-1.3"
  rest = "Q 2,-4.2 2.7,-2.6 1.5,-0.7 Q 4.6,-1.2 3.4,0.4 1.1,0.9 1.1,2.6 -1.8,2.4 Z"
  hope.pen.outline(star.path("{fingers} {rest}"), nib: :thin)
}
