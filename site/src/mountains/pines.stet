// Three pines, which are green coats on a clothes rail.
import math { pi }
import shading { abs, mix, srgb }
import ../hope { Hope }
import ../painting { Brush, ramp, wander }
import ../path { Place }

const rail_height: F32 = 26

// The rail, and three coats.
pub const lines = 1 + 3 * coat_lines

// The origin is on the ground, under the middle tree.
pub fn add(edit hope: Hope, grove: Place) {
  claim hope.pen.lines == old hope.pen.lines + lines

  feet = "-20.4,3 -18.4,1.4 -16.4,3 -18.4,1.4"
  hope.pen.line(
    grove.path("{feet} -18.4,-{rail_height} 18.4,-{rail_height} 18.4,1.4 16.4,3 18.4,1.4 20.4,3"),
    nib: :bold,
  )
  for x in [F32(-11.4), 11.4, 0] {
    top = grove.part(x, -rail_height, size: hope.dice.between(0.82, 1.05))
    paint_pine(edit hope, top)
    draw_coat(edit hope, top)
  }
}

fn paint_pine(edit hope: Hope, top: Place) {
  hope.paint.block(top.oval(1.5, 26, 6, 0.8), srgb(0x9aa8e0))
  hope.paint.block(top.box(-0.7, 22, 0.7, 26), srgb(0x9a6c58), angle: pi / 2)
  for tier in reverse 0..5 {
    bough = top.part(0, F32(tier) * 3.6, size: mix(0.45, 1, F32(tier) / 4).sqrt())
    hope.paint.fill(
      bough.path(
        "0,0 Q 2,5 {3.6 + F32(tier) * 0.9},8.4 Q 0,10 -{3.6 + F32(tier) * 0.9},8.4 Q -2,5 0,0"
      ),
      Brush { size: 0.5, spill: 0.35, variety: 0.2 },
      at => {
        spot = bough.local(at)
        ramp(
          [0x1f7a70, 0x2f9a78, 0x62bc8c, 0xeefaf4],
          (spot.y - 4) / 7 + abs(spot.x) * 0.03 + wander(at, 1, 1.5) * 0.3,
        )
      },
      at => pi / 2 - bough.local(at).x * 0.2,
    )
  }
}

// Its outline, and its hook with its lapels.
const coat_lines = 2

fn draw_coat(edit hope: Hope, top: Place) {
  claim hope.pen.lines == old hope.pen.lines + coat_lines

  left = "-1.4,4.4 -4,5.8 -6.6,15.6 -4.6,16 -3.4,10 -5.4,23.4"
  right = "5.4,23.4 3.4,10 4.6,16 6.6,15.6 4,5.8 1.4,4.4 Z"
  hope.pen.outline(top.path("{left} {right}"), nib: :regular)
  hook = "-1,0.4 Q -0.8,-1.2 0.4,-0.9 Q 2,0 0,1.8 0,4.4"
  lapels = "-1.4,4.4 -2.4,7.4 0,10 -1.4,4.4 0,10 2.4,7.4 1.4,4.4 0,10"
  hope.pen.line(top.path("{hook} {lapels} 0,15 -4,15 4,15 0,15 0,23.4"))
}
