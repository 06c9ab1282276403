// Two striped tents, which are clothes horses. Each stripe is washing that hangs from the rails.
import math { pi }
import shading { Rgb, Vec2, srgb, vec2 }
import ../hope { Hope }
import ../painting { Brush, fine, ramp, wander }
import ../path { Path, Place }
import ./layout { Palette }

const dyes: [u32; _] = [0xf05840, 0x38a890, 0xf8a828, 0x4c88e0, 0xe86c9c]
const pole = srgb(0xb07848)

// The side that faces us slopes down to the right, by this much for each unit that it drops.
const lean: F32 = 0.16

// Where the middle of each stripe meets the ridge, which runs from (-7, -24) to (9, -24).
const stripes: [F32; _] = [-2.9, 4.7]

pub const lines = 2 * horse_lines

// The origin is on the ground, between them.
pub fn add(edit hope: Hope, camp: Place, palette: Palette) {
  claim hope.pen.lines == old hope.pen.lines + lines

  first = hope.dice.count(0, dyes.size - 1)
  far = Place { ..camp.part(-10, -8.6, size: hope.dice.between(0.68, 0.74)), facing: -camp.facing }
  for k, tent in [far, camp.part(6.4, 0)] {
    paint_tent(
      edit hope,
      tent,
      [0, 1].map(n => srgb(dyes[(first + k * 2 + n) % dyes.size])),
      palette,
    )
    draw_horse(edit hope, tent)
  }
}

fn paint_tent(edit hope: Hope, tent: Place, colors: [Rgb], palette: Palette) {
  hope.paint.block(tent.oval(0, 0.2, 15, 1.5), srgb(palette.snow[0]))
  for guy in ["-7,-24 -16,0.6", "9,-24 16,-3"] { hope.paint.follow(tent.path(guy), 0.13, pole) }
  paint_door(edit hope, tent)
  hope.paint.fill(
    tent.path("-7,-24 9,-24 12.8,0 -3.2,0"),
    Brush { size: 0.55, length: 4, variety: 0.08 },
    at => canvas_color(tent.local(at), colors) * (0.94 + wander(at, 1.5, 8) * 0.1),
    _ => pi / 2 - lean * tent.facing,
  )

  for timber in ["-12.6,0 -7,-24 -7,-28", "-7,-24 -3.2,0", "9,-26 9,-24 12.8,0"] {
    hope.paint.follow(tent.path(timber), 0.36, pole)
  }

  hope.paint.block(tent.path("-7,-28.4 -3,-27.4 -7,-26.2"), colors[0])
  for drift in ["-7,-23.6 Q 0,-26.6 9,-23.8", "-2,1 Q 6,-3 14.6,1"] {
    hope.paint.block(tent.path(drift), srgb(palette.snow[3]))
  }
}

// The flaps are drawn back, and there's a lamp burning inside.
fn paint_door(edit hope: Hope, tent: Place) {
  apex = tent.point(-7, -25)
  hope.paint.fill(
    tent.path("-12.6,0 -7,-24 -3.2,0"),
    fine,
    at => ramp([0x9c7890, 0xd0a898], 0.5 + wander(at, 1, 8) * 0.5),
    at => (at.y - apex.y).atan2(at.x - apex.x),
  )

  hope.paint.fill(
    tent.path("-10.8,0 Q -8,-7 -7.2,-16 Q -6.8,-7 -4.6,0"),
    fine,
    at => ramp([0xfffbd0, 0xffd050, 0xf09038], (tent.local(at) - vec2(-7.6, -2)).length() / 9),
    _ => pi / 2,
  )
}

fn canvas_color(at: Vec2, colors: [Rgb]) -> Rgb {
  across = at.x - (at.y + 24) * lean
  stripe = stripes.find_where(middle => (across - middle).abs() < 2.5)
  if stripe is some(k) { colors[k] } else { srgb(0xfff0d4) }
}

// Each of these begins and ends on its rail.
const vest = "-2,0 -1.1,0 Q 0,4.4 1.1,0 2,0 Q 2,3.4 2.8,3.8 2.7,9.6"
  + " Q 0,10.4 -2.7,9.6 -2.8,3.8 Q -2,3.4 -2,0"

const shorts = "-2.4,0 -2.4,1.4 2.4,1.4 -2.4,1.4 -3,7.6 -0.7,7.8 0,4.2 0.7,7.8 3,7.6 2.4,1.4 2.4,0"

// Each end, and each rail with its washing.
const horse_lines = 4

fn draw_horse(edit hope: Hope, horse: Place) {
  claim hope.pen.lines == old hope.pen.lines + horse_lines

  hope.pen.cover(horse.path("-12.6,0 -7,-24 9,-24 12.6,-1.6 -3.4,-1.6 -3.2,0"))
  hope.pen.line(
    horse.path("-12.8,0.6 -10,-11 -4.9,-11 -10,-11 -6.5,-26 -7,-24 -7.3,-26 -3.1,0.8"),
    nib: :bold,
  )
  hope.pen.line(horse.path("8.7,-26 9,-24 9.5,-26 9,-24 12.9,0.8"), nib: :bold)
  hope.pen.line(rail(horse, 0.6, vest))
  hope.pen.line(rail(horse, 13, shorts))
}

// A rail that's this far below the ridge, with a garment hanging in each stripe.
fn rail(horse: Place, down: F32, garment: Str) -> Path {
  bar = horse.part(down * lean, down - 24)
  hung = stripes.flat_map(x => bar.part(x, 0).path(garment).points)
  leaning = hung.map(at => at + vec2((at.y - bar.at.y) * lean * horse.facing, 0))
  bar.path("9,0 -7,0").then(Path { points: leaning })
}
