// Fruit trees, which are a row of washing machines, each with a stocking caught in its door.
import math { pi, tau }
import shading { direction, srgb, vec2 }
import ../hope { Hope }
import ../laundry/machine
import ../painting { Brush, fine, ramp, wander }
import ../path { Place, traced }
import ../sky { circling }
import ./layout { Layout, Palette }

pub const lines = 3 * washer_lines

pub fn add(edit hope: Hope, layout: Layout) {
  claim hope.pen.lines == old hope.pen.lines + lines

  for k, fruit in [u32(0xec3c34), 0x9048b8, 0xd8385c] {
    tree = layout.trees[k]
    paint_trunk(edit hope, tree, layout.palette)
    paint_crown(edit hope, tree, layout.palette)
    paint_fruit(edit hope, tree, fruit)
    draw_washer(edit hope, tree)
  }
}

fn paint_trunk(edit hope: Hope, tree: Place, palette: Palette) {
  hope.paint.block(tree.oval(0, 21, 11, 1.3), srgb(palette.grass[2]))
  hope.paint.fill(
    tree.path("-2.6,8 Q -1,15 -2.6,21.4 4.6,21.4 Q 0.4,18 2.6,8"),
    fine,
    at => ramp([0x8c5c48, 0xd09c68], tree.local(at).x / 4 + 0.5),
    _ => pi / 2,
  )
}

// The crown is dark in the middle, like a drum, and catches the light at its rim.
fn paint_crown(edit hope: Hope, tree: Place, palette: Palette) {
  crown = traced(36, t => {
    outward = direction(t * tau) * vec2(13.6, 12) * tree.size
    tree.point(0, -0.8) + outward * (1 + wander(tree.at + outward, 4, 4) * 0.15)
  })

  hope.paint.fill(
    crown,
    Brush { size: 0.9, length: 2.2, spill: 0.7, scatter: 1.2, variety: 0.17 },
    at => {
      spot = tree.local(at)
      ramp(
        palette.leaves,
        0.15 + spot.length_squared() / 260 - spot.y * 0.018 + wander(at, 3, 2.2) * 0.3,
      )
    },
    at => circling(tree.at, at) + wander(at, 2, 2),
  )
}

// Turning by the golden angle each time spreads the fruit evenly.
fn paint_fruit(edit hope: Hope, tree: Place, color: u32) {
  for k in 1..=13 {
    at = tree.at
      + direction(F32(k) * 2.4 + tree.at.x) * (F32(k).sqrt() * 2.1 * tree.size)
      + hope.dice.offset(0.6)
    hope.paint.block(Place { at }.circle(0, 0, 0.95), srgb(color))
    hope.paint.dab(at - 0.3, vec2(0.35, -0.25), 0.2, srgb(0xffe4c0))
  }
}

// The machine, and the stocking.
const washer_lines = machine.lines + 1

fn draw_washer(edit hope: Hope, door: Place) {
  claim hope.pen.lines == old hope.pen.lines + washer_lines

  machine.draw(edit hope.pen, door)
  heel = "-2,18.6 Q 0,19 -0.2,21.6 Q 0,19 -2,18.6 Q -2.6,21.6 -0.2,21.6"
  hope.pen.cover(door.path("-2,10.9 -2.2,21.6 5,21.6 1.8,18 2,10.9"))
  hope.pen.line(door.path("-2,10.7 Q -1.4,15 {heel} 4,21.6 Q 6.4,20 1.7,18.2 Q 1.4,14 2,10.7"))
}
