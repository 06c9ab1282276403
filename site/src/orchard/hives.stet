// Painted beehives on a bench, which are stacks of folded towels.
import shading { Vec2, srgb, vec2 }
import ../hope { Hope }
import ../path { Path, Place }

const paints: [u32; _] = [0xfff8e8, 0x8cc8f0, 0xffd460, 0xf8a4b4, 0xc0b0f0]
const box_height: F32 = 2.9
const wood = srgb(0xb88458)

// The bench, and each of the three stacks.
pub const lines = 4

// The origin is on the ground, under the middle of the bench.
pub fn add(edit hope: Hope, bench: Place) {
  claim hope.pen.lines == old hope.pen.lines + lines

  for timber in ["-17.5,-3.2 17.5,-3.2", "-14,-3 -14,0.6", "14,-3 14,0.6"] {
    hope.paint.follow(bench.path(timber), 0.8, wood)
  }

  legs = "18,-2.4 14.8,-2.4 14.8,1 13.2,1 13.2,-2.4 -13.2,-2.4 -13.2,1 -14.8,1 -14.8,-2.4 -18,-2.4"
  hope.pen.outline(bench.path("-18,-4 18,-4 {legs} Z"), nib: :regular)
  for x in [F32(-11.6), 0, 11.6] {
    hive = bench.part(x, -4)
    boxes = hope.dice.count(3, 4)
    paint_hive(edit hope, hive, boxes)
    draw_towels(edit hope, hive, boxes + 1)
  }

  for _ in 0..22 {
    paint_bee(edit hope, bench.point(hope.dice.spread(19), hope.dice.between(-23, -13)))
  }
}

fn paint_hive(edit hope: Hope, hive: Place, boxes: Int) {
  first = hope.dice.count(1, paints.size)
  for k in 0..boxes {
    box = hive.part(0, F32(-k) * box_height).box(-4.6, -box_height, 4.6, 0)
    hope.paint.block(box, srgb(paints[(first + k) % paints.size]))
  }

  roof = hive.part(0, F32(-boxes) * box_height)
  hope.paint.block(roof.path("-5.6,0 -5.6,-0.8 0,-3.1 5.6,-0.8 5.6,0"), srgb(0xe8785c))
  hope.paint.dab(hive.point(0, -1.3), vec2(2.2, 0), 0.42, srgb(0x6c5058))
}

fn paint_bee(edit hope: Hope, at: Vec2) {
  hope.paint.dab(at - vec2(0, 0.6), vec2(0.25, -0.55), 0.34, srgb(0xffffff))
  hope.paint.dab(at, vec2(0.95, 0), 0.48, srgb(0xffc020))
  for x in [F32(-0.4), 0.2] {
    hope.paint.dab(at + vec2(x, 0), vec2(0, 0.5), 0.15, srgb(0x5c4038))
  }
}

// The pen goes around each towel from its loose end, and in along its fold.
fn draw_towels(edit hope: Hope, stack: Place, count: Int) {
  var points = List<Vec2>()
  for k in 0..count {
    towel = stack.part(hope.dice.spread(0.4), F32(-k) * box_height)
    loose_end = "-4.2,0 Q -5.6,-0.7 -4.2,-1.45 2.6,-1.45 -4.2,-1.45 Q -5.6,-2.2 -4.2,-2.9"
    points.extend(
      towel.path("3.6,0 {loose_end} 3.6,-2.9 Q 6.6,-1.45 3.6,0 Q 6.6,-1.45 3.6,-2.9").points
    )
  }

  hope.pen.cover(stack.box(-5, F32(-count) * box_height, 5, -0.3))
  hope.pen.line(Path { points })
}
