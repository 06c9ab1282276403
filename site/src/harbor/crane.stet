// A crane on a jetty, which is a sewing machine on its table. The hook is the needle, the stay is
// the thread, and the crates are a patchwork that's being mended.
import math { pi }
import shading { abs, srgb, vec2 }
import ../hope { Hope }
import ../painting { Brush, fine, ramp, wander }
import ../path { Place }

// Each runs from shadow to light.
const liveries: [[u32; 3]; _] = [
  [0xb0383c, 0xe8503c, 0xff9060],
  [0x1c7478, 0x28a090, 0x70d0a8],
  [0x3450a0, 0x4478d0, 0x78b0f0],
]

const timber: [u32; _] = [0x8c5840, 0xc88c54, 0xf0c484]
const girder = srgb(0xfff0cc)
const cable = srgb(0x5c5070)

// The tower, the jib and the cab that hangs from it are the machine's pillar, arm and head.
const body = "2.6,-12.4 Q 3.8,-15 3.4,-19.4 Q 3,-22 0,-22 -5.4,-22 -5.4,-19 -10.6,-19 -10.6,-26"
  + " Q -10.6,-28 -8.4,-28 Q -3,-26.8 1,-27.4 6,-28 Q 9,-28 9,-25 9,-15 9.8,-12.4 Z"

// The table, and the machine on it.
pub const lines = 1 + machine_lines

// The origin is at the waterline, under the middle of the jetty.
pub fn add(edit hope: Hope, crane: Place) {
  claim hope.pen.lines == old hope.pen.lines + lines

  livery = hope.dice.pick(liveries)
  paint_jetty(edit hope, crane, livery)
  paint_crane(edit hope, crane, livery)
  paint_cargo(edit hope, crane)
  draw_table(edit hope, crane)
  draw_machine(edit hope, crane)
}

fn paint_jetty(edit hope: Hope, jetty: Place, livery: [u32]) {
  for _ in 0..190 {
    depth = hope.dice.between(0, 2.6).powi(2)
    color = ramp(if depth < 2.5 { timber[..] } else { livery }, hope.dice.between(0, 1))
    hope.paint.dab(jetty.point(hope.dice.spread(11), 1.4 + depth), vec2(1.1, 0), 0.17, color)
  }

  for brace in ["-10,-9 10,0", "10,-9 -10,0"] {
    hope.paint.follow(jetty.path(brace), 0.45, srgb(timber[0]))
  }

  for x in [F32(-10.2), -3.4, 3.4, 10.2] {
    (pile, half) = (jetty.part(x, 0), F32(if abs(x) > 5 { 1.2 } else { 0.7 }))
    hope.paint.fill(
      pile.box(-half, -10, half, 1.4),
      fine,
      at => ramp(timber, 0.4 + pile.local(at).x * 0.4)
        .mix(srgb(0x3c8060), (pile.local(at).y * 0.3 + 0.6).clamp(0, 0.8)),
      _ => pi / 2,
    )
    hope.paint.dab(pile.point(0, 1.6), vec2(2, 0), 0.25, srgb(0xffffff))
  }

  hope.paint.fill(
    jetty.box(-13, -11, 13, -8.4),
    Brush { size: 0.5, length: 5 },
    at => ramp(timber, (-8 - jetty.local(at).y) / 3 + wander(at, 4, 0.5) * 0.2),
    _ => 0,
  )
}

// The steelwork is all straight lines, and it's the ink that rounds it off.
fn paint_crane(edit hope: Hope, crane: Place, livery: [u32]) {
  for girders in ["1.4,-11 4,-23 8.4,-23 11,-11", "-10.6,-23 -16.4,-29 -8,-27.8 9,-27.8 9,-22.4"] {
    hope.paint.fill(
      crane.path(girders),
      fine,
      at => ramp(livery, 0.4 + wander(at, 3, 3) * 0.35),
      at => if crane.local(at).y < -22 { 0 } else { pi / 2 },
    )
  }

  for bracing in [
    "-14.6,-28.2 -11,-24 -9,-27.4 -6.4,-23 -4,-27.4 -1.6,-23 0.8,-27.4 3.2,-23 -11,-23.2",
    "4,-22 9,-17 2,-11.6 10.4,-11.6 3.2,-17 8.4,-22",
    "3.2,-17 9,-17",
  ] {
    hope.paint.follow(crane.path(bracing), 0.15, girder)
  }

  hope.paint.follow(crane.path("-16,-29 4.6,-34.6 11,-28.4"), 0.14, cable)
  hope.paint.block(crane.path("2.6,-27.6 4.2,-35 5,-35 6.6,-27.6"), srgb(0xffc840), angle: pi / 2)
  hope.paint.block(crane.path("4.6,-37 8.6,-36 4.6,-35"), srgb(0xee5a48))
  hope.paint.block(crane.box(9, -28, 12.6, -21.6), srgb(0xc8b8b0))
  hope.paint.block(crane.box(-10.6, -23, -5.4, -19), srgb(livery[0]))
  for pane in crane.path("-9.2,-21 -6.8,-21 5,-25 7.2,-25").points {
    hope.paint.dab(pane, vec2(0, 1.1), 0.65, srgb(0xe0f4ff))
  }
}

// One crate is in the slings, and others are stacked against the piles.
fn paint_cargo(edit hope: Hope, crane: Place) {
  hope.paint.follow(crane.path("-8,-19 -8,-16.4 -11.4,-12.6 -8,-16.4 -4.6,-12.6"), 0.16, cable)
  for k, at in crane.path("-9,-6.4 -3.8,-6.4 -8,-10.8 -3.4,-10.8").points {
    crate = Place { ..crane, at }
    color = srgb([u32(0xf0b050), 0xe8845c, 0xffd884, 0x88b8d8][k])
    hope.paint.block(crate.box(-2.6, -2.2, 2.4, 2.2), color)
    hope.paint.follow(crate.path("-2.3,2 -2.3,-2 2.1,-2 2.1,2 -2.3,2 2.1,-2"), 0.16, color * 0.55)
  }
}

fn draw_table(edit hope: Hope, table_foot: Place) {
  left = "-11.4,-8.4 -11.4,1.4 -9,1.4 -9,-8.4"
  right = "9,-8.4 9,1.4 11.4,1.4 11.4,-8.4"
  hope.pen.cover(table_foot.box(-12.4, -12.4, 12.4, 1))
  hope.pen.line(
    table_foot.path(
      "-12.4,-8.4 {left} {right} 12.4,-8.4 12.4,-11 -12.4,-11 Z 9,-8.4 9,-0.4 -9,-0.4"
    )
  )
}

// Its body, its dial, the spool with its thread, the cloth, the seam and the needle.
const machine_lines = 6

fn draw_machine(edit hope: Hope, machine: Place) {
  claim hope.pen.lines == old hope.pen.lines + machine_lines

  hope.pen.cover(machine.box(-10.6, -23, 9, -11.4))
  hope.pen.cover(machine.path(body))
  wheel = "9,-25 10,-25 10,-28 Q 11,-30 12,-28 12,-20.6 Q 11,-18.6 10,-20.6 10,-25 10,-23.4 9,-23.4"
  hope.pen.line(
    machine.path("{body} -10.6,-12.4 -10.6,-11 10.6,-11 10.6,-12.4 9.8,-12.4 9,-15 {wheel}"),
    nib: :bold,
  )
  hope.pen.line(machine.circle(6, -24.6, 1.6).then(machine.path("5.5,-26.1 6,-24.6")))

  spool = "2.6,-28 6.6,-28 5.8,-28.8 5.8,-31.4 6.6,-32.2 2.6,-32.2 3.4,-31.4 3.4,-28.8 Z"
  hope.pen.line(
    machine.path("{spool} 3.4,-28.8 5.8,-29.4 3.4,-30 5.8,-30.6 3.4,-31.2 -8.4,-29.6 -8.4,-28"),
    nib: :thin,
  )

  cloth = "-12,-12.6 Q -8,-15 -2,-13 Q -1,-9 -1.2,-4.6 Q -3.6,-3.2 -6,-4.6 Q -9,-3.4 -11.6,-5 Z"
  hope.pen.outline(machine.path(cloth), nib: :regular)
  hope.pen.line(
    machine.path("-8,-13 -7,-12 -8.6,-11 -7,-10 -8.6,-9 -7,-8 -8.6,-7 -7,-6"),
    nib: :thin,
  )
  hope.pen.line(
    machine.path(
      "-8,-13.6 -8,-19 -8.7,-19 -8.7,-17.2 -7.3,-17.2 -7.3,-19 -6.2,-19 -6.2,-14.8 -9.6,-14.8"
    )
  )
}
