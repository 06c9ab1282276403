// A log cabin that's a washing machine.
import math { pi }
import shading { fract, srgb, vec2 }
import ../hope { Hope }
import ../laundry/machine
import ../laundry/suds
import ../painting { Brush, fine, ramp }
import ../path { Place }
import ../sky { circling }
import ./layout { Layout, Palette }

// The machine, and the box of soap and the bubbles on top of it.
pub const lines = machine.lines + 1 + suds.bubble_lines

pub fn add(edit hope: Hope, layout: Layout) {
  claim hope.pen.lines == old hope.pen.lines + lines

  cabin = layout.cabin
  paint_walls(edit hope, cabin)
  paint_roof(edit hope, cabin, layout.palette)
  machine.draw(edit hope.pen, cabin)
  hope.pen.outline(
    cabin.box(5, -26, 10.4, -18.5).then(cabin.path("5,-22 Q 7.7,-25.4 10.4,-22 Q 7.7,-19 5,-22")),
    nib: :regular,
  )
  suds.draw_bubbles(edit hope, cabin.point(-4, -20.5) - vec2(4, 0), 4)
}

// The origin is in the middle of its round window.
fn paint_walls(edit hope: Hope, cabin: Place) {
  for _ in 0..160 {
    lamplight = cabin.point(hope.dice.spread(12), 15.5 + hope.dice.between(0, 2.4).powi(2))
    hope.paint.dab(lamplight, vec2(1.4, 0), 0.22, srgb(0xffe2a0))
  }

  hope.paint.fill(
    cabin.box(-14, -13, 14, 15),
    Brush { size: 0.5, length: 5 },
    at => ramp([0xe89a5c, 0xcc7444, 0x9c523c], fract(cabin.local(at).y / 3.5)),
    _ => 0,
  )

  hope.paint.fill(
    cabin.circle(0, 0, 10.6),
    fine,
    at => ramp([0xfffbd8, 0xffea8c, 0xffcf54, 0xffb040, 0x9c5a44], cabin.local(at).length() / 10),
    at => circling(cabin.at, at),
  )

  for bar in ["-9,0 9,0", "0,-9 0,9"] { hope.paint.follow(cabin.path(bar), 0.22, srgb(0xd88844)) }
}

fn paint_roof(edit hope: Hope, cabin: Place, palette: Palette) {
  hope.paint.block(cabin.box(5, -26, 10.4, -18), srgb(0xe0604c))
  hope.paint.fill(
    cabin.path("-18.5,-11.6 -13,-19.6 13,-19.6 18.5,-11.6"),
    Brush { size: 0.55, variety: 0.05 },
    at => ramp(palette.snow, -(cabin.local(at).y + 11) / 4),
    at => pi / 2 - (at.x - cabin.at.x) * 0.06,
  )

  for _ in 0..90 {
    rise = hope.dice.between(0, 9)
    smoke = cabin.point(7.7 + rise * rise * 0.08, -27 - rise) + hope.dice.offset(0.4 + rise * 0.15)
    hope.paint.dab(smoke, vec2(0.6 * cabin.facing, -0.6), 0.25, srgb(0xfaf2f4), variety: 0.04)
  }
}
