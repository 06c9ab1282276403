// A round chapel, which is the boiler. Its rose window is the gauge, its lamplit door is the
// firebox, and its bell tower is the flue.
import math { pi, tau }
import shading { direction, srgb, vec2 }
import ../hope { Hope }
import ../painting { Brush, fine, ramp, wander }
import ../path { Path, Place, traced }
import ./layout { Palette }

// Each runs from shadow to light.
const plasters: [[u32; 3]; _] = [
  [0xb4605c, 0xec9468, 0xffcc94],
  [0xb88050, 0xf0b850, 0xffe498],
  [0xa85878, 0xe88890, 0xffc8b8],
]

const copper: [u32; _] = [0x1f7478, 0x38a494, 0x88d8b8]
const dome = "-9,-19 Q -8.6,-25.4 0,-25.6 Q 8.6,-25.4 9,-19"
const door = "-3.8,-1.6 -3.8,-6 Q -3.8,-9.4 0,-9.4 Q 3.8,-9.4 3.8,-6 3.8,-1.6 Z"

pub const lines = flue_lines + boiler_lines

// The origin is on the ground, under the middle of the whole building.
pub fn add(edit hope: Hope, chapel: Place, palette: Palette) {
  claim hope.pen.lines == old hope.pen.lines + lines

  (nave, tower, plaster) = (chapel.part(-2.6, 0), chapel.part(10.4, 0), hope.dice.pick(plasters))
  hope.paint.block(chapel.oval(0, 0, 15, 1.3), srgb(palette.snow[0]))
  paint_tower(edit hope, tower, plaster)
  paint_nave(edit hope, nave, plaster)
  paint_lights(edit hope, nave)
  paint_snow(edit hope, nave, palette)
  draw_flue(edit hope, tower)
  draw_boiler(edit hope, nave)
}

fn paint_tower(edit hope: Hope, tower: Place, plaster: [u32]) {
  hope.paint.fill(
    tower.path("-5,0 -5,-12 -2.3,-13 -2.3,-24 2.3,-24 2.3,0"),
    fine,
    at => ramp(plaster, 0.6 + tower.local(at).x * 0.13),
    _ => pi / 2,
  )

  hope.paint.fill(
    tower.path("-3.4,-23.6 0,-30 3.4,-23.6"),
    fine,
    at => ramp(copper, 0.5 + tower.local(at).x * 0.2),
    at => pi / 2 - (at.x - tower.at.x) * 0.2,
  )

  hope.paint.block(
    tower.path("-1.4,-17.6 -1.4,-21 Q 0,-23.6 1.4,-21 1.4,-17.6"),
    srgb(0x4a4070),
    angle: pi / 2,
  )
  hope.paint.block(tower.path("-1.1,-18.6 Q 0,-23 1.1,-18.6"), srgb(0xffd050))
  hope.paint.follow(tower.path("-2.5,-16.4 2.5,-16.4"), 0.3, srgb(0xffffff))
  hope.paint.dab(tower.point(0, -6), vec2(0, 1.5), 0.55, srgb(0xffe88c))
}

fn paint_nave(edit hope: Hope, nave: Place, plaster: [u32]) {
  hope.paint.fill(
    nave.box(-9, -19, 9, 0),
    Brush { size: 0.6, length: 3, scatter: 0.8 },
    at => ramp(plaster, 1 - (nave.local(at).x - 3).abs() / 12 + wander(at, 2, 1) * 0.15),
    at => (nave.at.x - at.x) * 0.03,
  )

  hope.paint.fill(
    nave.path(dome),
    fine,
    at => ramp(copper, 0.9 - (nave.local(at).x - 3).abs() / 12),
    at => pi / 2 - (at.x - nave.at.x) * 0.12,
  )

  hope.paint.follow(nave.path("0,-25 0,-30"), 0.3, srgb(0xf0b030))
  hope.paint.follow(nave.path("-1.6,-28.2 1.6,-28.2"), 0.3, srgb(0xf0b030))
}

fn paint_lights(edit hope: Hope, nave: Place) {
  arch = "-3.6,0 -3.6,-5.6 Q -3.4,-8.8 0,-10.4 Q 3.4,-8.8 3.6,-5.6 3.6,0"
  hope.paint.fill(
    nave.path(arch),
    fine,
    at => ramp([0xffe070, 0xffa838, 0xe86838], (nave.local(at) - vec2(0, -3)).length() / 6),
    _ => pi / 2,
  )

  hope.paint.follow(nave.path(arch), 0.4, srgb(0xfff4e4))
  hope.paint.follow(nave.path("0,0 0,-6.2 -3.2,-6.2 3.2,-6.2 0,-6.2 0,-9.8"), 0.17, srgb(0xa85838))
  rose = nave.part(0, -14.2)
  hope.paint.block(rose.circle(0, 0, 3), srgb(0xfffcec))
  for k in 0..8 {
    outward = direction(F32(k) / 8 * tau)
    glass = srgb([u32(0x88b8f0), 0xffd860, 0xf89890, 0xffd860][k % 4])
    hope.paint.dab(rose.at + outward * 1.6, outward * 0.95, 0.42, glass)
  }

  for x in [F32(-6.8), 6.8] {
    window = nave.part(x, -10).path("-0.8,2.4 -0.8,-1.4 0,-2.8 0.8,-1.4 0.8,2.4")
    hope.paint.block(window, srgb(0xffe88c), angle: pi / 2)
  }
}

// Snow lies along the eaves, with icicles under it, and has drifted against the walls.
fn paint_snow(edit hope: Hope, nave: Place, palette: Palette) {
  for snow in [
    "-10,-18 -9,-20 9,-20 10,-18",
    "-5.6,-24 Q 0,-28 5.6,-24 Q 0,-22.6 -5.6,-24",
    "-13,1 -9,-2.4 -4,1",
    "4,1 11,-2 18,1",
  ] {
    hope.paint.fill(
      nave.path(snow),
      Brush { size: 0.5, variety: 0.04 },
      at => ramp(palette.snow, 0.85 + wander(at, 3, 1) * 0.3),
      at => wander(at, 3, 3) * 0.3,
    )
  }

  for _ in 0..16 {
    icicle = nave.point(hope.dice.between(3.4, 9.4) * hope.dice.facing(), -17.4)
    hope.paint.dab(icicle, vec2(0, hope.dice.between(0.6, 1.4)), 0.2, srgb(0xf0f8ff))
  }
}

const flue_lines = 1

fn draw_flue(edit hope: Hope, flue: Place) {
  claim hope.pen.lines == old hope.pen.lines + flue_lines

  cowl = "-2.1,-23.8 -3.6,-23.8 0,-28.4 3.6,-23.8 -2.1,-23.8 2.1,-23.8"
  elbow = "2.1,-16.6 -2.1,-16.6 2.1,-16.6 2.1,-11 -2.1,-12.6 2.1,-11"
    + " Q 2.1,-6 -2.6,-6.4 -2.6,-10.8 -2.6,-6.4 -4,-6.4"
  hope.pen.outline(flue.path("-4,-10.8 -2.6,-10.8 -2.1,-12.6 {cowl} {elbow}"))
}

// Its shell, valve and band of rivets, the gauge and its needle, and the door and its flames.
const boiler_lines = 7

fn draw_boiler(edit hope: Hope, boiler: Place) {
  claim hope.pen.lines == old hope.pen.lines + boiler_lines

  hope.pen.outline(boiler.path("{dome} 9,0 7,0 7,1 5,1 5,0 -5,0 -5,1 -7,1 -7,0 -9,0 Z"))
  hope.pen.line(
    boiler.path(
      "-1,-25.6 -1,-26.8 0,-26.8 0,-28.4 -2.2,-28.4 2.2,-28.4 0,-28.4 0,-26.8 1,-26.8 1,-25.6"
    )
  )
  hope.pen.line(riveted(boiler.part(0, -19)), nib: :thin)

  gauge = boiler.part(0, -14.2)
  dial = gauge.part(0, 0, size: 3.2)
  hope.pen.line(dial.spoked_ring(24, step => step >= 12 and step % 3 == 0, inner: 0.7))
  hope.pen.line(gauge.path("1.5,-1.3 -0.4,0.8 0.2,1.1 Z"))
  hope.pen.line(boiler.path("{door} -3.8,-3.6 -5,-3.6 -5,-6 -3.8,-6"), nib: :bold)
  flames = "-2.4,-1.6 Q -3.6,-4 -2,-6 Q -1.8,-4.4 -0.9,-4.2 Q -1.4,-6.4 0.2,-8.2 Q 0.4,-6 1.2,-4.4"
  hope.pen.line(boiler.path("{flames} Q 2.2,-4.8 2.3,-6.2 Q 3.6,-3.6 2.2,-1.6"), nib: :thin)
}

// A band around the boiler, with a row of rivets standing on its lower edge.
fn riveted(band: Place) -> Path {
  var points = band.path("9,-1.4 -9,-1.4 -9,1").points
  for k in -3..=3 {
    rivet = band.part(F32(k) * 2.5, 0.4)
    points.extend(traced(10, t => rivet.at + direction((t + 0.25) * tau) * 0.6).points)
  }

  Path { points: points + [band.point(9, 1)] }
}
