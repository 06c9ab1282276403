// Where a seed puts the parts of the mountains, and the hour that it paints them at.
import shading { vec2 }
import ../dice { Dice }
import ../mix { Mix }
import ../overhead { Overhead }
import ../path { Place }
import ../sky { Sky }

// The snow's colors run from shadow to light.
pub data Palette { sky: [u32; 5], snow: [u32; 4], rock: [u32; 3], streak: u32 }

const dusk = Palette {
  sky: [0x4f62c4, 0x7f7fdc, 0xc48fd4, 0xf9a2a8, 0xffc98a],
  snow: [0x9aa6e8, 0xcfcdf4, 0xffe9e4, 0xfffaf0],
  rock: [0x5560b4, 0x7c78c8, 0xc096c4],
  streak: 0xf59ab8,
}

const dawn = Palette {
  sky: [0x3f7fd0, 0x62a9e0, 0xa9c8dc, 0xffc48e, 0xff9c70],
  snow: [0x88a8ec, 0xbccff6, 0xfff0d8, 0xfffdf4],
  rock: [0x466cb4, 0x6f8cc8, 0xc4a0a4],
  streak: 0xffab7c,
}

const aurora = Palette {
  sky: [0x4468c0, 0x3399c0, 0x45c8b0, 0x9ce6ae, 0xf0f0a8],
  snow: [0x7ca4e4, 0xb0d0f0, 0xe8fcf0, 0xfffff6],
  rock: [0x5660b8, 0x6484c8, 0x8cb4cc],
  streak: 0xb8a0ec,
}

// A peak's place is its summit. The two choices for a place stand at the same spot, and the mix
// says which is there.
pub data Layout {
  mix: Mix,
  palette: Palette,
  sky: Sky,
  overhead: Overhead,
  peaks: List<Place>,
  cabin: Place,
  lake: Place,
  pines: Place,
  snowman: Place,
  chapel: Place,
  waterfall: Place,
  tents: Place,
}

pub const peak_count = 3
pub const peak_height: F32 = 30

// Don't reorder the fields in here, even within a Place, or skip a figure that the mix leaves out.
// The dice are rolled in the order that's written, so that would change every seed's picture.
pub fn Layout.new(seed: Int) -> Layout {
  claim result.peaks.size == peak_count

  var dice = Dice(seed, 0)
  (palette, horizon) = (dice.pick([dusk, dawn, aurora]), dice.between(44, 45.5))

  // The carts stop short of the guard, so that there's bare wall behind his head. The other near
  // figures stay below the carts' wheels.
  snowman = Place {
    at: vec2(dice.between(144, 146), 75),
    size: dice.between(0.95, 1.05),
    facing: -1,
  }

  far = dice.arrange([38, 38, 38, 15], 2, snowman.at.x - 10)
  near = dice.arrange([27, 50, 38], 3, snowman.at.x - 23)
  peaks = far[..peak_count].sorted().map(x => {
    size = dice.between(0.8, 0.9)
    Place {
      at: vec2(x, horizon + 1 - peak_height * size),
      size,
      facing: if x < far[3] { 1 } else { -1 },
    }
  })

  moon = Place { at: vec2(far[3], 23.5), size: dice.between(0.9, 1.05) }
  Layout {
    mix: Mix(seed),
    palette,
    sky: Sky { colors: palette.sky, glow: 0xc4d4f0, horizon, light: moon, radius: 6 },
    overhead: Overhead(edit dice, palette.streak),
    peaks,
    cabin: Place { at: vec2(near[0], dice.between(66.3, 67.3)), size: 0.72, facing: dice.facing() },
    lake: Place { at: vec2(near[1], dice.between(61, 63)), facing: dice.facing() },
    pines: Place { at: vec2(near[2], dice.between(75, 76.5)), size: dice.between(0.9, 0.97) },
    snowman,
    chapel: Place {
      at: vec2(near[0], 77.5),
      size: dice.between(0.94, 1.04),
      facing: dice.facing(),
    },
    waterfall: Place {
      at: vec2(near[1], 77),
      size: dice.between(0.9, 0.99),
      facing: dice.facing(),
    },
    tents: Place { at: vec2(near[2], 77.5), size: dice.between(0.92, 1.02), facing: dice.facing() },
  }
}
