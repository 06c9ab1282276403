// Where a seed puts the parts of the harbor, and the hour that it paints them at.
import shading { sign, sin, vec2 }
import ../dice { Dice }
import ../laundry/guard
import ../mix { Mix }
import ../overhead { Overhead }
import ../painting { width }
import ../path { Place }
import ../sky { Sky }

// The sun's colors run from its middle outward, and the sea's from the horizon to the shore.
pub data Palette { sky: [u32; 5], glow: u32, sun: [u32; 3], sea: [u32; 4], streak: u32 }

const noon = Palette {
  sky: [0x3f8fdc, 0x66b9ea, 0xa9e0e6, 0xffe7b0, 0xffc48c],
  glow: 0xfff3b8,
  sun: [0xfff6b0, 0xffd02e, 0xff9a1f],
  sea: [0x3f86d4, 0x2aa3d6, 0x2fc6cb, 0x9aebd2],
  streak: 0xffa89a,
}

const sunset = Palette {
  sky: [0x7580d8, 0xb68fd6, 0xf79bae, 0xffb173, 0xffd66b],
  glow: 0xffe9a0,
  sun: [0xffe37a, 0xff9d2e, 0xf5542c],
  sea: [0x7a7fd6, 0x4b93d4, 0x3ab5c6, 0xa4e2cf],
  streak: 0xff7d62,
}

const morning = Palette {
  sky: [0x39a7c4, 0x72cfcb, 0xc9ebc4, 0xffd9b8, 0xffa9a8],
  glow: 0xfff6d4,
  sun: [0xfff3c0, 0xffc247, 0xff7f50],
  sea: [0x4a8fc9, 0x23a8b8, 0x3cc9ae, 0xb4f0cb],
  streak: 0xf78fb3,
}

// The two choices for a place stand at the same spot, and the mix says which is there.
pub data Layout {
  mix: Mix,
  palette: Palette,
  sky: Sky,
  overhead: Overhead,
  fleet: Place,
  village: Place,
  lighthouse: Place,
  palm: Place,
  tide: F32,
  crane: Place,
  whales: Place,
  huts: Place,
}

// Don't reorder the fields in here, even within a Place, or skip a figure that the mix leaves out.
// The dice are rolled in the order that's written, so that would change every seed's picture.
pub fn Layout.new(seed: Int) -> Layout {
  var dice = Dice(seed, 0)
  (mix, palette) = (Mix(seed), dice.pick([noon, sunset, morning]))
  (horizon, sun_size) = (dice.between(47, 51), dice.between(0.92, 1.04))
  middles = arrange(edit dice, sun_size, mix)
  sun = Place { at: vec2(middles[0], horizon - 13.5 * sun_size), size: sun_size }

  Layout {
    mix,
    palette,
    sky: Sky { colors: palette.sky, glow: palette.glow, horizon, light: sun, radius: 8.5 },
    overhead: Overhead(edit dice, palette.streak),
    fleet: Place { at: vec2(middles[1], horizon + dice.between(6, 8)), facing: dice.facing() },
    village: Place { at: vec2(middles[2], horizon + 3), facing: sign(middles[2] - middles[0]) },
    lighthouse: Place {
      at: vec2(middles[4] + 5.5, 73),
      size: dice.between(0.95, 1.05),
      facing: -1,
    },
    palm: Place {
      at: vec2(middles[3], 75),
      size: dice.between(0.8, 0.95),
      facing: sign(width / 2 - middles[3]),
    },
    tide: dice.between(0, 100),
    crane: Place {
      at: vec2(middles[2], horizon + 4),
      size: dice.between(0.94, 1.04),
      facing: sign(middles[2] - width / 2),
    },
    whales: Place { at: vec2(middles[1], horizon + dice.between(4, 6)), facing: dice.facing() },
    huts: Place {
      at: vec2(middles[3].clamp(15, middles[4] - 29), 77.5),
      size: dice.between(0.92, 1.02),
    },
  }
}

fn has_huts(mix: Mix) -> Bool { mix.fifth == :b }

// The huts are wider than the palm. They're low enough to overlap only the farther figures' feet,
// but have to keep off the left edge and the guard's sock, and there's no room for them beyond him.
fn arrange(edit dice: Dice, sun_size: F32, mix: Mix) -> List<F32> {
  loop {
    middles = guard.arrange(edit dice, [31 * sun_size, 52, 25, 13, 31])
    if not has_huts(mix) or middles[3] < middles[4] { return middles }
  }
}

// Whether the guard or the huts stand in front of any of this stretch of the shore.
pub fn Layout.blocks_view(self, left: F32, right: F32) -> Bool {
  left - 7 < @lighthouse.at.x < right + 7
    or (has_huts(@mix) and left - 12 < @huts.at.x < right + 12)
}

// How far down the picture the sea comes.
pub fn Layout.shore(self, x: F32) -> F32 {
  67.5 + sin(x * 0.035 + @tide) * 2.4 + sin(x * 0.13 + @tide * 2) * 1.1
}
