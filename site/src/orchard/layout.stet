// Where a seed puts the parts of the orchard, and the season that it paints them in.
import shading { vec2 }
import ../dice { Dice }
import ../laundry/guard
import ../mix { Mix }
import ../overhead { Overhead }
import ../path { Place }
import ../sky { Sky }

// The grass's colors run from far to near, and the leaves' from shadow to light.
pub data Palette { sky: [u32; 5], grass: [u32; 3], leaves: [u32; 4], hills: u32, streak: u32 }

const spring = Palette {
  sky: [0x58a8e8, 0x86c8f0, 0xbce6f0, 0xf4f4d8, 0xffe4d0],
  grass: [0xdcec8c, 0x94d468, 0x48b074],
  leaves: [0x58a868, 0xe890b0, 0xffc4d8, 0xfff4f0],
  hills: 0x94c4c8,
  streak: 0xf6a8c4,
}

const summer = Palette {
  sky: [0x3f90e0, 0x62b4ec, 0x9cdcec, 0xe4f4d4, 0xfff0b4],
  grass: [0xf0e488, 0xb0d45c, 0x58b45c],
  leaves: [0x258c6c, 0x48b058, 0x9cd454, 0xe8f098],
  hills: 0x8cb4dc,
  streak: 0xb8b0ec,
}

const autumn = Palette {
  sky: [0x6c94dc, 0xa4b0e0, 0xf0c8c4, 0xffd8a0, 0xffe89c],
  grass: [0xfad880, 0xd4c858, 0x84ac58],
  leaves: [0x709c48, 0xc8b43c, 0xf8b03c, 0xffe48c],
  hills: 0xb89cd0,
  streak: 0xff9c78,
}

// A tree's place is the middle of its crown. The two choices for a place stand at the same spot,
// and the mix says which is there.
pub data Layout {
  mix: Mix,
  palette: Palette,
  sky: Sky,
  overhead: Overhead,
  trees: List<Place>,
  fence: Place,
  pond: Place,
  hives: Place,
  scarecrow: Place,
  windmills: List<Place>,
  tractor: Place,
  pumpkins: Place,
}

// Don't reorder the fields in here, even within a Place, or skip a figure that the mix leaves out.
// The dice are rolled in the order that's written, so that would change every seed's picture.
pub fn Layout.new(seed: Int) -> Layout {
  var dice = Dice(seed, 0)
  (palette, horizon) = (dice.pick([spring, summer, autumn]), dice.between(48, 51))
  far = guard.arrange(edit dice, [29, 29, 29, 31, 35])
  (overhead, cord) = hang_bulb(edit dice, far[..3] + far[4..], palette)
  near = dice.arrange([44, 38], 4, far[4] - 22)
  trees = far[..3].map(x => {
    size = dice.between(0.86, 1)
    Place { at: vec2(x, horizon - 12.5 * size), size }
  })

  sun = Place { at: vec2(cord, 25) }
  Layout {
    mix: Mix(seed),
    palette,
    sky: Sky { colors: palette.sky, glow: 0xfff2b0, horizon, light: sun, radius: 4.6 },
    overhead,
    trees,
    fence: Place { at: vec2(far[3], horizon + 3), facing: dice.facing() },
    pond: Place { at: vec2(near[0], dice.between(63, 65)), facing: dice.facing() },
    hives: Place { at: vec2(near[1], dice.between(74, 77)) },
    scarecrow: Place { at: vec2(far[4] + 1.5, 74), size: dice.between(0.95, 1.04), facing: -1 },
    windmills: trees.map(tree => Place { ..tree, at: tree.at - vec2(0, 4) }),
    tractor: Place { at: vec2(near[0], 78), size: dice.between(0.9, 1), facing: dice.facing() },
    pumpkins: Place {
      at: vec2(near[1], 77),
      size: dice.between(0.92, 1.04),
      facing: dice.facing(),
    },
  }
}

pub fn Layout.has_trees(self) -> Bool { @mix.third == :a }

// What's overhead, and where the bulb's cord comes through it. The bulb has to miss the `tall`
// figures, so it's over the fence, and some order of the things overhead has its gap there.
fn hang_bulb(edit dice: Dice, tall: [F32], palette: Palette) -> (Overhead, F32) {
  loop {
    (overhead, cord) = Overhead.with_gap(edit dice, palette.streak)
    if tall.all(x => (x - cord).abs() > 21) { return (overhead, cord) }
  }
}
