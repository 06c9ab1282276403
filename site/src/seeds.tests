// The seeds that the tests try, and the figures that a seed should have.
import ./mix { Mix }

// Each dream twice over: from the first seeds, the last that the page picks by itself, those on
// either side of 2^31, and the last that it accepts.
pub fn sample_seeds() -> List<u32> {
  [0, 8994, 2_147_483_645, 4_294_967_290].flat_map(first => List.filled_by(6, k => u32(first + k)))
}

// Each dream in each of the eight mixes.
pub fn every_mix() -> List<u32> { List.filled_by(24, k => u32(30 + k)) }

// README.md's table of mixes. It's written out again here, so that it's a check on mix.stet.
const mixes: List<Mix> = [
  Mix { third: :a, fourth: :b, fifth: :a },
  Mix { third: :b, fourth: :a, fifth: :b },
  Mix { third: :a, fourth: :a, fifth: :a },
  Mix { third: :b, fourth: :b, fifth: :b },
  Mix { third: :a, fourth: :a, fifth: :b },
  Mix { third: :b, fourth: :b, fifth: :a },
  Mix { third: :a, fourth: :b, fifth: :b },
  Mix { third: :b, fourth: :a, fifth: :a },
]

pub fn listed_mix(seed: u32) -> Mix { mixes[seed % 24 / 3] }
