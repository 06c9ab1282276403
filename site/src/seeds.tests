// Each dream twice over: from the first seeds, the last that the page picks by itself, those on
// either side of 2^31, and the last that it accepts.
pub fn sample_seeds() -> List<u32> {
  [0, 8994, 2_147_483_645, 4_294_967_290].flat_map(first => List.filled_by(6, k => u32(first + k)))
}

// Whether a seed's third, fourth or fifth figure is the new one, copied from the ticket's table.
pub fn is_new(seed: u32, figure: Str) -> Bool {
  [
    "fourth",
    "third, fifth",
    "",
    "third, fourth, fifth",
    "fifth",
    "third, fourth",
    "fourth, fifth",
    "third",
  ][seed % 24 / 3].contains(figure)
}

// Each dream in each of the eight mixes.
pub fn every_mix() -> List<u32> { List.filled_by(24, k => u32(30 + k)) }
