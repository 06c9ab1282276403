// Each dream twice over: from the first seeds, the last that the page picks by itself, those on
// either side of 2^31, and the last that it accepts.
pub fn sample_seeds() -> List<u32> {
  [0, 8994, 2_147_483_645, 4_294_967_290].flat_map(first => List.filled_by(6, k => u32(first + k)))
}
