// The three dreams, and the order that the seeds take them in.

// `place` is what he calls it beforehand, and `arrival` is the caption as he's about to get there.
pub table Dream | title: Str             | place: Str      | arrival: Str {
  harbor        | "Almost the Seaside"   | "the sea"       | "He can taste the salt."
  mountains     | "Almost the Mountains" | "the mountains" | "He can see his breath."
  orchard       | "Almost the Orchard"   | "an orchard"    | "He can taste the cider."
}

pub fn dream_of(seed: u32) -> Dream { Dream.all[Int(seed) % Dream.all.size] }

// The last seed is a harbor, and so is 0, so the count starts again from 1.
pub fn next_seed(seed: u32) -> u32 {
  claim dream_of(result) == match dream_of(seed) {
    :harbor => Dream.mountains
    :mountains => Dream.orchard
    :orchard => Dream.harbor
  }

  if seed == u32.max_value() { 1 } else { seed + 1 }
}
