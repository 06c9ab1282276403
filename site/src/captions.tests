import ./playhead { Playhead }
import ./schedule { ending }

test "the place that he names as he leaves is the title of the next tunnel" {
  set_time_limit(3m)
  (seed, place, title) = each(
    (u32(0), "the mountains", "Almost the Mountains"),
    (u32(1), "an orchard", "Almost the Orchard"),
    (u32(4_294_967_294), "the sea", "Almost the Seaside"),
    (u32(4_294_967_295), "the mountains", "Almost the Mountains"),
  )

  expect narration(Picture(seed), ending) == "Still, he has always wanted to see {place}."
  var playhead = Playhead { seed, time: ending }
  playhead.advance(1)
  expect Picture(playhead.seed).dream.title == title
}
