import ./painting { height, width }

test "a picture is tens of thousands of strokes, and a few dozen lines" {
  set_time_limit(3m)
  picture = Picture(u32(each(0..9)))
  expect 20_000 <= picture.strokes.size < 100_000 and 36 <= picture.lines <= 72
  expect picture.plan.strokes_before(hope_count) == picture.strokes.size
  expect Set.of(picture.clues).size == hope_count
    and picture.plan.spoonfuls.all(count => count > 500)
  for stroke in picture.strokes {
    expect stroke.reach.is_finite() and stroke.radius > 0 and stroke.color.r >= 0
    expect -5 < stroke.at.x < width + 5 and -5 < stroke.at.y < height + 5
  }

  expect picture.ink.all(dash => dash.from.is_finite() and dash.to.is_finite())
}

test "a seed always composes the same picture, and another seed composes another" {
  set_time_limit(2m)
  (first, again, other) = (Picture(6), Picture(6), Picture(12))
  expect first.strokes == again.strokes and first.ink == again.ink
  expect first.strokes != other.strokes and first.ink != other.ink
}

test "he dreams of the sea, the mountains and an orchard in turn" {
  set_time_limit(2m)
  expect [u32(30), 31, 32].map(seed => Picture(seed).dream) == [:harbor, :mountains, :orchard]
}
