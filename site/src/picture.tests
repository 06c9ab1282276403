import ./painting { height, width }
import ./schedule { breakthrough, is_inked, last_ink }
import ./seeds { sample_seeds }

fn expect_whole(picture: Picture) {
  expect 20_000 <= picture.strokes.size < 100_000 and 36 <= picture.lines <= 72
  expect picture.plan.strokes_before(hope_count) == picture.strokes.size
  expect Set.of(picture.clues).size == hope_count
    and picture.plan.spoonfuls.all(count => count > 500)
  for stroke in picture.strokes {
    expect stroke.reach.is_finite() and stroke.radius > 0 and stroke.color.r >= 0
    expect 0 < stroke.at.x < width and 0 < stroke.at.y < height
  }

  expect picture.ink.all(dash => dash.from.is_finite() and dash.to.is_finite())

  expect picture.ink.all(
    dash => not is_inked(dash.due, breakthrough) and is_inked(dash.due, last_ink)
  )
}

test "a picture is tens of thousands of strokes, and a few dozen lines" {
  set_time_limit(3m)
  expect_whole(Picture(each(sample_seeds() + [6, 7, 8])))
}

test "any seed that the page accepts composes a whole picture" (seed: u32) {
  set_time_limit(3m)
  expect_whole(Picture(seed))
}

test "a seed always composes the same picture, and another seed composes another" {
  set_time_limit(2m)
  seed = u32(each(6..9))
  (first, again, other) = (Picture(seed), Picture(seed), Picture(seed + 6))
  expect first.strokes == again.strokes and first.ink == again.ink
  expect first.strokes != other.strokes and first.ink != other.ink
}

test "he dreams of the sea, the mountains and an orchard in turn" {
  set_time_limit(2m)
  expect [u32(30), 31, 32].map(seed => Picture(seed).dream) == [:harbor, :mountains, :orchard]
}

test "no spoonful lands wholly under the floor, where it would vanish" {
  set_time_limit(2m)
  strokes = Picture(u32(each(6..9))).strokes
  expect strokes.count(stroke => stroke.at.y - stroke.reach.y.abs() - stroke.radius > height) == 0
}
