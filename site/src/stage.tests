// No colored stroke ever moves or changes, as the canvas's own pixels show.
import shading { Vec2, vec2 }
import test_tabs { TestColor, wait }
import ./picture { Picture }
import ./schedule { Time, breakthrough, hope_count, last_ink, meeting }
import ./trace
import ./underground/blob { Blob }
import ./underground/prisoner
import ./viewer { Viewer, caption }

with test_tabs

// A harbor, some mountains and an orchard.
const seeds: List<u32> = [6, 7, 8]

// A fine grid over the whole picture, and a coarse one between its points.
const grid: List<Vec2> = List.filled_by(800, k => vec2(2 + F32(k % 40) * 4, 2 + F32(k / 40) * 4))
  + List.filled_by(60, k => vec2(7 + F32(k % 10) * 16, 5 + F32(k / 10) * 14))

fn samples(viewer: Viewer) -> List<TestColor> { grid.map(at => viewer.color(at)) }

// The points of the grid whose colors aren't exactly the same.
fn changes(before: [TestColor], after: [TestColor]) -> List<Vec2> {
  var points = List<Vec2>()
  for k, at in grid {
    if before[k] != after[k] { points.push(at) }
  }

  points
}

fn is_under(blobs: [Blob], at: Vec2) -> Bool { blobs.any(blob => blob.color_at(at, 0.7).a > 0) }

// Whether the ink or the prisoner may be in front of the paint here, after he has broken through.
fn is_hidden(picture: Picture, time: Time, at: Vec2) -> Bool {
  picture.ink.any(dash => (dash.from.x - at.x).abs() < 2 and dash.coverage(at, 0.7) > 0)
    or is_under(prisoner.blobs(picture.tunnel, time), at)
}

test "a hope changes the canvas only where its own strokes land" {
  set_time_limit(8m)
  picture = Picture(each(seeds))
  var viewer = Viewer(picture.seed, meeting(1) + 1500), before = samples(viewer)
  for hope in 1..hope_count {
    viewer.go_to(meeting(hope) + 12_300)  // By then they've all landed, and no more are flying.
    added =
      picture.strokes[picture.plan.strokes_before(hope)..picture.plan.strokes_before(hope + 1)]
    after = samples(viewer)
    changed = changes(before, after)
    expect changed.size >= 10
    for at in changed {
      expect added.any(
        stroke => (stroke.at - at).length() < stroke.reach.length() + stroke.radius + 0.5
      )
    }

    before = after
  }
}

test "the ink leaves the paint as it was, and scrubbing back restores every color" {
  set_time_limit(8m)
  picture = Picture(each(seeds))
  var viewer = Viewer(picture.seed, breakthrough)
  dream = samples(viewer)
  for time in [breakthrough + 3000, last_ink, last_ink + 4900] {
    viewer.go_to(time)
    changed = changes(dream, samples(viewer))
    expect changed.filter(at => not is_hidden(picture, time, at)) == []
    expect 20 < changed.size < grid.size / 3
  }

  viewer.go_to(breakthrough)
  expect changes(dream, samples(viewer)) == []
}

test "a moment looks the same whether he painted up to it, or it was scrubbed back to" {
  set_time_limit(8m)
  moment = meeting(2) + 1500
  var viewer = Viewer(each(seeds), 9000)
  for time in [12_000, 20_000, moment] { viewer.go_to(time) }
  painted = samples(viewer)
  viewer.go_to(breakthrough)
  expect samples(viewer) != painted
  viewer.go_to(moment)
  expect changes(painted, samples(viewer)) == []
}

test "pointing uncovers the very same paint, and leaves no mark" {
  set_time_limit(8m)
  (picture, pointer) = (Picture(each(seeds)), vec2(80, 40))
  var viewer = Viewer(picture.seed, breakthrough)
  dream = samples(viewer)
  viewer.go_to(last_ink)
  laundry = samples(viewer)
  expect changes(dream, laundry).any(at => (at - pointer).length() < 18)

  viewer.point_at(pointer)
  (pointed, trail) = (samples(viewer), trace.blobs(picture, pointer, last_ink))
  expect changes(dream, pointed).all(at => (at - pointer).length() > 18 or is_under(trail, at))
  expect changes(laundry, pointed).all(at => (at - pointer).length() < 23 or is_under(trail, at))

  viewer.tab.hover("Seed")
  wait(500ms)
  expect changes(laundry, samples(viewer)) == []
  viewer.go_to(breakthrough)
  expect changes(dream, samples(viewer)) == []
}

test "a new seed on an open page looks just as it does on a fresh one" {
  set_time_limit(8m)
  seed = each(u32(7), u32(9))  // The next dream, and another harbor.
  var viewer = Viewer(6, last_ink)
  first = samples(viewer)
  if seed == 7 {
    viewer.tab.click("Next tunnel")
  } else {
    viewer.tab.type("Seed", "{seed}")
    viewer.tab.press("enter")
  }

  viewer.go_to(last_ink)
  second = samples(viewer)
  expect changes(first, second).size > grid.size * 9 / 10
  expect changes(second, samples(Viewer(seed, last_ink))) == []
}
