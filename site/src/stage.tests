// No colored stroke ever moves or changes, as the canvas's own pixels show.
import shading { Rgb, Vec2, floor, saturate, vec2 }
import test_tabs { TestColor, css, wait }
import ./camera
import ./easel { linen_at }
import ./picture { Picture }
import ./schedule { Act, Time, beat_at, breakthrough, hope_count, last_ink, meeting }
import ./stroke { Stroke }
import ./trace
import ./underground/blob { Blob }
import ./underground/prisoner
import ./viewer { Viewer, caption, enter_seed }

with test_tabs

// A harbor, some mountains and an orchard.
const seeds: List<u32> = [6, 7, 8]

// A fine grid over the whole picture, and a coarse one between its points.
const grid: List<Vec2> = List.filled_by(800, k => vec2(2 + F32(k % 40) * 4, 2 + F32(k / 40) * 4))
  + List.filled_by(60, k => vec2(7 + F32(k % 10) * 16, 5 + F32(k / 10) * 14))

fn samples(viewer: Viewer) -> List<TestColor> { viewer.colors(grid) }

// The points of the grid whose colors aren't exactly the same.
fn changes(before: [TestColor], after: [TestColor]) -> List<Vec2> {
  var points = List<Vec2>()
  for k, at in grid {
    if before[k] != after[k] { points.push(at) }
  }

  points
}

fn is_under(blobs: [Blob], at: Vec2) -> Bool { blobs.any(blob => blob.color_at(at, 0.7).a > 0) }

// Whether the ink or the prisoner may be in front of the paint here, after he has broken through.
fn is_hidden(picture: Picture, time: Time, at: Vec2) -> Bool {
  picture.ink.any(dash => (dash.from.x - at.x).abs() < 2 and dash.coverage(at, 0.7) > 0)
    or is_under(prisoner.blobs(picture.tunnel, time), at)
}

test "a hope changes the canvas only where its own strokes land" {
  set_time_limit(8m)
  picture = Picture(each(seeds))
  var viewer = Viewer(picture.seed, meeting(1) + 1500), before = samples(viewer)
  for hope in 1..hope_count {
    viewer.go_to(meeting(hope) + 12_300)  // By then they've all landed, and no more are flying.
    added =
      picture.strokes[picture.plan.strokes_before(hope)..picture.plan.strokes_before(hope + 1)]
    after = samples(viewer)
    changed = changes(before, after)
    expect changed.size >= 10
    for at in changed {
      expect added.any(
        stroke => (stroke.at - at).length() < stroke.reach.length() + stroke.radius + 0.5
      )
    }

    before = after
  }
}

test "the ink leaves the paint as it was, and scrubbing back restores every color" {
  set_time_limit(16m)
  picture = Picture(each(seeds + [33, 34, 35]))  // The last three have all the B figures.
  var viewer = Viewer(picture.seed, breakthrough)
  dream = samples(viewer)
  for time in [breakthrough + 3000, last_ink, last_ink + 2900] {
    viewer.go_to(time)
    changed = changes(dream, samples(viewer))
    expect changed.filter(at => not is_hidden(picture, time, at)) == []
    expect 20 < changed.size < grid.size / 3
  }

  viewer.go_to(breakthrough)
  expect changes(dream, samples(viewer)) == []
}

test "a moment looks the same whether he painted up to it, or it was scrubbed back to" {
  set_time_limit(8m)
  moment = meeting(2) + 1500
  var viewer = Viewer(each(seeds), 9000)
  for time in [12_000, 20_000, moment] { viewer.go_to(time) }
  painted = samples(viewer)
  viewer.go_to(breakthrough)
  expect samples(viewer) != painted
  viewer.go_to(moment)
  expect changes(painted, samples(viewer)) == []
}

test "pointing uncovers the very same paint, and leaves no mark" {
  set_time_limit(8m)
  (picture, pointer) = (Picture(each(seeds)), vec2(80, 40))
  var viewer = Viewer(picture.seed, breakthrough)
  dream = samples(viewer)
  viewer.go_to(last_ink)
  laundry = samples(viewer)
  expect changes(dream, laundry).any(at => (at - pointer).length() < 18)

  viewer.point_at(pointer)
  (pointed, trail) = (samples(viewer), trace.blobs(picture, pointer, last_ink))
  expect changes(dream, pointed).all(at => (at - pointer).length() > 18 or is_under(trail, at))
  expect changes(laundry, pointed).all(at => (at - pointer).length() < 23 or is_under(trail, at))

  viewer.tab.hover("Seed")
  wait(500ms)
  expect changes(laundry, samples(viewer)) == []
  viewer.go_to(breakthrough)
  expect changes(dream, samples(viewer)) == []
}

test "a new seed on an open page looks just as it does on a fresh one" {
  set_time_limit(8m)
  seed = each(u32(7), u32(9))  // The next dream, and another harbor.
  var viewer = Viewer(6, last_ink)
  first = samples(viewer)
  if seed == 7 { viewer.tab.click("Next tunnel") } else { enter_seed(viewer.tab, "{seed}") }

  viewer.go_to(last_ink)
  second = samples(viewer)
  expect changes(first, second).size > grid.size * 9 / 10
  expect changes(second, samples(Viewer(seed, last_ink))) == []
}

// ## While the camera moves
// Two frames then have no pixels in common, so each is compared with a plain model of the paint.

// In a window of the tests' size, the easel keeps the paint in squares as wide as this.
const texel: F32 = 0.2

fn laid_on(under: Rgb, strokes: [Stroke], at: Vec2) -> Rgb {
  var color = under
  for stroke in strokes {
    (quad, offset) = (stroke.quad(), at - stroke.at)
    along = offset.dot(quad.across) / quad.across.length_squared()
    across = offset.dot(quad.down) / quad.down.length_squared()
    if along.abs() > 1 or across.abs() > 1 { continue }
    paint = stroke.color_at(vec2(along, across), texel)
    color = color.mix(paint.rgb().map(saturate), paint.a)
  }

  color
}

// Blends the four texels around a point.
fn modeled(picture: Picture, at: Vec2) -> Rgb {
  near = picture.strokes.filter(stroke => (stroke.at - at).max_abs_component() < 8)
  (corner, linen) = (((at / texel - 0.5).map(floor) + 0.5) * texel, linen_at(at, texel))
  colors = [vec2(0, 0), vec2(1, 0), vec2(0, 1), vec2(1, 1)].map(
    step => laid_on(linen, near, corner + step * texel)
  )
  part = (at - corner) / texel
  colors[0].mix(colors[1], part.x).mix(colors[2].mix(colors[3], part.x), part.y)
}

// How far each pixel of bare paint is from the model, out of 255 in its worst channel.
fn errors(viewer: Viewer, picture: Picture) -> List<F32> {
  // The canvas has a whole number of pixels, though its box on the page may not.
  size = viewer.window.map(length => length.round())
  grid.filter_map(near => {
    (x, y) = viewer.pixel(near)
    middle = vec2(F32(x), F32(y)).map(floor) + 0.5
    if not (0 < middle.x < size.x and 0 < middle.y < size.y) { return none }
    at = try camera.point_under(middle, size, viewer.tunnel, viewer.time)
    if is_hidden(picture, viewer.time, at) { return none }
    spot = middle / size * viewer.window
    seen = viewer.tab.color_at(css("canvas"), F64(spot.x), F64(spot.y))
    wanted = modeled(picture, at).to_srgb() * 255
    [F32(seen.r) - wanted.r, F32(seen.g) - wanted.g, F32(seen.b) - wanted.b]
      .map(error => error.abs())
      .max()
  })
}

test "as he sighs and leaves, the canvas still shows just the strokes that he threw" {
  set_time_limit(8m)
  picture = Picture(each(seeds))
  var viewer = Viewer(picture.seed, breakthrough)
  for (time, act) in [
    (72_000, Act.pushing),
    (88_700, :sighing),
    (91_000, :sighing),
    (93_000, :leaving),
  ] {
    expect beat_at(time).act == act
    viewer.go_to(time)
    found = errors(viewer, picture)
    expect found.size > 100 and found.sum() / F32(found.size) < 1

    // The GPU rounds each stroke's corners, which can show at a sharp edge.
    expect found.all(error => error < 20)
  }
}
