// The shirt's number, as the canvas's own pixels show it.
import shading { Vec2 }
import test_tabs { TestColor, wait }
import ./reader { chest_of, read }
import ./viewer { Viewer, caption, click_slowly, enter_seed, is_ink }

with test_tabs

const window = (1100, 760)

// About one point for each pixel of the chest.
fn chest_points(seed: u32) -> List<Vec2> {
  chest = chest_of(seed)
  List.filled_by(53 * 29, k => chest.point(F32(k % 53 - 26) * 0.15, F32(k / 53 - 14) * 0.15))
}

// A digit's line is only two pixels wide, so this counts one that's partly paint.
fn is_dark(color: TestColor) -> Bool { color.r < 110 and color.g < 110 and color.b < 120 }

fn reading(viewer: Viewer, seed: u32) -> Text {
  read(chest_points(seed).filter(at => is_dark(viewer.color(at))))
}

test "the number comes in the first turn, and scrubbing back leaves no mark of it" {
  set_time_limit(8m)
  var viewer = Viewer(30, 72_000, window: window)
  dream = viewer.colors(chest_points(30))
  expect viewer.tab.is_visible("Spoonfuls: 44,259") and not dream.any(is_dark)
  viewer.go_to(74_000)
  expect reading(viewer, 30) == "30"
  viewer.go_to(72_000)
  expect viewer.colors(chest_points(30)) == dream
}

test "all ten digits can be read from the canvas, on either side of the trousers" {
  set_time_limit(16m)
  (seed, expected) = each(
    (u32(1230), "1230"),
    (u32(4566), "4566"),
    (u32(7998), "7998"),
    (u32(0), "0"),
    (u32(10_014), "0014"),
    (u32(4_294_967_286), "7286"),
    (u32(7780), "7780"),  // This one has the darkest sky.
  )

  expect reading(Viewer(seed, 85_000, window: window), seed) == expected
}

fn break_through(viewer: Viewer) {
  viewer.tab.click("Break through")
  wait(2s)
  expect viewer.tab.value("Time") == "85000"
}

test "the number follows the seed, from the next tunnel or from its field" {
  set_time_limit(8m)
  viewer = Viewer(30, 85_000, window: window)
  viewer.tab.click("Next tunnel")
  break_through(viewer)
  expect reading(viewer, 31) == "31"
  enter_seed(viewer.tab, "36")
  break_through(viewer)
  expect reading(viewer, 36) == "36"
}

test "a click on Break through, straight after typing a seed, puts that seed on the shirt" {
  set_time_limit(8m)
  viewer = Viewer(4_294_967_286, 9000, window: window)
  viewer.tab.type("Seed", "36")
  click_slowly(viewer.tab, "Break through", from_left: 30.0)
  wait(2s)
  expect viewer.tab.value("Time") == "85000" and viewer.tab.address() == "/?seed=36"
  expect reading(viewer, 36) == "36"
}

test "pointing at a streak on the chest lifts the number, and tells of the stripes" {
  set_time_limit(8m)
  (viewer, chest) = (Viewer(30, 85_000, window: window), chest_of(30))
  (streak, side) = (chest.point(-3, -1.3), chest.point(4.5, 2))
  expect viewer.color(streak).r > 235 and viewer.finds(side, is_ink)
  expect reading(viewer, 30) == "30"
  viewer.point_at(streak)
  expect caption(viewer.tab)
    == "Warmth! There must be streaks of summer cloud. The streaks are prison stripes."

  // The trail's last dot has a dark rim.
  bare = chest_points(30).filter(at => (at - streak).length() > 1.3)
  expect not viewer.colors(bare).any(is_dark) and not viewer.finds(side, is_ink)
}
