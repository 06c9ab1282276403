// What pointing shows, and when it ends. keys.tests and gestures.tests have the other ways to
// point.
import shading { srgb, vec2 }
import test_tabs { BrowserTab, css, wait }
import ./clue { Clue }
import ./harbor/layout as harbor
import ./schedule { last_ink }
import ./underground/blob { dot }
import ./viewer { Viewer, caption, is_ink, is_narrating, open_scrubbed }

with test_tabs

test "pointing lifts the ink nearby, and leads back to the clue" {
  set_time_limit(3m)
  layout = harbor.Layout(6)
  (sun, viewer) = (layout.sky.light, Viewer(6, last_ink))
  viewer.point_at(sun.point(-14, -4))

  // The dryer's ink is here, but the paint under it is sky.
  expect caption(viewer.tab) == "Warmth! That must be the open sky. The sky is the back wall."
  expect not viewer.finds(sun.point(-14, -8), is_ink)
  expect viewer.finds(layout.lighthouse.point(0, -26), is_ink)
  expect viewer.finds(sun.point(-14, -4), color => color.r > 220 and color.b < 80)
  viewer.point_at(sun.at)
  expect caption(viewer.tab) == "Warmth! That must be the sun. The sun is a dryer door."
}

test "the starfish, a bird and the cloud have their own truths, and trails to a shared clue" {
  set_time_limit(4m)
  viewer = Viewer(30, 85_000)
  for (at, truth, clue) in [
    (vec2(18.8, 75.6), "The starfish is a rubber glove.", Clue.grit),
    (vec2(58.8, 15.1), "The birds are coat hangers.", Clue.flapping),
    (vec2(29.6, 9), "The cloud is a sign.", Clue.warmth),
  ] {
    viewer.point_at(at)
    expect caption(viewer.tab).ends_with(truth) and viewer.shows(dot(at, 0.95, srgb(clue.color)))
  }
}

test "a mouse that comes to rest on the picture during a glide doesn't point or stop it" {
  set_time_limit(2m)
  tab = open_scrubbed(10_000)
  tab.press("i")
  wait(500ms)
  tab.point_at(css("canvas"), 500.0, 130.0)
  expect tab.value("Time") == "76000" and caption(tab) == "The surf is suds."
  wait(2s)
  expect tab.value("Time") == "85000" and caption(tab) == "It's the prison laundry."
}

type Move = earlier | later | flip | play_and_pause | button | timeline | next_tunnel

test "pointing ends when anything moves the story on" {
  set_time_limit(8m)
  is_finger = each(true, false)
  viewer = Viewer(6, 70_000, has_touch: is_finger)
  tab = viewer.tab
  tab.set_gpu_drawing(false)
  for move in Move.all {
    tab.type("Time", "70000")
    sky = vec2(10 + F32(Int(move)) * 20, 18)
    if is_finger { viewer.tap(sky) } else { viewer.point_at(sky) }
    expect not is_narrating(tab)

    match move {
      :earlier => tab.press("left")
      :later => tab.press("right")
      :flip => tab.press("i")
      :play_and_pause => for _ in 0..2 { tab.press("k") }
      :button => tab.press_in("Break through", "enter")
      :timeline => tab.type("Time", "71000")
      :next_tunnel => {
        tab.press("n")
        tab.type("Time", "70000")
      }
    }

    wait(2s)
    expect is_narrating(tab)
  }
}

// ## What's pointed at is what's drawn under the pointer
// These go by the canvas's own pixels, and never ask the camera where anything is.

fn point(tab: BrowserTab, x: F64, y: F64) {
  tab.point_at(css("canvas"), x, y)
  wait(250ms)
}

fn has_ink_above_sun(tab: BrowserTab) -> Bool {
  List.filled_by(70, k => F64(280 + k)).any(y => is_ink(tab.color_at(css("canvas"), 500.0, y)))
}

test "on a square canvas, the sun, the soap and the guard are found where they're drawn" {
  set_time_limit(5m)
  tab = Viewer(30, 85_000, window: (900, 1004)).tab
  expect has_ink_above_sun(tab)
  point(tab, 500.0, 350.0)
  expect caption(tab) == "Warmth! That must be the sun. The sun is a dryer door."
  expect not has_ink_above_sun(tab)

  tab.set_gpu_drawing(false)
  point(tab, 380.0, 380.0)
  expect caption(tab) == "Someone is singing. A fishing village! The village is soap on shelves."

  guard = "A beam sweeps by. A lighthouse! The lighthouse is a guard, holding a sock."
  point(tab, 800.0, 450.0)
  expect caption(tab) == guard
  tab.press("escape")
  tab.resize(800, 914)
  tab.point_at(css("canvas"), 711.0, 400.0)
  expect caption(tab) == guard
}

// On the bare canvas and the earth, only the dot that shows where the viewer points is this blue.
fn has_dot(tab: BrowserTab, x: F64, y: F64) -> Bool { tab.color_at(css("canvas"), x, y).b > 230 }

// Points high and low on the canvas, by mouse and then by finger.
fn misses(tab: BrowserTab) -> List<Text> {
  box = tab.bounding_box(css("canvas"))
  var missed = List<Text>()
  for (across, down, is_finger) in [(0.2, 0.3, false), (0.85, 0.7, true)] {
    (x, y) = ((box.width * across).round(), (box.height * down).round())
    if is_finger {
      tab.finger_down(css("canvas"), x, y)
      tab.finger_up()
      wait(250ms)
    } else {
      point(tab, x, y)
    }

    if not has_dot(tab, x, y) or has_dot(tab, x - 30, y) {
      missed.push("({x}, {y}) of {box.width} by {box.height}")
    }
  }

  missed
}

test "the dot is under the pointer on both sides of square, at any density" {
  set_time_limit(20m)
  tab = Viewer(30, 6000).tab
  pixel_ratio = each(0.8, 1.0, 1.25, 2.0)
  for columns in [451, 720] {
    tab.resize(columns, 1000)
    controls = (1000 - tab.bounding_box(css("canvas")).height).round().to_int_clamped(0, 1000)
    for extra in [-150, -1, 0, 1, 150] {
      tab.resize(columns, columns + controls + extra, pixel_ratio: pixel_ratio)
      expect misses(tab) == []
    }
  }
}

test "the dot is under the pointer on a canvas that has fewer pixels than the screen does" {
  set_time_limit(8m)
  tab = Viewer(30, 6000).tab
  tab.resize(900, 1004, pixel_ratio: 3.0)
  expect misses(tab) == []
}
