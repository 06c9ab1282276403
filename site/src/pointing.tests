// What's pointed at is what's drawn under the pointer. These go by the canvas's own pixels, and
// never ask the camera where anything is.
import test_tabs { BrowserTab, css, wait }
import ./viewer { Viewer, caption, is_ink }

with test_tabs

fn point(tab: BrowserTab, x: F64, y: F64) {
  tab.point_at(css("canvas"), x, y)
  wait(250ms)
}

fn has_ink_above_sun(tab: BrowserTab) -> Bool {
  List.filled_by(70, k => F64(280 + k)).any(y => is_ink(tab.color_at(css("canvas"), 500.0, y)))
}

test "on a square canvas, the sun, the soap and the guard are found where they're drawn" {
  set_time_limit(5m)
  tab = Viewer(30, 85_000, window: (900, 1004)).tab
  expect has_ink_above_sun(tab)
  point(tab, 500.0, 350.0)
  expect caption(tab) == "Warmth! That must be the sun. The sun is a dryer door."
  expect not has_ink_above_sun(tab)

  tab.set_gpu_drawing(false)
  point(tab, 380.0, 380.0)
  expect caption(tab) == "Someone is singing. A fishing village! The village is soap on shelves."

  guard = "A beam sweeps by. A lighthouse! The lighthouse is a guard, holding a sock."
  point(tab, 800.0, 450.0)
  expect caption(tab) == guard
  tab.press("escape")
  tab.resize(800, 914)
  tab.point_at(css("canvas"), 711.0, 400.0)
  expect caption(tab) == guard
}

// On the bare canvas and the earth, only the dot that shows where the viewer points is this blue.
fn has_dot(tab: BrowserTab, x: F64, y: F64) -> Bool { tab.color_at(css("canvas"), x, y).b > 230 }

// Points high and low on the canvas, by mouse and then by finger.
fn misses(tab: BrowserTab) -> List<Text> {
  box = tab.bounding_box(css("canvas"))
  var missed = List<Text>()
  for (across, down, is_finger) in [(0.2, 0.3, false), (0.85, 0.7, true)] {
    (x, y) = ((box.width * across).round(), (box.height * down).round())
    if is_finger {
      tab.finger_down(css("canvas"), x, y)
      tab.finger_up()
      wait(250ms)
    } else {
      point(tab, x, y)
    }

    if not has_dot(tab, x, y) or has_dot(tab, x - 30, y) {
      missed.push("({x}, {y}) of {box.width} by {box.height}")
    }
  }

  missed
}

test "the dot is under the pointer on both sides of square, at any density" {
  set_time_limit(20m)
  tab = Viewer(30, 6000).tab
  pixel_ratio = each(0.8, 1.0, 1.25, 2.0)
  for columns in [451, 720] {
    tab.resize(columns, 1000)
    controls = (1000 - tab.bounding_box(css("canvas")).height).round().to_int_clamped(0, 1000)
    for extra in [-150, -1, 0, 1, 150] {
      tab.resize(columns, columns + controls + extra, pixel_ratio: pixel_ratio)
      expect misses(tab) == []
    }
  }
}

test "and on a canvas that has fewer pixels than the screen does" {
  set_time_limit(8m)
  tab = Viewer(30, 6000).tab
  tab.resize(900, 1004, pixel_ratio: 3.0)
  expect misses(tab) == []
}
