// What's pointed at is what's drawn under the pointer. These go by the canvas's own pixels, and
// never ask the camera where anything is.
import test_tabs { BrowserTab, css, wait }
import ./viewer { Viewer, caption, is_ink }

with test_tabs

fn point(tab: BrowserTab, x: F64, y: F64) {
  tab.point_at(css("canvas"), x, y)
  wait(250ms)
}

fn has_ink_above_sun(tab: BrowserTab) -> Bool {
  List.filled_by(70, k => F64(280 + k)).any(y => is_ink(tab.color_at(css("canvas"), 500.0, y)))
}

test "on a square canvas, the sun, the soap and the guard are found where they're drawn" {
  set_time_limit(5m)
  tab = Viewer(30, 85_000, window: (900, 1004)).tab
  expect has_ink_above_sun(tab)
  point(tab, 500.0, 350.0)
  expect caption(tab) == "Warmth! That must be the sun. The sun is a dryer door."
  expect not has_ink_above_sun(tab)

  tab.set_gpu_drawing(false)
  point(tab, 380.0, 380.0)
  expect caption(tab) == "Someone is singing. A fishing village! The village is soap on shelves."

  guard = "A beam sweeps by. A lighthouse! The lighthouse is a guard, holding a sock."
  point(tab, 800.0, 450.0)
  expect caption(tab) == guard
  tab.press("escape")
  tab.resize(800, 914)
  tab.point_at(css("canvas"), 711.0, 400.0)
  expect caption(tab) == guard
}
