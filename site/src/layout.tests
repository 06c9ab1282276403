// How the window is shared between the picture and the controls.
import test_tabs { BrowserTab, css }
import ./viewer { open_playing }

with test_tabs

fn canvas_height(tab: BrowserTab) -> F64 { tab.bounding_box(css("canvas")).height }

test "on a small phone held sideways, the canvas has three fifths of the height" {
  set_time_limit(4m)
  tab = open_playing("/?seed={each(30, 4_294_967_286)}")
  for (columns, rows, least) in [(568, 320, 192.0), (667, 320, 192.0), (667, 375, 225.0)] {
    tab.resize(columns, rows)
    expect canvas_height(tab) >= least
  }
}

test "on a desk and on an upright phone, the canvas keeps its size" {
  set_time_limit(4m)
  (has_touch, on_desk, on_phone) = each((false, 656.0, 504.0), (true, 654.0, 489.0))
  tab = open_playing("/?seed=30", has_touch: has_touch)
  for (columns, rows, wanted) in [(1100, 760, on_desk), (390, 700, on_phone)] {
    tab.resize(columns, rows)
    expect canvas_height(tab).round() == wanted
  }
}
