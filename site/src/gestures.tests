// Dragging, clicking and tapping the picture.
import shading { vec2 }
import test_tabs { css, wait }
import ./harbor/layout { Layout }
import ./schedule { Time, last_ink }
import ./viewer { Viewer, caption, is_ink, open_playing }

with test_tabs

test "dragging scrubs both ways, and a click plays or pauses" {
  set_time_limit(2m)
  tab = open_playing("/?seed=6")
  tab.resize(800, 600)
  tab.type("Time", "70000")
  tab.point_at(css("canvas"), 400.0, 200.0)
  tab.pointer_down()
  tab.point_at(css("canvas"), 600.0, 200.0)
  expect tab.value("Time") == "76000"
  tab.point_at(css("canvas"), 300.0, 200.0)
  tab.pointer_up()
  expect tab.value("Time") == "67000" and tab.is_visible("Play")
  tab.click(css("canvas"))
  expect tab.is_visible("Pause")
  tab.click(css("canvas"))
  expect tab.is_visible("Play")
}

// ## Touch

const last_push = "He can taste the salt. One last push…"

fn phone(time: Time) -> Viewer {
  viewer = Viewer(6, time, window: (400, 800), has_touch: true)
  viewer.tab.set_gpu_drawing(false)
  viewer
}

test "a tap pauses and points, and another points elsewhere without playing" {
  set_time_limit(3m)
  (viewer, layout) = (phone(70_000), Layout(6))
  viewer.tab.tap("Play")
  expect viewer.tab.is_visible("Pause") and caption(viewer.tab) == last_push
  viewer.tap(layout.sky.light.at)
  expect viewer.tab.is_visible("Play") and caption(viewer.tab) == "Warmth! That must be the sun."

  paused_at = viewer.tab.value("Time")
  viewer.tap(layout.lighthouse.point(0, -10), pane: 1)
  wait(1s)
  expect caption(viewer.tab) == "A beam sweeps by. A lighthouse!"
  viewer.tap(vec2(80, 95))
  expect caption(viewer.tab) == last_push and viewer.tab.value("Time") == paused_at
}

test "a tap lifts the ink, and it stays lifted when the finger has gone" {
  set_time_limit(3m)
  (viewer, layout) = (Viewer(6, last_ink, has_touch: true), Layout(6))
  sun = layout.sky.light
  expect viewer.finds(sun.point(-14, -8), is_ink)
  viewer.tap(sun.point(-14, -4))
  wait(500ms)
  expect not viewer.finds(sun.point(-14, -8), is_ink)
  expect viewer.finds(layout.lighthouse.point(0, -26), is_ink)
}

test "a finger's drag scrubs both ways, and stops pointing" {
  set_time_limit(3m)
  viewer = phone(70_000)
  tab = viewer.tab
  viewer.tap(Layout(6).sky.light.at)
  tab.finger_down(css("canvas"), 200.0, 100.0)
  tab.finger_move(css("canvas"), 300.0, 140.0)
  expect tab.value("Time") == "76000"
  tab.finger_move(css("canvas"), 180.0, 100.0)
  tab.finger_up()
  expect tab.value("Time") == "68800" and caption(tab) == last_push
}

test "a second finger neither jumps the time nor taps" {
  set_time_limit(3m)
  tab = phone(70_000).tab
  tab.finger_down(css("canvas"), 100.0, 100.0)
  tab.finger_down(css("canvas"), 300.0, 100.0, finger: 2)
  tab.finger_up()
  expect tab.value("Time") == "70000" and caption(tab) == last_push
  tab.finger_move(css("canvas"), 260.0, 100.0, finger: 2)
  tab.finger_up(finger: 2)
  expect tab.value("Time") == "67600" and caption(tab) == last_push
}

test "an interrupted touch does nothing, and the next tap still works" {
  set_time_limit(3m)
  viewer = phone(70_000)
  viewer.tab.tap("Play")
  viewer.tab.finger_down(css("canvas"), 200.0, 100.0)
  viewer.tab.cancel_touch()
  expect viewer.tab.is_visible("Pause") and caption(viewer.tab) == last_push
  viewer.tap(Layout(6).sky.light.at)
  expect caption(viewer.tab) == "Warmth! That must be the sun."
}

type Control = break_through | play_and_pause | timeline | seed

test "a tap stops pointing once the finger has gone on to a control" {
  set_time_limit(5m)
  viewer = phone(70_000)
  tab = viewer.tab
  viewer.tap(Layout(6).sky.light.at)
  match each(Control.all) {
    :break_through => {
      tab.tap("Break through")
      wait(2s)
      expect caption(tab) == "It's the prison laundry."
    }
    :play_and_pause => {
      tab.tap("Play")
      tab.tap("Pause")
      expect caption(tab) == last_push
    }
    :timeline => {
      tab.tap("Time")
      expect caption(tab) == "White grit. Sand, and surely a palm tree!"
    }
    :seed => {
      tab.tap("Seed")
      expect caption(tab) == last_push
    }
  }
}
