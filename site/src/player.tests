// Touch input on a phone, and when pointing starts and stops.
import shading { Vec2, vec2 }
import test_tabs { BrowserTab, css, role, wait }
import ./captions { narration }
import ./harbor/layout { Layout }
import ./picture { Picture }
import ./schedule { Time, last_ink }
import ./viewer { Viewer, caption, is_ink, open_playing }

with test_tabs

const last_push = "He can taste the salt. One last push…"

fn phone(time: Time) -> Viewer {
  viewer = Viewer(6, time, window: (400, 800), has_touch: true)
  viewer.tab.set_gpu_drawing(false)
  viewer
}

test "a tap pauses and points, and another points elsewhere without playing" {
  set_time_limit(3m)
  (viewer, layout) = (phone(70_000), Layout(6))
  viewer.tab.tap("Play")
  expect viewer.tab.is_visible("Pause") and caption(viewer.tab) == last_push
  viewer.tap(layout.sky.light.at)
  expect viewer.tab.is_visible("Play") and caption(viewer.tab) == "Warmth! That must be the sun."

  paused_at = viewer.tab.value("Time")
  viewer.tap(layout.lighthouse.point(0, -10), pane: 1)
  wait(1s)
  expect caption(viewer.tab) == "A beam sweeps by. A lighthouse!"
  viewer.tap(vec2(80, 95))
  expect caption(viewer.tab) == last_push and viewer.tab.value("Time") == paused_at
}

test "a tap lifts the ink, and it stays lifted when the finger has gone" {
  set_time_limit(3m)
  (viewer, layout) = (Viewer(6, last_ink, has_touch: true), Layout(6))
  sun = layout.sky.light
  expect viewer.finds(sun.point(-14, -8), is_ink)
  viewer.tap(sun.point(-14, -4))
  wait(500ms)
  expect not viewer.finds(sun.point(-14, -8), is_ink)
  expect viewer.finds(layout.lighthouse.point(0, -26), is_ink)
}

test "a finger's drag scrubs both ways, and stops pointing" {
  set_time_limit(3m)
  viewer = phone(70_000)
  tab = viewer.tab
  viewer.tap(Layout(6).sky.light.at)
  tab.finger_down(css("canvas"), 200.0, 100.0)
  tab.finger_move(css("canvas"), 300.0, 140.0)
  expect tab.value("Time") == "76000"
  tab.finger_move(css("canvas"), 180.0, 100.0)
  tab.finger_up()
  expect tab.value("Time") == "68800" and caption(tab) == last_push
}

test "a second finger neither jumps the time nor taps" {
  set_time_limit(3m)
  tab = phone(70_000).tab
  tab.finger_down(css("canvas"), 100.0, 100.0)
  tab.finger_down(css("canvas"), 300.0, 100.0, finger: 2)
  tab.finger_up()
  expect tab.value("Time") == "70000" and caption(tab) == last_push
  tab.finger_move(css("canvas"), 260.0, 100.0, finger: 2)
  tab.finger_up(finger: 2)
  expect tab.value("Time") == "67600" and caption(tab) == last_push
}

test "an interrupted touch does nothing, and the next tap still works" {
  set_time_limit(3m)
  viewer = phone(70_000)
  viewer.tab.tap("Play")
  viewer.tab.finger_down(css("canvas"), 200.0, 100.0)
  viewer.tab.cancel_touch()
  expect viewer.tab.is_visible("Pause") and caption(viewer.tab) == last_push
  viewer.tap(Layout(6).sky.light.at)
  expect caption(viewer.tab) == "Warmth! That must be the sun."
}

type Control = break_through | play_and_pause | timeline | seed

test "a tap stops pointing once the finger has gone on to a control" {
  set_time_limit(5m)
  viewer = phone(70_000)
  tab = viewer.tab
  viewer.tap(Layout(6).sky.light.at)
  match each(Control.all) {
    :break_through => {
      tab.tap("Break through")
      wait(2s)
      expect caption(tab) == "It's the prison laundry."
    }
    :play_and_pause => {
      tab.tap("Play")
      tab.tap("Pause")
      expect caption(tab) == last_push
    }
    :timeline => {
      tab.tap("Time")
      expect caption(tab) == "White grit. Sand, and surely a palm tree!"
    }
    :seed => {
      tab.tap("Seed")
      expect caption(tab) == last_push
    }
  }
}

// ## The keyboard

test "after a click has paused it, the I key shows the whole laundry" {
  set_time_limit(3m)
  (viewer, sun) = (Viewer(6, 70_000), Layout(6).sky.light)
  viewer.tab.set_gpu_drawing(false)
  viewer.tab.press("k")
  viewer.point_at(sun.point(-14, -4))
  viewer.tab.pointer_down()
  viewer.tab.pointer_up()
  viewer.tab.press("i")
  wait(750ms)
  viewer.tab.set_gpu_drawing(true)
  wait(1s)
  expect viewer.finds(sun.point(-14, -8), is_ink)
  expect caption(viewer.tab) == "It's the prison laundry."
}

fn is_narrating(tab: BrowserTab) -> Bool {
  (some(shown), some(time)) =
    (tab.value("Seed").to_int(), tab.value("Time").to_int()) else panic("they're numbers")
  caption(tab) == narration(Picture(u32(shown)), time)
}

type Move = earlier | later | flip | play_and_pause | button | timeline | next_tunnel

test "pointing ends when anything moves the story on" {
  set_time_limit(8m)
  is_finger = each(true, false)
  viewer = Viewer(6, 70_000, has_touch: is_finger)
  tab = viewer.tab
  tab.set_gpu_drawing(false)
  for move in Move.all {
    tab.type("Time", "70000")
    sky = vec2(10 + F32(Int(move)) * 20, 18)
    if is_finger { viewer.tap(sky) } else { viewer.point_at(sky) }
    expect not is_narrating(tab)

    match move {
      :earlier => tab.press("left")
      :later => tab.press("right")
      :flip => tab.press("i")
      :play_and_pause => for _ in 0..2 { tab.press("k") }
      :button => tab.press_in("Break through", "enter")
      :timeline => tab.type("Time", "71000")
      :next_tunnel => {
        tab.press("n")
        tab.type("Time", "70000")
      }
    }

    wait(2s)
    expect is_narrating(tab)
  }
}

test "Shift and an arrow pause and point, which lifts the ink in the middle of the picture" {
  set_time_limit(3m)
  (viewer, cabinet) = (Viewer(6, last_ink), Layout(6).sky.light.point(-14, -4))
  expect viewer.finds(cabinet, is_ink)
  viewer.tab.press("k")
  viewer.tab.press("shift+up")
  wait(500ms)
  expect viewer.tab.is_visible("Play") and not viewer.finds(cabinet, is_ink)
  viewer.tab.press("escape")
  wait(500ms)
  expect viewer.finds(cabinet, is_ink) and is_narrating(viewer.tab)
}

test "the keys reach each corner and figure, and find what the mouse does there" {
  set_time_limit(8m)
  (viewer, layout) = (Viewer(6, last_ink), Layout(6))
  viewer.tab.set_gpu_drawing(false)
  corners: List<Vec2> = [vec2(4, 4), vec2(156, 4), vec2(4, 78), vec2(156, 78)]
  figures = [
    layout.sky.light.point(0, 20),
    layout.village.point(0, -15),
    layout.fleet.point(0, -18),
    layout.lighthouse.point(0, -36),
  ]

  var found = Set<Text>()
  for spot in corners + figures {
    steps = ((spot - vec2(80, 40)) / 2).map(count => count.round())
    viewer.point_at(vec2(80, 40) + steps * 2)
    by_mouse = caption(viewer.tab)
    viewer.tab.hover("Seed")
    for (key, count) in [
      ("right", steps.x),
      ("left", -steps.x),
      ("down", steps.y),
      ("up", -steps.y),
    ] {
      for _ in 0..count.to_int_clamped(0, 99) { viewer.tab.press("shift+{key}") }
    }

    expect caption(viewer.tab) == by_mouse and viewer.tab.value("Time") == "85000"
    found.add(by_mouse)
  }

  expect found.size == 6
}

test "on the bare canvas, a dot shows where the keys point" {
  set_time_limit(3m)
  viewer = Viewer(6, 6000)
  bare = viewer.color(vec2(78, 40))
  viewer.tab.press("shift+left")
  wait(500ms)
  expect viewer.color(vec2(78, 40)).b > bare.b + 20
}

test "Escape still closes a tooltip" {
  set_time_limit(3m)
  tab = open_playing("/?seed=6")
  tab.hover("Break through")
  wait(2s)
  expect tab.count(role(:tooltip)) == 1
  tab.press("escape")
  wait(1s)
  expect tab.count(role(:tooltip)) == 0
}
