// The keyboard's shortcuts.
import shading { Vec2, vec2 }
import test_tabs { BrowserTab, role, wait }
import ./app { commands }
import ./harbor/layout { Layout }
import ./schedule { last_ink }
import ./viewer { Viewer, caption, hold, is_ink, is_narrating, open_playing, open_scrubbed }

with test_tabs

test "the timeline and the arrow keys scrub" {
  set_time_limit(2m)
  tab = open_playing("/?seed=6")
  tab.type("Time", "5600")
  expect tab.is_visible("Spoonfuls: 1")
  tab.resize(800, 600)
  tab.press_in("Time", "right")
  expect tab.is_visible("Spoonfuls: 2") and tab.value("Time") == "6100"
}

test "I crosses the moment of truth, the left arrow scrubs back, H hurries and N skips" {
  set_time_limit(2m)
  tab = open_playing("/?seed=6")
  tab.press("i")
  wait(2s)
  expect tab.value("Time") == "85000"
  tab.press("left")
  expect tab.value("Time") == "84500"
  tab.press("h")
  expect tab.attribute("Hurry", "aria-pressed") == "true"
  tab.press("n")
  expect tab.value("Seed") == "7"
}

test "the arrows stop at each end of a tunnel, and don't go on to another" {
  set_time_limit(2m)
  tab = open_scrubbed(200)
  for _ in 0..2 {
    tab.press_in("Play", "left")
    expect tab.value("Time") == "0"
  }

  tab.type("Time", "97800")
  for _ in 0..2 { tab.press_in("Play", "right") }
  wait(2s)
  expect (tab.value("Seed"), tab.value("Time")) == ("30", "98000") and tab.is_visible("Play")
}

test "I jumps to the breakthrough and glides on, and a second I turns it back" {
  set_time_limit(2m)
  tab = open_scrubbed(10_000)
  tab.press("i")
  expect tab.value("Time") == "72000"
  wait(1s)
  expect tab.value("Time") == "80000"
  tab.press("i")
  wait(500ms)
  expect tab.value("Time") == "76000"
  wait(2s)
  expect tab.value("Time") == "72000" and caption(tab) == "He can taste the salt. One last push…"
}

test "Hurry carries over to the next tunnel, but doesn't speed up a glide" {
  set_time_limit(2m)
  tab = open_playing("/?seed=30")
  tab.resize(1100, 760)
  for key in ["h", "n"] { tab.press(key) }
  wait(2s)
  expect (tab.value("Seed"), tab.value("Time")) == ("31", "8000")
  expect tab.attribute("Hurry", "aria-pressed") == "true"
  tab.press("i")
  wait(1s)
  expect tab.value("Time") == "80000"
}

test "K during a glide plays on from there" {
  set_time_limit(2m)
  tab = open_scrubbed(10_000)
  tab.press("i")
  wait(500ms)
  tab.press("k")
  wait(1s)
  expect tab.value("Time") == "77000" and tab.is_visible("Pause")
}

test "after a click has paused it, the I key shows the whole laundry" {
  set_time_limit(3m)
  (viewer, sun) = (Viewer(6, 70_000), Layout(6).sky.light)
  viewer.tab.set_gpu_drawing(false)
  viewer.tab.press("k")
  viewer.point_at(sun.point(-14, -4))
  viewer.tab.pointer_down()
  viewer.tab.pointer_up()
  viewer.tab.press("i")
  wait(750ms)
  viewer.tab.set_gpu_drawing(true)
  wait(1s)
  expect viewer.finds(sun.point(-14, -8), is_ink)
  expect caption(viewer.tab) == "It's the prison laundry."
}

test "Escape closes a tooltip, though it's also a shortcut" {
  set_time_limit(3m)
  tab = open_playing("/?seed=6")
  tab.hover("Break through")
  wait(2s)
  expect tab.count(role(:tooltip)) == 1
  tab.press("escape")
  wait(1s)
  expect tab.count(role(:tooltip)) == 0
}

// ## Pointing with Shift and the arrows

test "Shift and an arrow pause and point, which lifts the ink in the middle of the picture" {
  set_time_limit(3m)
  (viewer, cabinet) = (Viewer(6, last_ink), Layout(6).sky.light.point(-14, -4))
  expect viewer.finds(cabinet, is_ink)
  viewer.tab.press("k")
  viewer.tab.press("shift+up")
  wait(500ms)
  expect viewer.tab.is_visible("Play") and not viewer.finds(cabinet, is_ink)
  viewer.tab.press("escape")
  wait(500ms)
  expect viewer.finds(cabinet, is_ink) and is_narrating(viewer.tab)
}

test "the keys reach each corner and figure, and find what the mouse does there" {
  set_time_limit(8m)
  (viewer, layout) = (Viewer(6, last_ink), Layout(6))
  viewer.tab.set_gpu_drawing(false)
  corners: List<Vec2> = [vec2(4, 4), vec2(156, 4), vec2(4, 78), vec2(156, 78)]
  figures = [
    layout.sky.light.point(0, 20),
    layout.village.point(0, -15),
    layout.fleet.point(0, -18),
    layout.lighthouse.point(0, -36),
  ]

  var found = Set<Text>()
  for spot in corners + figures {
    steps = ((spot - vec2(80, 40)) / 2).map(count => count.round())
    viewer.point_at(vec2(80, 40) + steps * 2)
    by_mouse = caption(viewer.tab)
    viewer.tab.hover("Seed")
    for (key, count) in [
      ("right", steps.x),
      ("left", -steps.x),
      ("down", steps.y),
      ("up", -steps.y),
    ] {
      for _ in 0..count.to_int_clamped(0, 99) { viewer.tab.press("shift+{key}") }
    }

    expect caption(viewer.tab) == by_mouse and viewer.tab.value("Time") == "85000"
    found.add(by_mouse)
  }

  expect found.size == 6
}

test "on the bare canvas, a dot shows where the keys point" {
  set_time_limit(3m)
  viewer = Viewer(6, 6000)
  bare = viewer.color(vec2(78, 40))
  viewer.tab.press("shift+left")
  wait(500ms)
  expect viewer.color(vec2(78, 40)).b > bare.b + 20
}

// ## Held keys

test "a held N goes on by one tunnel, and so does each press after it" {
  set_time_limit(4m)
  tab = open_playing("/?seed=30")
  hold(tab, "n", 29)
  expect tab.value("Seed") == "31" and tab.is_visible("Pause")
  for _ in 0..2 { tab.press("n") }
  expect tab.value("Seed") == "33"
}

test "a held K, H or I doesn't undo itself" {
  set_time_limit(4m)
  key = each("k", "h", "i")
  tab = open_playing("/?seed=30")
  hold(tab, key, 3)
  wait(2s)
  expect tab.value("Time") == (if key == "k" { "0" } else if key == "h" { "8000" } else { "85000" })
  expect tab.is_visible("Play") == (key != "h")
}

test "a held arrow goes on scrubbing" {
  set_time_limit(2m)
  tab = open_playing("/?seed=30")
  tab.type("Time", "10000")
  tab.focus("Play")
  hold(tab, "right", 3)
  expect tab.value("Time") == "12000"
}

// What the page shows after some keys, starting from a spot where one step in any direction is
// still the village, and sixteen aren't.
fn after_keys(tab: BrowserTab, keys: fn()) -> Text {
  tab.visit("/?seed=30")
  tab.type("Time", "72000")
  tab.press("shift+left")
  keys()
  tab.screen()
}

test "holding any shortcut is one press, unless it's an arrow, when each repeat is another" {
  set_time_limit(15m)
  tab = open_playing("/?seed=30")
  for command in commands {
    is_arrow = ["left", "right", "up", "down"].any(arrow => command.keys.ends_with(arrow))
    once = after_keys(tab, () => tab.press(command.keys))
    wanted = if is_arrow {
      after_keys(tab, () => for _ in 0..16 { tab.press(command.keys) })
    } else {
      once
    }

    expect after_keys(tab, () => hold(tab, command.keys, 15)) == wanted
    expect (wanted != once) == is_arrow
  }
}
