// The buttons and the timeline.
import test_tabs { BrowserTab, css, wait }
import ./viewer { caption, click_slowly, open_playing, open_scrubbed }

with test_tabs

test "one button crosses the moment of truth in both directions" {
  set_time_limit(2m)
  tab = open_playing("/?seed=6")
  tab.click("Break through")
  wait(2s)
  expect tab.value("Time") == "85000"
  tab.click("Lift the ink")
  wait(2s)
  expect tab.value("Time") == "72000" and caption(tab) == "He can taste the salt. One last push…"
}

test "a button does what it said when it was pressed, though the story changes its label" {
  set_time_limit(3m)
  (time, label, stop) = each((71_900, "Break through", 85_000), (97_900, "Lift the ink", 72_000))
  tab = open_playing("/?seed=30")
  tab.type("Time", "{time}")
  tab.press("k")
  click_slowly(tab, label)
  wait(2s)
  expect tab.value("Time") == "{stop}"
}

test "a press that's dragged off a button is forgotten" {
  set_time_limit(3m)
  tab = open_playing("/?seed=30")
  tab.hover("Pause")
  tab.pointer_down()
  tab.point_at("Pause", 16.0, -40.0)
  tab.pointer_up()
  tab.press("k")
  tab.press_in("Play", "enter")
  expect tab.is_visible("Pause")
}

test "the timeline names a clue just as he meets it, and the caption has his guess" {
  set_time_limit(2m)
  tab = open_playing("/?seed=36")
  tab.type("Time", "45399")
  expect tab.is_visible("Flapping") and not tab.is_visible("A key")
  tab.type("Time", "45400")
  expect tab.is_visible("A key")
    and caption(tab) == "A little key. Beach huts, on a stretch of sand!"
}

test "the timeline's Ink mark spans the whole reveal" {
  set_time_limit(2m)
  tab = open_playing("/?seed=30")
  (whole, mark) = (tab.bounding_box(css(".timeline")), tab.bounding_box(css(".mark.ink")))
  expect tab.attribute("Time", "max") == "98000"
  expect ((mark.x - whole.x) / whole.width * 98_000).is_near(72_000, 20)
  expect (mark.width / whole.width * 98_000).is_near(13_000, 20)
}

// ## A press straight after typing a seed

fn type_over_30(typed: Int) -> BrowserTab {
  tab = open_playing("/?seed=30")
  tab.resize(1100, 760)
  tab.type("Seed", "{typed}")
  tab
}

test "Pause acts on a long seed that has just been typed over a short one" {
  set_time_limit(3m)
  tab = type_over_30(4_294_967_286)
  click_slowly(tab, "Pause")
  wait(2s)
  expect tab.address() == "/?seed=4294967286" and tab.is_visible("Play")
  expect tab.value("Time") == "250"
}

test "Next tunnel goes on from a long seed that has just been typed over a short one" {
  set_time_limit(3m)
  tab = type_over_30(4_294_967_286)
  click_slowly(tab, "Next tunnel")
  expect tab.address() == "/?seed=4294967287" and tab.is_visible("Pause")
}

test "Play plays a typed seed, though that has turned the button into Pause" {
  set_time_limit(3m)
  tab = open_playing("/?seed=30")
  tab.click("Pause")
  tab.type("Seed", "36")
  click_slowly(tab, "Play")
  expect tab.address() == "/?seed=36" and tab.is_visible("Pause")
}

test "a click on the timeline scrubs a typed seed" {
  set_time_limit(3m)
  tab = type_over_30(36)
  tab.click("Time")
  expect tab.address() == "/?seed=36" and tab.is_visible("Play")
  expect tab.value("Time").to_int() is some(48_000..=50_000)
}

// What each control has done two seconds after seed 36 has opened, whatever was showing before.
table Control   | target: Str     | address: Str | is_playing: Bool | earliest: Int | latest: Int {
  play          | "Play"          | "/?seed=36"  | true             | 2000          | 2000
  pause         | "Pause"         | "/?seed=36"  | false            | 0             | 0
  hurry         | "Hurry"         | "/?seed=36"  | true             | 8000          | 8000
  next_tunnel   | "Next tunnel"   | "/?seed=37"  | true             | 2000          | 2000
  break_through | "Break through" | "/?seed=36"  | false            | 85_000        | 85_000
  lift_the_ink  | "Lift the ink"  | "/?seed=36"  | false            | 72_000        | 72_000
  timeline      | "Time"          | "/?seed=36"  | false            | 48_000        | 50_000
}

test "every control does what it said to a typed seed, from any state, by mouse or finger" {
  set_time_limit(12m)
  is_finger = each(false, true)
  tab = open_playing("/?seed=30", has_touch: is_finger)
  for (time, is_playing) in [(9000, true), (9000, false), (80_000, true), (80_000, false)] {
    for control in Control.all {
      if tab.address() == "/?seed=36" { tab.press_in("Time", "n") }
      tab.type("Time", "{time}")
      if is_playing { tab.press("k") }
      if not tab.is_visible(control.target) { continue }

      tab.type("Seed", "36")
      if is_finger { tab.tap(control.target) } else { tab.click(control.target) }
      wait(2s)
      expect (tab.address(), tab.is_visible("Pause")) == (control.address, control.is_playing)
      expect tab.value("Time").to_int() is some(now) and control.earliest <= now <= control.latest
      if control == :hurry { tab.press("h") }
    }
  }
}

test "a tap on the picture pauses a typed seed, but one in the field leaves the entry open" {
  set_time_limit(3m)
  tab = open_playing("/?seed=30", has_touch: true)
  tab.type("Seed", "36")
  tab.tap("Seed")
  expect tab.address() == "/?seed=30" and tab.value("Seed") == "36"
  tab.tap(css("canvas"))
  expect tab.address() == "/?seed=36" and tab.is_visible("Play")
}

test "a drag on the picture scrubs a typed seed" {
  set_time_limit(3m)
  tab = open_scrubbed(10_000)
  tab.type("Seed", "36")
  tab.point_at(css("canvas"), 100.0, 130.0)
  tab.pointer_down()
  tab.point_at(css("canvas"), 650.0, 130.0)
  tab.pointer_up()
  expect tab.address() == "/?seed=36" and tab.value("Time") == "12000" and tab.is_visible("Play")
}
