// The button that acts is the one that was pressed.
import test_tabs { BrowserTab, wait }
import ./viewer { open_playing }

with test_tabs

fn type_over_30(typed: Int) -> BrowserTab {
  tab = open_playing("/?seed=30")
  tab.resize(1100, 760)
  tab.type("Seed", "{typed}")
  tab
}

// Holds the mouse down for a quarter of a second, on the middle of a small button.
fn click_slowly(tab: BrowserTab, control: Str) {
  tab.point_at(control, 16.0, 16.0)
  tab.pointer_down()
  wait(250ms)
  tab.pointer_up()
}

test "Pause acts on a long seed that has just been typed over a short one" {
  set_time_limit(3m)
  tab = type_over_30(4_294_967_286)
  click_slowly(tab, "Pause")
  wait(2s)
  expect tab.address() == "/?seed=4294967286" and tab.is_visible("Play")
  expect tab.value("Time") == "250"
}

test "and so does Next tunnel" {
  set_time_limit(3m)
  tab = type_over_30(4_294_967_286)
  click_slowly(tab, "Next tunnel")
  expect tab.address() == "/?seed=4294967287" and tab.is_visible("Pause")
}

test "Play plays a typed seed, though that has turned the button into Pause" {
  set_time_limit(3m)
  tab = open_playing("/?seed=30")
  tab.click("Pause")
  tab.type("Seed", "36")
  click_slowly(tab, "Play")
  expect tab.address() == "/?seed=36" and tab.is_visible("Pause")
}

test "a click on the timeline scrubs a typed seed" {
  set_time_limit(3m)
  tab = type_over_30(36)
  tab.click("Time")
  expect tab.address() == "/?seed=36" and tab.is_visible("Play")
  expect tab.value("Time").to_int() is some(48_000..=50_000)
}
