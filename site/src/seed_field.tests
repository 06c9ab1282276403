// What's typed in the Seed field, while the story goes on.
import test_tabs { BrowserTab, wait }
import ./viewer { open_playing }

with test_tabs

// Seed 30's tunnel ends, and 31's begins, just after this has been typed.
fn type_as_tunnel_ends(typed: Str) -> BrowserTab {
  tab = open_playing("/?seed=30")
  tab.type("Time", "96000")
  tab.click("Play")
  tab.type("Seed", typed)
  wait(3s)
  expect tab.is_visible("Almost the Mountains") and tab.address() == "/?seed=31"
  expect tab.value("Seed") == typed
  tab
}

fn is_on(tab: BrowserTab, seed: Int) -> Bool {
  tab.value("Seed") == "{seed}" and tab.address() == "/?seed={seed}"
}

test "digits outlast the end of a tunnel, and after Enter the field follows the seed again" {
  set_time_limit(3m)
  tab = type_as_tunnel_ends("12")
  for key in ["3", "0", "enter"] { tab.press(key) }
  expect is_on(tab, 1230)
  wait(99s)
  expect is_on(tab, 1231) and tab.is_focused("Seed")
}

test "so do digits that are the same as the seed that they replaced" {
  set_time_limit(2m)
  tab = type_as_tunnel_ends("30")
  for key in ["5", "enter"] { tab.press(key) }
  expect is_on(tab, 305)
}

test "the seed that has just ended, or just begun, opens from its start as any other does" {
  set_time_limit(4m)
  (seed, key) = (each(30, 31), each("enter", "shift+tab"))
  tab = type_as_tunnel_ends("{seed}")
  tab.press(key)
  expect is_on(tab, seed) and tab.value("Time") == "0"
}

test "text that outlasts a tunnel can still be refused" {
  set_time_limit(2m)
  tab = type_as_tunnel_ends("12x")
  tab.press("enter")
  expect tab.is_visible("Seed: This isn't valid.") and tab.value("Seed") == "12x"
  tab.press("shift+tab")
  expect is_on(tab, 31)
}

test "typing the seed that's showing doesn't restart it" {
  set_time_limit(2m)
  tab = open_playing("/?seed=30")
  tab.type("Time", "9000")
  for key in ["enter", "shift+tab"] {
    tab.type("Seed", "30")
    tab.press(key)
    expect is_on(tab, 30) and tab.value("Time") == "9000"
  }
}
