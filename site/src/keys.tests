// Keys that are held down.
import test_tabs { wait }
import ./viewer { hold, open_playing }

with test_tabs

test "a held N goes on by one tunnel, and so does each press after it" {
  set_time_limit(4m)
  tab = open_playing("/?seed=30")
  hold(tab, "n", 29)
  expect tab.value("Seed") == "31" and tab.is_visible("Pause")
  for _ in 0..2 { tab.press("n") }
  expect tab.value("Seed") == "33"
}

test "a held K, H or I doesn't undo itself" {
  set_time_limit(4m)
  key = each("k", "h", "i")
  tab = open_playing("/?seed=30")
  hold(tab, key, 3)
  wait(2s)
  expect tab.value("Time") == (if key == "k" { "0" } else if key == "h" { "8000" } else { "85000" })
  expect tab.is_visible("Play") == (key != "h")
}

test "a held arrow goes on scrubbing" {
  set_time_limit(2m)
  tab = open_playing("/?seed=30")
  tab.type("Time", "10000")
  tab.focus("Play")
  hold(tab, "right", 3)
  expect tab.value("Time") == "12000"
}
