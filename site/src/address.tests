// The address names the seed that's showing.
import test_tabs
import ./viewer { open_playing }

with test_tabs

test "after N, the address has the new seed, and a reload keeps it" {
  set_time_limit(2m)
  tab = open_playing("/?seed=30")
  tab.press("n")
  expect tab.address() == "/?seed=31"
  tab.reload()
  expect tab.value("Seed") == "31"
}
