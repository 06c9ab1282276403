// The address names the seed that's showing.
import test_tabs { css, wait }
import ./viewer { enter_seed, open_playing }

with test_tabs

test "after N, the address has the new seed, and a reload keeps it" {
  set_time_limit(2m)
  tab = open_playing("/?seed=30")
  tab.press("n")
  expect tab.address() == "/?seed=31"
  tab.reload()
  expect tab.value("Seed") == "31"
}

type Change = key | button | play_out | field

test "however the seed changes, the address follows, and the focus and the history stay put" {
  set_time_limit(4m)
  tab = open_playing("/?seed=9")
  tab.visit("/?seed=30")
  for (change, seed) in [
    (Change.key, 31),
    (Change.play_out, 32),
    (Change.button, 33),
    (Change.field, 500),
  ] {
    tab.type("Time", "97500")
    control = match change {
      :key => "Hurry"
      :play_out => "Time"
      :button => "Next tunnel"
      :field => "Seed"
    }

    match change {
      :key => tab.press_in(control, "n")
      :play_out => tab.press_in(control, "k")
      :button => tab.press_in(control, "enter")
      :field => enter_seed(tab, "{seed}")
    }

    wait(2s)
    expect tab.address() == "/?seed={seed}" and tab.value("Seed") == "{seed}"
    expect tab.is_focused(control)
    expect tab.value("Time") == (if change == :play_out { "1250" } else { "2000" })
  }

  tab.back()
  expect tab.address() == "/?seed=9" and tab.value("Seed") == "9"
}

test "a seed that the field refuses leaves the address alone" {
  set_time_limit(3m)
  tab = open_playing("/?seed=30")
  for typed in ["500", "abc", "-1", "4294967296", ""] {
    enter_seed(tab, typed)
    expect tab.address() == "/?seed=500"
  }

  tab.reload()
  expect tab.value("Seed") == "500" and tab.texts(css("h1")) == ["Almost the Orchard"]
}

test "with no valid seed, the address gets the harbor that the page picks" {
  set_time_limit(4m)
  tab = open_playing(each("/", "/?seed=abc", "/?seed=4294967296"))
  expect tab.texts(css("h1")) == ["Almost the Seaside"]
  expect tab.address() == "/?seed={tab.value("Seed")}"
}

test "after the last seed, the address has 1" {
  set_time_limit(2m)
  tab = open_playing("/?seed=4294967295")
  tab.press("n")
  expect tab.address() == "/?seed=1"
}

test "a change of seed keeps the rest of the address" {
  set_time_limit(2m)
  tab = open_playing("/?seed=30&from=mail#top")
  tab.press("n")
  expect tab.address() == "/?seed=31&from=mail#top"
}

test "going back over a fragment doesn't bring back an old seed's address" {
  set_time_limit(2m)
  tab = open_playing("/?seed=30")
  tab.visit("/?seed=30#top")
  tab.press("n")
  tab.back()
  expect tab.address() == "/?seed=31" and tab.value("Seed") == "31"
}
