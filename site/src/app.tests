import test_tabs { BrowserTab, css, open_blank_tab, open_tab, wait }

with test_tabs

// These tests only read the page's words, so the GPU needn't draw.
fn open_playing(address: Str) -> BrowserTab {
  tab = open_blank_tab()
  tab.add_gpu()
  tab.set_frame_rate(4)
  tab.visit(address)
  tab.set_gpu_drawing(false)
  tab
}

fn caption(tab: BrowserTab) -> Text { tab.texts(css(".caption")).join("") }

test "a browser without a GPU is told so" {
  set_time_limit(2m)
  expect open_tab("/").is_visible("This page needs WebGPU.")
}

test "the story plays by itself, until it's paused" {
  set_time_limit(2m)
  tab = open_playing("/?seed=3")
  expect tab.is_visible("Almost the Seaside") and not tab.is_visible("Warmth")
  wait(4s)
  expect caption(tab) == "Warmth! That must be the sun." and tab.is_visible("Warmth")
  tab.click("Pause")
  paused_at = tab.value("Time")
  wait(2s)
  expect tab.value("Time") == paused_at and tab.is_visible("Play")
}

test "the timeline and the arrow keys scrub" {
  set_time_limit(2m)
  tab = open_playing("/?seed=3")
  tab.type("Time", "5600")
  expect tab.is_visible("Spoonfuls: 1")
  tab.press("right")
  expect tab.is_visible("Spoonfuls: 2") and tab.value("Time") == "6100"
}

test "the seed comes from the address, the next tunnel or its field" {
  set_time_limit(2m)
  tab = open_playing("/?seed=3")
  tab.click("Next tunnel")
  expect tab.value("Seed") == "4"
  tab.type("Time", "9000")
  tab.type("Seed", "12")
  tab.press("enter")
  expect tab.value("Seed") == "12" and tab.is_visible("Spoonfuls: 0")
}
