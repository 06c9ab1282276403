// The page starts, plays by itself, and goes on from one tunnel to the next.
import shading { vec2 }
import test_tabs { BrowserTab, css, open_tab, wait }
import ./schedule { breakthrough, last_ink }
import ./viewer { Viewer, caption, open_playing }

with test_tabs

test "a browser without a GPU is told so" {
  set_time_limit(2m)
  expect open_tab("/").is_visible("This page needs WebGPU.")
}

test "the story plays by itself, until it's paused" {
  set_time_limit(2m)
  tab = open_playing("/?seed=6")
  expect tab.is_visible("Almost the Seaside") and not tab.is_visible("Warmth")
  wait(4s)
  expect caption(tab) == "Warmth! That must be the sun." and tab.is_visible("Warmth")
  tab.click("Pause")
  paused_at = tab.value("Time")
  wait(2s)
  expect tab.value("Time") == paused_at and tab.is_visible("Play")
}

test "he sighs, and starts another tunnel by himself" {
  set_time_limit(2m)
  tab = open_playing("/?seed=6")
  tab.type("Time", "91500")
  expect caption(tab) == "It's the prison laundry. He sighs."
  tab.click("Play")
  wait(1s)
  expect caption(tab) == "Still, he has always wanted to see the mountains."
  tab.click("Hurry")
  wait(2s)
  expect tab.value("Seed") == "7" and tab.texts(css("h1")) == ["Almost the Mountains"]
}

test "after the last seed too, he goes where he said that he would" {
  set_time_limit(2m)
  tab = open_playing("/?seed=4294967295")
  tab.type("Time", "97500")
  expect caption(tab) == "Still, he has always wanted to see the mountains."
  tab.click(each("Play", "Next tunnel"))
  wait(2s)
  expect tab.texts(css("h1")) == ["Almost the Mountains"] and tab.value("Seed") == "1"
}

fn timeline(tab: BrowserTab) -> Text {
  tab.type("Time", "72000")
  tab.texts(css(".mark")).join(", ")
}

test "on from the last seed, the mixes keep changing, and a reload gives the same picture" {
  set_time_limit(5m)
  var viewer = Viewer(4_294_967_295, breakthrough, window: (1100, 600))
  tab = viewer.tab
  tab.set_gpu_drawing(false)
  expect timeline(tab) == "Warmth, Sloshing, Clatter, A thud, Grit, A beam, Ink"
  for labels in [
    "Pale light, A draft, Flakes, Creaking, Pine, A carrot, Ink",
    "A glow, Green fluff, Apples, A roar, A hum, Straw, Ink",
    "Warmth, Sloshing, Clatter, Flapping, A key, A beam, Ink",
  ] {
    // Paint that lands while the GPU isn't drawing is never drawn, and the last picture is needed.
    tab.set_gpu_drawing(labels.starts_with("Warmth"))
    tab.press("n")
    expect timeline(tab) == labels
  }

  spots = List.filled_by(60, k => vec2(7 + F32(k % 10) * 16, 5 + F32(k / 10) * 14))
  viewer.go_to(last_ink)
  before = viewer.colors(spots)
  tab.reload()
  viewer.go_to(last_ink)
  expect tab.value("Seed") == "3" and viewer.colors(spots) == before
}
