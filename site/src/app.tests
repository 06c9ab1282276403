import test_tabs { css, open_blank_tab, open_tab, wait }

with test_tabs

test "a browser without a GPU is told so" {
  expect open_tab("/").is_visible("This page needs WebGPU.")
}

test "the canvas starts bare, and the sky is painted on it" {
  set_time_limit(2m)
  tab = open_blank_tab()
  tab.add_gpu()
  tab.resize(320, 200)
  tab.set_frame_rate(1)
  tab.visit("/")
  wait(3s)
  expect tab.color_at(css("canvas"), 100.0, 10.0).r > 220
  wait(12s)
  expect tab.color_at(css("canvas"), 100.0, 10.0).r < 150
}
