import ./schedule { ending }

test "in any window, every pane is in proportion, and the last has the prisoner in it" (
  wide: u16,
  tall: u16,
  time: Time,
) {
  (window, tunnel) = (vec2(F32(wide) + 1, F32(tall) + 1), Tunnel { exit: 120, winding: 1 })
  all = panes(window, tunnel, time)
  expect all.sum(pane => pane.size.y) == window.y
  for pane in all {
    expect pane.size.y >= 1
      and (pane.camera.size.y / pane.size.y / pane.pixel_size()).is_near(1, 0.001)
  }

  shown = all[all.size - 1].camera
  spot = (tunnel.position(time) - shown.top_left) / shown.size
  expect 0 < spot.x < 1 and 0 < spot.y <= 1
}

test "the old picture is out of sight before the next tunnel begins" {
  for pane in panes(vec2(2500, 900), Tunnel { exit: 120, winding: 1 }, ending) {
    expect pane.camera.top_left.x > width
  }
}

test "in any window, one tunnel ends past its picture, on the view that the next begins with" (
  wide: u16,
  tall: u16,
) {
  window = vec2(F32(wide) + 1, F32(tall) + 1)
  next = panes(window, Tunnel { exit: 105, winding: 5 }, 0)
  for k, pane in panes(window, Tunnel { exit: 120, winding: 1 }, ending) {
    expect pane.camera.top_left.x > width
    jump = pane.camera.top_left - vec2(canvas_pitch, 0) - next[k].camera.top_left
    expect jump.length() < 0.01 and pane.camera.size == next[k].camera.size
  }
}
