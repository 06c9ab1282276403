// No colored stroke ever moves or changes, as the canvas's own pixels show.
import shading { Vec2, vec2 }
import test_tabs { TestColor }
import ./picture { Picture }
import ./schedule { breakthrough, last_ink, meeting }
import ./viewer { Viewer }

with test_tabs

fn sample_point(k: Int) -> Vec2 { vec2(7 + F32(k % 10) * 16, 5 + F32(k / 10) * 14) }

// The colors of a grid of points over the picture.
fn Viewer.samples(self) -> List<TestColor> { List.filled_by(60, k => @color(sample_point(k))) }

test "the ink leaves the paint as it was, and scrubbing back restores every color" {
  set_time_limit(4m)
  var viewer = Viewer(6, breakthrough)
  dream = viewer.samples()
  viewer.go_to(last_ink)
  ink = Picture(6).ink
  for k, color in viewer.samples() {
    if color != dream[k] {
      expect ink.any(dash => dash.coverage(sample_point(k), 0.7) > 0)
    }
  }

  viewer.go_to(breakthrough)
  expect viewer.samples() == dream
}

test "a moment looks the same whether he painted up to it, or it was scrubbed back to" {
  set_time_limit(4m)
  moment = meeting(2) + 1500
  var viewer = Viewer(6, 9000)
  for time in [12_000, 20_000, moment] { viewer.go_to(time) }
  painted = viewer.samples()
  viewer.go_to(breakthrough)
  expect viewer.samples() != painted
  viewer.go_to(moment)
  expect viewer.samples() == painted
}
