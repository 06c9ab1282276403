import ./harbor/layout { Layout }
import ./schedule { breakthrough, meeting }

test "each part of the harbor traces back to its own clue, once it has been painted" {
  set_time_limit(2m)
  (picture, harbor) = (Picture(6), Layout(6))
  parts = [
    harbor.sky.light.at,
    harbor.sky.light.point(0, 20),
    harbor.village.point(0, -15),
    harbor.fleet.point(0, -18),
    harbor.palm.point(0, -3),
    harbor.lighthouse.point(0, -36),
  ]

  for hope, part in parts {
    expect hope_at(picture, part, breakthrough) == hope
    expect hope_at(picture, part, meeting(hope)) != hope
  }

  expect hope_at(picture, vec2(80, 95), breakthrough) is none
}
