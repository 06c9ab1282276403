import ./harbor/layout { Layout }
import ./schedule { breakthrough, meeting }
import ./underground/pose { pose_at }

test "each part of the harbor traces back to its own clue, once it has been painted" {
  set_time_limit(2m)
  (picture, harbor) = (Picture(6), Layout(6))
  parts = [
    harbor.sky.light.at,
    harbor.sky.light.point(0, 20),
    harbor.village.point(0, -15),
    harbor.fleet.point(0, -18),
    harbor.palm.point(0, -3),
    harbor.lighthouse.point(0, -36),
  ]

  for hope, part in parts {
    expect hope_at(picture, part, breakthrough) == hope
    expect hope_at(picture, part, meeting(hope)) != hope
  }

  expect hope_at(picture, vec2(80, 95), breakthrough) is none
}

test "a trail runs in the clue's color, from where he met it to the pointer" {
  set_time_limit(2m)
  picture = Picture(u32(each(0..3)))
  for hope, clue in picture.clues {
    // Nothing covers a hope's last stroke until he starts on the next.
    pointer = picture.strokes[picture.plan.strokes_before(hope + 1) - 1].at
    trail = blobs(picture, pointer, meeting(hope) + 12_000)
    face = picture.tunnel.position(meeting(hope)) + pose_at(meeting(hope) + 1000).head
    expect (trail[0].from - face).length() < 5.5
    expect (trail[trail.size - 1].from - pointer).length() < 0.01
    expect trail.all(blob => blob.color == srgb(clue.color))
  }

  expect blobs(picture, vec2(80, 40), 0).is_empty()
    and blobs(picture, none, breakthrough).is_empty()
}

test "there's no hope in the stone floor, or past where the first stroke ran dry" {
  set_time_limit(2m)
  picture = Picture(6)
  first = picture.strokes[0]
  (at, time) = each((vec2(80, 80.3), breakthrough), (first.at + first.reach * 0.98, 6700))
  expect hope_at(picture, at, time) is none
}
