import ./harbor/layout { Layout }
import ./schedule { breakthrough, meeting }
import ./stroke { Stroke }
import ./underground/pose { pose_at }

test "each part of the harbor traces back to its own clue, once it has been painted" {
  set_time_limit(2m)
  (picture, harbor) = (Picture(6), Layout(6))
  parts = [
    harbor.sky.light.at,
    harbor.sky.light.point(0, 20),
    harbor.village.point(0, -15),
    harbor.fleet.point(0, -18),
    harbor.palm.point(0, -3),
    harbor.lighthouse.point(0, -36),
  ]

  for hope, part in parts {
    expect figure_at(picture, part, breakthrough)?.hope == hope
    expect figure_at(picture, part, meeting(hope))?.hope != hope
  }

  expect figure_at(picture, vec2(80, 95), breakthrough) is none
}

test "a trail runs in the clue's color, from where he met it to the pointer" {
  set_time_limit(2m)
  picture = Picture(u32(each(0..3)))
  for hope, clue in picture.clues {
    // Nothing covers a hope's last stroke until he starts on the next.
    pointer = picture.strokes[picture.plan.strokes_before(hope + 1) - 1].at
    trail = blobs(picture, pointer, meeting(hope) + 12_000)
    face = picture.tunnel.position(meeting(hope)) + pose_at(meeting(hope) + 1000).head
    expect (trail[0].from - face).length() < 5.5
    expect (trail[trail.size - 1].from - pointer).length() < 0.01
    expect trail.all(blob => blob.color == srgb(clue.color))
  }

  expect blobs(picture, vec2(80, 40), 0).is_empty()
    and blobs(picture, none, breakthrough).is_empty()
}

test "there's no hope in the stone floor, or past where the first stroke ran dry" {
  set_time_limit(2m)
  picture = Picture(6)
  first = picture.strokes[0]
  (at, time) = each((vec2(80, 80.3), breakthrough), (first.at + first.reach * 0.98, 6700))
  expect figure_at(picture, at, time) is none
}

test "pointing forgives a near miss, and no more" {
  set_time_limit(2m)
  picture = Picture(6)
  first = picture.strokes[0]
  side = first.reach.normalize_or_zero().perpendicular()
  (near, far) =
    (first.at + side * (first.radius * 1.5), first.at + side * (first.radius * 1.5 + 0.6))
  expect figure_at(picture, near, 6700) is none and figure_near(picture, near, 6700)?.hope == 0
  expect figure_near(picture, far, 6700) is none
}

// ## A plain model of what the viewer sees

fn drawn_opacity(stroke: Stroke, at: Vec2) -> F32 {
  offset = at - stroke.at
  if offset.max_abs_component() > 8 { return 0 }
  quad = stroke.quad()
  along = offset.dot(quad.across) / quad.across.length_squared()
  across = offset.dot(quad.down) / quad.down.length_squared()
  if along.abs() > 1 or across.abs() > 1 { 0 } else { stroke.color_at(vec2(along, across), 0.02).a }
}

// How much of the color at a point comes from each hope. The rest is bare.
fn shares(picture: Picture, at: Vec2, time: Time) -> List<F32> {
  var parts = List.filled(hope_count, F32(0))
  if not (0 < at.x < 160 and 0 < at.y < 80) { return parts }
  landed = picture.plan.landed(time)
  for hope in 0..hope_count {
    for k in picture.plan.strokes_before(hope)..min(picture.plan.strokes_before(hope + 1), landed) {
      opacity = drawn_opacity(picture.strokes[k], at)
      if opacity == 0 { continue }
      for edit part in parts { part *= 1 - opacity }
      parts[hope] += opacity
    }
  }

  parts
}

test "pointing names the hope whose paint shows there, and none where it's bare" {
  set_time_limit(5m)
  (picture, time) = (Picture(u32(each(6..9))), each(8500, breakthrough))
  var painted = 0, bare = 0
  for k in 0..1000 {
    at = vec2(F32(k % 40) * 4.11 - 0.15, F32(k / 40) * 3.33 + 0.4)
    parts = shares(picture, at, time)
    if parts.find_where(part => part > 0.9) is some(hope) {
      expect figure_at(picture, at, time)?.hope == hope
      painted += 1
    } else if parts.sum() < 0.1 {
      expect figure_at(picture, at, time) is none
      bare += 1
    }
  }

  expect painted > 0 and bare > 0 and painted + bare > 900
}
