test "the playhead plays, hurries and pauses" {
  var playhead = Playhead { seed: 7 }
  playhead.advance(100)
  playhead.is_hurried = true
  playhead.advance(100)
  playhead.play_or_pause()
  playhead.advance(100)
  expect playhead.time == 500
}

test "scrubbing stops at the end of a tunnel, and playing goes on to the next" {
  var playhead = Playhead { seed: 7 }
  playhead.scrub_to(ending + 999)
  playhead.advance(16)
  expect (playhead.seed, playhead.time) == (7, ending)
  playhead.play_or_pause()
  playhead.advance(16)
  expect playhead == Playhead { seed: 8 }
}

test "a flip from anywhere comes to rest on the other side of the ink, in under two seconds" (
  time: Time,
) {
  var playhead = Playhead { seed: 7, time }
  playhead.flip()
  for _ in 0..19 { playhead.advance(100) }
  expect playhead.time == (if time <= breakthrough { last_ink } else { breakthrough })
  expect playhead.motion == :paused
}

test "pointing by keyboard stops at the edges of the picture" {
  var playhead = Playhead { seed: 7 }
  for (heading, corner) in [(vec2(1, 1), vec2(160, 80)), (vec2(-1, -1), vec2(0, 0))] {
    for _ in 0..100 { playhead.point_toward(heading) }
    expect playhead.motion == :pointing(corner)
  }
}
