import ../schedule { ending, first_scoop, meeting }

const tunnel = Tunnel { exit: 119, winding: 2 }

test "he never jumps, and is never inside the earth" {
  for time in 10..=ending by 10 {
    (before, now) = (tunnel.position(time - 10), tunnel.position(time))
    expect (now - before).length() < 0.6 and now.x >= before.x - 0.001
    expect now.x <= tunnel.cleared(time).x + 0.001
  }
}

test "the shaft isn't begun until he has reached its foot" {
  for time in 0..=first_scoop(hope_count - 1) by 100 {
    expect tunnel.cleared(time).y == drain_floor
  }
}

test "he stays at each clue while he notices it" {
  hope = each(0..hope_count)
  for time in [meeting(hope), first_scoop(hope)] {
    expect tunnel.position(time).x.is_near(11 + 18 * F32(hope), 0.01)
  }
}

test "he leaves one canvas just where he enters the next" {
  next = Tunnel { exit: 105, winding: 5 }
  expect tunnel.position(ending) - vec2(canvas_pitch, 0) == next.position(0)
}
