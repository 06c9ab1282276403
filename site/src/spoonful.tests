import ./picture { Picture }

test "every stroke is one spoonful, which flies from the spoon and lands on schedule" {
  set_time_limit(2m)
  picture = Picture(u32(each(6..9)))
  spoonfuls = throw_all(picture.strokes, picture.plan, picture.tunnel)
  expect spoonfuls.map(spoonful => spoonful.stroke) == picture.strokes
  for number, spoonful in spoonfuls {
    thrown = spoonful.thrown_at.to_int_clamped()
    expect picture.plan.landed(thrown + 999) <= number < picture.plan.landed(thrown + 1000)

    (leaving, landing) = (spoonful.in_flight(F32(thrown)), spoonful.in_flight(F32(thrown + 1000)))
    expect (leaving.at - picture.tunnel.position(thrown)).length() < 12
    expect (landing.at - spoonful.stroke.at).length() < 0.001
    expect (landing.reach - spoonful.stroke.reach).length() < 0.001
  }
}
