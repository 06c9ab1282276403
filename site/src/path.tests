const mirrored = Place { at: vec2(10, 20), size: 2, facing: -1 }

test "a path is moved, scaled and mirrored by its place" {
  expect mirrored.path("0,0 3,-1.5 Z").points == [vec2(10, 20), vec2(4, 17), vec2(10, 20)]
  expect mirrored.local(vec2(4, 17)) == vec2(3, -1.5)
}

test "a curve goes halfway to its control point" {
  expect origin.path("0,0 Q 4,8 8,0").bounds() == (vec2(0, 0), vec2(8, 4))
}

test "depth is the distance to the nearest side, and is negative outside" {
  notched = origin.path("0,0 10,0 10,10 6,10 6,4 4,4 4,10 0,10")
  expect [vec2(1, 5), vec2(5, 8), vec2(13, 14)].map(at => notched.depth(at)) == [1, -1, -5]
}

test "subdividing keeps the corners, and drops a repeated point" {
  points = origin.path("0,0 2,0 2,0 2,1").subdivided(1)
  expect points == [vec2(0, 0), vec2(1, 0), vec2(2, 0), vec2(2, 1)]
}

test "a turned path is turned first, and then placed" {
  end = mirrored.turned_path(tau / 4, "0,0 3,1").points[1]
  expect (end - vec2(12, 26)).length() < 0.001
}

test "a ring goes in and back at each spoke, and isn't mirrored" {
  ring = mirrored.spoked_ring(4, step => step == 1, inner: 0.5, outer: 3, start: tau / 4)
  wanted = origin.path("10,26 4,20 9,20 4,20 10,14 16,20 Z").points
  expect ring.points.size == wanted.size
  for k, at in ring.points { expect (at - wanted[k]).length() < 0.001 }
}
