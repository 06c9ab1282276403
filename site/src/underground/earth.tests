// As he leaves, the start of the next tunnel is drawn with this one's course.
test "every tunnel's earth looks the same at its start" (exit: u8, winding: u16, x: u8, depth: u8) {
  colors = [
    Tunnel { exit: 120, winding: 1 },
    Tunnel { exit: 95 + F32(exit % 40), winding: F32(winding % 1000) },
  ].map(course => {
    earth = Earth { course, cleared: course.cleared(0), light: course.position(0) }
    earth.color_at(vec2(seam + F32(x), height + F32(depth % 80) / 4))
  })

  expect colors[0] == colors[1]
}
