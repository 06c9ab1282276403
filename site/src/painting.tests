import ./path { Place }

const middle = Place { at: vec2(40, 40) }

fn red_ring() -> List<Stroke> {
  var painting = Painting(Dice(1, 0))
  hole = middle.circle(0, 0, 4)
  painting.fill(middle.circle(0, 0, 12), medium, _ => rgb(1, 0, 0), _ => 0, around: hole)
  painting.strokes
}

test "a fill stays inside its shape, and out of what it's painted around" {
  for stroke in red_ring() {
    at = middle.local(stroke.at)
    expect 3.5 < at.length() < 12.2 and 3 < (at + stroke.reach).length() < 13
    expect stroke.color.r > 0.7 and stroke.color.g == 0
  }
}

test "a fill leaves no bare patch" {
  strokes = red_ring()
  for at in middle.circle(0, 0, each(5, 8, 11)).points {
    expect strokes.any(stroke => (stroke.at - at).length() < 0.6)
  }
}

test "a ramp passes through its colors, and stops at its ends" {
  colors: List<u32> = [0xff0000, 0x00ff00, 0x0000ff]
  expect ramp(colors, -3) == rgb(1, 0, 0) and ramp(colors, 9) == rgb(0, 0, 1)
  expect ramp(colors, 0.75) == rgb(0, 0.5, 0.5)
}
