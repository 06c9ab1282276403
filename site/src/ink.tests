import ./path { origin }

test "something solid hides the lines behind it, but not those in front" {
  var pen = Pen()
  pen.line(origin.path("0,2 30,2"))
  pen.cover(origin.box(10, 0, 20, 10))
  pen.line(origin.path("0,8 30,8"))
  dashes = pen.dashes()
  spots = [vec2(5, 2), vec2(15, 2), vec2(25, 2), vec2(15, 8)]
  expect spots.map(at => dashes.any(dash => dash.coverage(at, 0.1) > 0.5))
    == [true, false, true, true]
  expect pen.lines == 2
}

test "lines are inked one after another, each from its start" {
  var pen = Pen()
  pen.line(origin.path("0,2 30,2"))
  pen.line(origin.path("30,8 0,8"))
  for dash in pen.dashes() {
    expected = if dash.from.y < 5 { dash.from.x / 30 } else { 2 - dash.from.x / 30 }
    expect F32(dash.due).is_near(72_001 + expected * 1000, 30)
  }
}
