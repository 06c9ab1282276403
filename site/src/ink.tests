import ./path { origin }
import ./scenes { ink_of }

test "something solid hides the lines behind it, but not those in front" {
  var pen = Pen()
  pen.line(origin.path("0,2 30,2"))
  pen.cover(origin.box(10, 0, 20, 10))
  pen.line(origin.path("0,8 30,8"))
  dashes = ink_of(pen)
  spots = [vec2(5, 2), vec2(15, 2), vec2(25, 2), vec2(15, 8)]
  expect spots.map(at => dashes.any(dash => dash.coverage(at, 0.1) > 0.5))
    == [true, false, true, true]
  expect pen.lines == 2
}

test "lines are inked one after another, each from its start" {
  var pen = Pen()
  pen.line(origin.path("0,2 30,2"))
  pen.line(origin.path("30,8 0,8"))
  for dash in ink_of(pen) {
    expected = if dash.from.y < 5 { dash.from.x / 30 } else { 2 - dash.from.x / 30 }
    expect F32(dash.due).is_near(72_001 + expected * 1000, 30)
  }
}

test "a nearer pen hides what's behind it, though its hope is inked sooner" {
  var far = Pen(), near = Pen(), drawing = Drawing()
  far.line(origin.path("0,2 30,2"))
  near.outline(origin.box(10, 0, 20, 10))
  drawing.add(far, hope: 3)
  drawing.add(near, hope: 1)
  dashes = drawing.dashes()
  turns = [vec2(5, 2), vec2(15, 2), vec2(15, 10)].map(at => {
    dash = try dashes.first_where(piece => piece.coverage(at, 0.1) > 0.5)
    turn_at(dash.due)
  })

  expect turns == [3, none, 1] and drawing.lines == 2
}
