// What's high in every dream's sky: a patch of blue that's a barred window, a long cloud that's the
// laundry's sign, streaks of cloud that are prison stripes, and birds that are coat hangers.
import shading { Rgb, Vec2, abs, srgb, vec2 }
import ./dice { Dice }
import ./hope { Hope }
import ./laundry/floor { ceiling }
import ./number { digit_count }
import ./painting { Brush, ramp, wander, width }
import ./path { Path, Place }
import ./sky { circling, soft_box }

// `tint` is the color that the light gives to the clouds.
pub data Overhead { window: Place, sign: Place, uniforms: Place, birds: Place, tint: u32 }

// The room that the window, the sign, the uniforms and the birds each need.
const widths: List<F32> = [22, 44, 46, 24]

pub fn Overhead.new(edit dice: Dice, tint: u32) -> Overhead {
  middles = dice.arrange(widths, 4, width - 4)
  Overhead.at(middles, edit dice, tint)
}

// Leaves a gap for something else to hang through, and also returns the middle of that.
pub fn Overhead.with_gap(edit dice: Dice, tint: u32) -> (Overhead, F32) {
  middles = dice.arrange(widths + [7], 4, width - 4)
  (Overhead.at(middles[..4], edit dice, tint), middles[4])
}

fn Overhead.at(middles: [F32], edit dice: Dice, tint: u32) -> Overhead {
  places = middles.map(x => Place { at: vec2(x, dice.between(8.5, 10)) })
  uniforms = Place { ..places[2], facing: dice.facing() }
  Overhead { window: places[0], sign: places[1], uniforms, birds: places[3], tint }
}

// The window holds the only real sky in the picture.
pub fn Overhead.tint_sky(self, at: Vec2, color: Rgb) -> Rgb {
  color.mix(srgb(0xb8ecff), soft_box(@window.local(at), vec2(8, 5), 4) * 0.45)
}

pub spec fn cloud_lines(seed: u32) -> Int { window_lines + sign_lines + uniform_lines(seed) }

pub fn Overhead.add_clouds(self, edit hope: Hope) {
  claim hope.pen.lines == old hope.pen.lines + cloud_lines(old hope.seed)

  draw_window(edit hope, @window)
  hope.add_part(:cloud, (edit cloud) => {
    paint_cumulus(edit cloud, @sign, @tint)
    draw_sign(edit cloud, @sign)
  })

  hope.add_part(:streaks, (edit streaks) => add_uniforms(edit streaks, @uniforms, @tint))
}

const window_lines = 1

fn draw_window(edit hope: Hope, window: Place) {
  claim hope.pen.lines == old hope.pen.lines + window_lines

  frame = "-8,5 -9.4,5 -9.4,6.3 9.4,6.3 9.4,5 -8,5 -8,-4 Q 0,-7.4 8,-4 8,5"
  bars = "4.8,5 4.8,-5 4.8,5 1.6,5 1.6,-5.6 1.6,5 -1.6,5 -1.6,-5.6 -1.6,5 -4.8,5 -4.8,-5"
  hope.pen.line(window.path("{frame} {bars} -4.8,0 -8,0 8,0"), nib: :bold)
}

fn paint_cumulus(edit hope: Hope, cloud: Place, tint: u32) {
  brush = Brush { size: 0.9, length: 2.6, spill: 0.8, scatter: 1.4, variety: 0.05 }
  colors = [0xffffff, 0xfff6e4, 0xffe6d6, tint]
  hope.paint.fill(
    cloud.oval(0, 2.4, 22, 1.7),
    brush,
    at => ramp(colors, cloud.local(at).y / 4.5),
    _ => 0,
  )
  for puff in -3..=3 {
    radius = hope.dice.between(3.6, 5.2) - abs(F32(puff)) * 0.55
    center = cloud.part(F32(puff) * 4.9, 3.2 - radius * 0.85)
    hope.paint.fill(
      center.oval(0, 0, radius, radius * 0.85),
      brush,
      at => ramp(colors, cloud.local(at).y / 8 + 0.45 + wander(at, 3, 2) * 0.2),
      at => circling(center.point(0, radius), at),
    )
  }
}

const letters: List<Str> = [
  "0,0 0,5 3,5",
  "0,5 1.6,0 3.2,5 2.7,3.4 0.5,3.4",
  "0,0 0,3.4 Q 0,5 1.6,5 Q 3.2,5 3.2,3.4 3.2,0",
  "0,5 0,0 3.2,5 3.2,0",
  "0,0 0,5 Q 3.3,5 3.3,2.5 Q 3.3,0 0,0",
  "0,5 0,0 Q 3,0 3,1.4 Q 3,2.8 0.4,2.8 3.2,5",
  "0,0 1.6,2.6 1.6,5 1.6,2.6 3.2,0",
]

// The board, and each letter.
const sign_lines = 1 + letters.size

fn draw_sign(edit hope: Hope, sign: Place) {
  claim hope.pen.lines == old hope.pen.lines + sign_lines

  hope.pen.cover(sign.box(-18, -4, 18, 4))
  hope.pen.line(hung(sign.path("-14,-4 -18,-4 -18,4 18,4 18,-4 -14,-4 14,-4")))
  for k, letter in letters {
    hope.pen.line(sign.part(F32(k) * 4.65 - 15.4, -2.5).path(letter), nib: :bold)
  }
}

// Ties both ends of a line to the ceiling.
fn hung(path: Path) -> Path {
  var points = path.points
  points.insert(0, vec2(points[0].x, 1))
  points.push(vec2(points[points.size - 1].x, 1))
  Path { points }
}

// The rope, the shirt, the trousers and each digit.
spec fn uniform_lines(seed: u32) -> Int { 3 + digit_count(seed) }

fn add_uniforms(edit hope: Hope, line: Place, tint: u32) {
  claim hope.pen.lines == old hope.pen.lines + uniform_lines(old hope.seed)

  hope.pen.line(hung(line.path("-23,-7.4 Q 0,-2.4 23,-7.4")), nib: :thin)
  shirt = "-2,0 Q 0,2.4 2,0 4.4,0 8.6,3.2 6.8,5.2"
    + " 4.4,3.6 4.6,10.6 -4.6,10.6 -4.4,3.6 -6.8,5.2 -8.6,3.2 -4.4,0 Z"
  trousers = "-3.8,1.3 -3.6,0 3.6,0 3.8,1.3 Z -5.4,11 -1.4,11 0,4.2 1.4,11 5.4,11 3.8,1.3"
  add_garment(edit hope, line.part(-8, -5.2), shirt, tint)
  number.draw(edit hope.pen, line.part(-8, 0), hope.seed)
  add_garment(edit hope, line.part(10, -5.2, size: 0.88), trousers, tint)
}

fn add_garment(edit hope: Hope, garment: Place, outline: Str, tint: u32) {
  paint_streaks(edit hope, garment, tint)
  hope.pen.outline(garment.path(outline), nib: :regular)
}

// Each streak trails off to a different length, so that they don't give the garment away.
fn paint_streaks(edit hope: Hope, garment: Place, tint: u32) {
  for row in 0..4 {
    streak = garment.part(
      hope.dice.between(1, 3) * (if row % 2 == 0 { 1 } else { -1 }),
      1.3 + F32(row) * 2.75,
    )
    hope.paint.fill(
      streak.path("-11,0.5 Q -5,0 -2,-0.8 Q 2,-1.1 4,-0.3 11,-0.5 Q 2,1.3 -11,0.5"),
      Brush { size: 0.55, length: 5, spill: 0.12, variety: 0.06 },
      at => ramp([0xffffff, 0xfff0e0, tint], streak.local(at).y * 0.7 + 0.45),
      at => wander(at, 5, 3) * 0.12,
    )
  }
}

// The pair of hangers.
pub const bird_lines = 1

pub fn Overhead.add_birds(self, edit hope: Hope) {
  claim hope.pen.lines == old hope.pen.lines + bird_lines

  hope.add_part(:birds, (edit birds) => add_hangers(edit birds, @birds))
}

// The pen goes up one hanger's string, along the ceiling's line, and down the other's.
fn add_hangers(edit hope: Hope, flock: Place) {
  first = hanger(paint_bird(edit hope, flock, -6))
  second = hanger(paint_bird(edit hope, flock, 6))
  hope.pen.line(Path { points: first.points.reversed() }.then(second), nib: :thin)
}

// Returns where the bird is.
fn paint_bird(edit hope: Hope, flock: Place, x: F32) -> Place {
  bird = flock.part(x, hope.dice.between(-2, 4), size: hope.dice.between(0.85, 1.1))
  for side in [F32(-1), 1] {
    wing = Place { ..bird, facing: side }
    hope.paint.follow(wing.path("3.4,0.9 5,2"), 0.24, srgb(0x5a6490))
    hope.paint.follow(wing.path("0,1.2 Q 1.4,-0.8 3.7,1"), 0.38, srgb(0xffffff))
  }

  hope.paint.dab(bird.point(0, 1.3), vec2(0.2, 0.8), 0.45, srgb(0xe8ecf8))
  bird
}

// It starts at the ceiling, with its string.
fn hanger(bird: Place) -> Path {
  hook = "0,-3 Q -1,-3 -1,-2 Q -1,-3 0,-3 Q 1.7,-2.6 0,-1.2"
  wire = bird.path("{hook} 0,-0.5 Q 3,0 5.2,2.3 -5.2,2.3 Q -3,0 0,-0.5")
  Path { points: [vec2(bird.at.x, ceiling), vec2(bird.at.x, 1), wire.points[0]] }.then(wire)
}
