// Outlines, which paint fills and ink follows.
import math { tau }
import shading { Vec2, direction, saturate, vec2 }

const curve_steps = 8
const oval_steps = 36

pub data Path { points: List<Vec2> } where points.size >= 2

// Where a figure stands and how large it is, so that it can be drawn in its own coordinates.
// `facing` is -1 for its mirror image.
pub data Place { at: Vec2, size: F32 = 1, facing: F32 = 1 }

pub const origin = Place { at: Vec2.zero() }

pub fn Place.point(self, x: F32, y: F32) -> Vec2 { @at + vec2(x * @facing, y) * @size }

// The reverse of `point`.
pub fn Place.local(self, point: Vec2) -> Vec2 { (point - @at) * vec2(@facing, 1) / @size }

// A place for one part of this figure.
pub fn Place.part(self, x: F32, y: F32, size: F32 = 1) -> Place {
  Place { at: @point(x, y), size: @size * size, facing: @facing }
}

// Reads one unbroken line in a subset of SVG's notation, such as "0,0 4,0 Q 6,2 4,4 Z". Points are
// joined by straight lines, Q begins a curve's control point and its end, and Z closes the line.
pub fn Place.path(self, notation: Str) -> Path {
  var points = List<Vec2>(), control: Vec2? = none, wants_control = false
  for word in notation.split(' ') {
    if word == "Q" {
      wants_control = true
    } else if word == "Z" {
      points.push(points[0])
    } else if replace(edit wants_control, false) {
      control = @parse_point(word)
    } else if control.take() is some(pull) {
      points.append(curve(points[points.size - 1], pull, @parse_point(word)))
    } else {
      points.push(@parse_point(word))
    }
  }

  Path { points }
}

// The same, but turned about the origin by this angle.
pub fn Place.turned_path(self, angle: F32, notation: Str) -> Path {
  turned = origin.path(notation).points.map(at => at.rotate(direction(angle)))
  Path { points: turned.map(at => @point(at.x, at.y)) }
}

fn Place.parse_point(self, word: Str) -> Vec2 {
  (x, y) = word.cut(',')
  (some(across), some(down)) = (x.to_float(), y?.to_float()) else panic("{word} isn't a point")
  @point(F32(across), F32(down))
}

fn curve(from: Vec2, control: Vec2, to: Vec2) -> List<Vec2> {
  List.filled_by(curve_steps, step => {
    t = F32(step + 1) / F32(curve_steps)
    from.mix(control, t).mix(control.mix(to, t), t)
  })
}

pub fn Place.oval(self, x: F32, y: F32, across: F32, down: F32) -> Path {
  traced(oval_steps, t => {
    around = direction((t - 0.3) * tau)
    @point(x + around.x * across, y + around.y * down)
  })
}

pub fn Place.circle(self, x: F32, y: F32, radius: F32) -> Path { @oval(x, y, radius, radius) }

pub fn Place.box(self, left: F32, top: F32, right: F32, bottom: F32) -> Path {
  corners = [(left, bottom), (left, top), (right, top), (right, bottom), (left, bottom)]
  Path { points: corners.map(((x, y)) => @point(x, y)) }
}

// A ring around the origin, which the pen follows clockwise from the angle `start`, and which is
// never mirrored. At each step that has a spoke, the pen goes in to the radius `inner` and back.
pub fn Place.spoked_ring(
  self,
  steps: Size,
  has_spoke: fn(Int) -> Bool,
  inner: F32 = 0,
  outer: F32 = 1,
  start: F32 = 0,
) -> Path {
  var points = List<Vec2>()
  for step in 0..=steps {
    outward = direction(start + F32(step) / F32(steps) * tau) * @size
    edge = @at + outward * outer
    points.push(edge)
    if has_spoke(step) { points.extend([@at + outward * inner, edge]) }
  }

  Path { points }
}

// The path of a formula, as its argument goes from 0 to 1.
pub fn traced(steps: Size, formula: fn(F32) -> Vec2) -> Path {
  Path { points: List.filled_by(steps + 1, step => formula(F32(step) / F32(steps))) }
}

// This line, going straight on into another.
pub fn Path.then(take self, next: Path) -> Path { Path { points: @points + next.points } }

// The top left and bottom right corners of the box around the path.
pub fn Path.bounds(self) -> (Vec2, Vec2) {
  var low = @points[0], high = @points[0]
  for point in @points { (low, high) = (low.min(point), high.max(point)) }
  (low, high)
}

// How far a point is inside the shape that the path encloses. It's negative outside.
pub fn Path.depth(self, point: Vec2) -> F32 {
  var nearest = F32.max_value(), is_inside = false, from = @points[@points.size - 1]
  for to in @points {
    (side, offset) = (to - from, point - from)
    along = saturate(offset.dot(side) / max(side.length_squared(), 1e-9))
    nearest = min(nearest, (offset - side * along).length_squared())
    if (from.y > point.y) != (to.y > point.y) and offset.x < side.x * offset.y / side.y {
      is_inside = not is_inside
    }

    from = to
  }

  if is_inside { nearest.sqrt() } else { -nearest.sqrt() }
}

// The same line, with points added until none is farther than `step` from the next.
pub fn Path.subdivided(self, step: F32) -> List<Vec2> {
  var points: List<Vec2> = [@points[0]]
  for k in 1..@points.size {
    (from, to) = (@points[k - 1], @points[k])
    pieces = ((to - from).length() / step).ceil().to_int_clamped()
    for piece in 1..=pieces { points.push(from.mix(to, F32(piece) / F32(pieces))) }
  }

  points
}
