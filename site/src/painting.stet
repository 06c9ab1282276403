// Paint on a canvas, and the brushwork that fills a shape with it.
import shading { Rgb, Vec2, direction, noise, rgb, saturate, srgb, vec2 }
import ./dice { Dice }
import ./figure { Part }
import ./path { Path }
import ./stroke { Stroke }

// The picture's size, in the units that everything is measured in. y runs down.
pub const width: F32 = 160
pub const height: F32 = 80

const finest_radius: F32 = 0.13

// `size` is the radius of the first coat's strokes, and `length` is how many times longer than wide
// they are. A stroke may `spill` that far over the outline. It takes its color from a spot up to
// `scatter` away, and `variety` is how much it may then differ from that color.
pub data Brush {
  size: F32,
  length: F32 = 3.5,
  spill: F32 = 0.15,
  scatter: F32 = 0,
  variety: F32 = 0.12,
}

pub const fine = Brush { size: 0.55, length: 3, variety: 0.15 }
pub const medium = Brush { size: 0.75, variety: 0.17 }

// A painter blocks a shape in, and goes over it with smaller and smaller brushes. `coverage` is how
// many times over a coat's strokes would cover the shape.
table Coat | size: F32 | coverage: F32 {
  blocking | 1         | 3.6
  modeling | 0.55      | 1.7
  touching | 0.32      | 0.8
}

// Strokes can only be added, since `add` is the one function that writes them. `part` is what's
// being painted now.
pub type Painting {
  pub readonly strokes: List<Stroke> = [],
  pub dice: Dice,
  pub part: Part = :main,
}
  // Every spoonful lands in the picture, since the middle of its stroke is on the canvas.
  claim every stroke in @strokes { 0 < stroke.at.x < width and 0 < stroke.at.y < height }

pub fn Painting.new(take dice: Dice) -> Painting { Painting { dice } }

pub fn is_on_canvas(at: Vec2) -> Bool { 0 < at.x < width and 0 < at.y < height }

fn Painting.add(edit self, stroke: Stroke) {
  proved require is_on_canvas(stroke.at)
  claim @strokes.size == old @strokes.size + 1 and identical(@strokes[old @strokes.size], stroke)
  claim every k, before in old @strokes { identical(@strokes[k], before) }

  @strokes.push(stroke)
}

// Paints a single stroke, unless it would be off the picture. One that's aimed under the floor is
// raised instead, so that the paint comes right down to the edge.
pub fn Painting.dab(
  edit self,
  aim: Vec2,
  reach: Vec2,
  radius: F32,
  color: Rgb,
  variety: F32 = 0.1,
) {
  at = vec2(aim.x, min(aim.y, height - finest_radius))
  if not (is_on_canvas(at) and 0.5 < at.x < width - 0.5) { return }
  tint = rgb(@dice.spread(variety), @dice.spread(variety * 0.6), @dice.spread(variety))
  mixed = color * (tint + 1 + @dice.spread(variety * 0.6))
  (bend, grain) = (@dice.spread(0.8), @dice.between(0, 90))
  @add(Stroke { at, reach, radius, color: mixed, bend, grain, part: @part })
}

// Paints along a line, in short strokes that overlap.
pub fn Painting.follow(edit self, line: Path, radius: F32, color: Rgb) {
  points = line.subdivided(radius * 4)
  for k in 1..points.size {
    span = points[k] - points[k - 1]
    @dab(points[k] - span * 0.4, span * 0.8 + span.normalize_or_zero() * radius, radius, color)
  }
}

// Fills a shape with one color, in strokes that all lie at about the same angle.
pub fn Painting.block(edit self, shape: Path, color: Rgb, angle: F32 = 0) {
  @fill(shape, fine, _ => color, _ => angle)
}

// Fills a shape, leaving out anything that it's painted `around`. `color` and `angle` say what a
// stroke should be like at each point.
pub fn Painting.fill(
  edit self,
  shape: Path,
  brush: Brush,
  color: fn(Vec2) -> Rgb,
  angle: fn(Vec2) -> F32,
  around: Path? = none,
) {
  area = Area { shape, hole: around, spill: brush.spill }
  for coat in Coat.all {
    size = max(brush.size * coat.size, finest_radius)
    spacing = size * (3 * brush.length / coat.coverage).sqrt()
    for at in @sweep(shape, spacing, is_leftward: coat == :modeling) {
      room = area.room(at)
      if room < finest_radius { continue }
      radius = min(size * @dice.between(0.75, 1.25), room)
      length = size * brush.length * @dice.between(0.7, 1.35)
      reach = area.shortened(at, direction(angle(at) + @dice.spread(0.14)) * length, radius)
      @dab(at, reach, radius, color(at + @dice.offset(brush.scatter)), variety: brush.variety)
    }
  }
}

// Points that are spread evenly but not regularly over a shape's bounds, from one side to the
// other.
fn Painting.sweep(edit self, shape: Path, spacing: F32, is_leftward: Bool) -> List<Vec2> {
  (low, high) = shape.bounds()
  columns = ((high.x - low.x) / spacing).ceil().to_int_clamped()
  rows = ((high.y - low.y) / spacing).ceil().to_int_clamped()
  var queue = List<(Int, Vec2)>()
  for column in 0..=columns {
    for row in 0..=rows {
      turn = (if is_leftward { -column } else { column }) * 50 + @dice.count(0, columns * 14)
      queue.push((turn, low + (vec2(F32(column), F32(row)) + @dice.offset(0.5)) * spacing))
    }
  }

  queue.sorted_by(entry => entry.0).map(entry => entry.1)
}

type Area { shape: Path, hole: Path?, spill: F32 }

// How far paint can spread from this point.
fn Area.room(self, at: Vec2) -> F32 {
  inside = @shape.depth(at) + @spill
  if @hole is some(hole) { min(inside, 0.3 - hole.depth(at)) } else { inside }
}

fn Area.shortened(self, at: Vec2, reach: Vec2, radius: F32) -> Vec2 {
  var fitted = reach
  while fitted.length() > radius * 1.8 and min(@room(at + fitted), @room(at - fitted)) < 0 {
    fitted *= 0.65
  }

  fitted
}

// Blends through a row of CSS colors as `t` goes from 0 to 1.
pub fn ramp(colors: [u32], t: F32) -> Rgb {
  position = saturate(t) * F32(colors.size - 1)
  step = position.to_int_clamped(0, colors.size - 2)
  srgb(colors[step]).mix(srgb(colors[step + 1]), position - F32(step))
}

// Smooth noise from -1 to 1, whose bumps are about this wide and this tall.
pub fn wander(at: Vec2, wide: F32, tall: F32) -> F32 { noise(at / vec2(wide, tall)) * 2 - 1 }
