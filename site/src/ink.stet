// The dark lines that arrive at the end. They have no color of their own, and can't touch the
// paint.
import shading { Quad, Rgba, Vec2, noise, saturate, smoothstep, srgb, vec2 }
import ./painting { wander }
import ./path { Path }

const dash_length: F32 = 0.45
pub const ink_color = srgb(0x17121f)

pub table Nib | radius: F32 {
  thin        | 0.14
  regular     | 0.23
  bold        | 0.33
}

// A `cover` isn't drawn. It's the outline of something solid, which hides the lines before it.
type Mark = line(Path, Nib) | cover(Path)

// Draw with a pen from back to front.
pub type Pen { marks: List<Mark> = [], pub readonly lines: Int = 0 }
  claim @lines == @marks.count(mark => mark is :line(_, _))

pub fn Pen.new() -> Pen { Pen {} }

pub fn Pen.line(edit self, path: Path, nib: Nib = :regular) {
  claim @lines == old @lines + 1

  @marks.push(:line(path, nib))
  @lines += 1
}

pub fn Pen.cover(edit self, shape: Path) { @marks.push(:cover(shape)) }

// Draws around something solid.
pub fn Pen.outline(edit self, shape: Path, nib: Nib = :bold) {
  @cover(shape)
  @line(shape, nib: nib)
}

// Adds another pen's drawing, in front of this one's.
pub fn Pen.extend(edit self, nearer: Pen) {
  claim @lines == old @lines + nearer.lines

  @marks.extend(nearer.marks)
  @lines += nearer.lines
}

// A short piece of a line. It shows once more than `turn` thousandths of a line have been inked.
pub data Dash { from: Vec2, to: Vec2, radius: F32, turn: F32 }

pub fn Pen.dashes(self) -> List<Dash> {
  var all = List<Dash>(), lines = 0
  for mark in @marks {
    match mark {
      :line(path, nib) => {
        all.append(dashes_of(path, nib, lines))
        lines += 1
      }
      :cover(shape) => hide(edit all, shape)
    }
  }

  all
}

fn hide(edit dashes: List<Dash>, shape: Path) {
  (low, high) = shape.bounds()
  dashes.retain(dash => {
    middle = dash.from.mix(dash.to, 0.5)
    not (low.x < middle.x < high.x and low.y < middle.y < high.y and shape.depth(middle) > 0)
  })
}

// The hand shakes a little, and its pressure comes and goes. Both depend only on the place, so a
// line that doubles back on itself stays one line.
fn dashes_of(path: Path, nib: Nib, number: Int) -> List<Dash> {
  points = path.subdivided(dash_length)
    .map(at => at + vec2(wander(at, 4, 4), wander(at + 50, 4, 4)) * 0.13)
  List.filled_by(points.size - 1, k => {
    pressure = 1 + wander(points[k] + 90, 3.5, 3.5) * 0.3
    lift = 0.6 + 0.4 * saturate(F32(min(k, points.size - 2 - k)) / 3)
    turn = (F32(number) + F32(k) / F32(points.size)) * 1000
    Dash { from: points[k], to: points[k + 1], radius: nib.radius * pressure * lift, turn }
  })
}

pub fn Dash.quad(self, pixel_size: F32) -> Quad {
  Quad.stroke(@from, @to, @radius + 0.05 + pixel_size)
}

// The ink bleeds a little into the grain of the paint.
pub fn Dash.coverage(self, at: Vec2, pixel_size: F32) -> F32 {
  span = @to - @from
  nearest = @from + span * saturate((at - @from).dot(span) / max(span.length_squared(), 1e-6))
  gap = (at - nearest).length() - @radius + (noise(at * 4) - 0.5) * 0.08
  smoothstep(pixel_size * 0.7, pixel_size * -0.7, gap)
}
