// The dark lines that arrive at the end. They have no color of their own, and can't touch the
// paint.
import shading { Quad, Rgba, Vec2, noise, saturate, smoothstep, srgb, vec2 }
import ./figure { Figure, Part }
import ./painting { wander }
import ./path { Path }
import ./schedule { HopeNumber, InkTime, Turn, ink_time, turn_at }

const dash_length: F32 = 0.45
pub const ink_color = srgb(0x17121f)

pub table Nib | radius: F32 {
  thin        | 0.14
  narrow      | 0.2
  regular     | 0.23
  bold        | 0.33
}

// A `cover` isn't drawn. It's the outline of something solid, which hides the lines before it.
type Mark = line(Path, Nib, Part) | cover(Path)

// Draw with a pen from back to front. `part` is what it's drawing now.
pub type Pen { marks: List<Mark> = [], pub readonly lines: Int = 0, pub part: Part = :main }
  claim @lines == @marks.count(mark => mark is :line(_, _, _))

pub fn Pen.new() -> Pen { Pen {} }

pub fn Pen.line(edit self, path: Path, nib: Nib = :regular) {
  claim @lines == old @lines + 1

  @marks.push(:line(path, nib, @part))
  @lines += 1
}

pub fn Pen.cover(edit self, shape: Path) { @marks.push(:cover(shape)) }

// Draws around something solid.
pub fn Pen.outline(edit self, shape: Path, nib: Nib = :bold) {
  @cover(shape)
  @line(shape, nib: nib)
}

// All of a picture's ink, from back to front. Each mark has the hope that it's inked with.
pub type Drawing { marks: List<(Mark, HopeNumber)> = [], pub readonly lines: Int = 0 }
  claim @lines == @marks.count(((mark, _)) => mark is :line(_, _, _))

pub fn Drawing.new() -> Drawing { Drawing {} }

// Lays a pen's work in front of all that's there, whichever hope it's inked with.
pub fn Drawing.add(edit self, nearer: Pen, hope: HopeNumber) {
  claim @lines == old @lines + nearer.lines

  for mark in nearer.marks { @marks.push((mark, hope)) }
  @lines += nearer.lines
}

// A short piece of a line. It shows from the time that it's `due`.
pub data Dash { from: Vec2, to: Vec2, radius: F32, due: InkTime }

// The order of the marks decides what hides what, whichever turns they're inked in.
pub fn Drawing.dashes(self) -> List<Dash> {
  var all = List<Dash>()
  for k, (mark, hope) in @marks {
    match mark {
      :line(path, nib, part) => {
        turn = Figure { hope, part }.turn()
        all.append(dashes_of(path, nib, turn, lines_in(@marks[..k], turn), lines_in(@marks, turn)))
      }
      :cover(shape) => hide(edit all, shape)
    }
  }

  all
}

fn lines_in(marks: [(Mark, HopeNumber)], turn: Turn) -> Int {
  marks.count(((mark, hope)) => mark is :line(_, _, part) and Figure { hope, part }.turn() == turn)
}

fn hide(edit dashes: List<Dash>, shape: Path) {
  (low, high) = shape.bounds()
  dashes.retain(dash => {
    middle = dash.from.mix(dash.to, 0.5)
    not (low.x < middle.x < high.x and low.y < middle.y < high.y and shape.depth(middle) > 0)
  })
}

// The hand shakes a little, and its pressure comes and goes. Both depend only on the place, so a
// line that doubles back on itself stays one line. It has this `number` among its turn's `lines`.
fn dashes_of(path: Path, nib: Nib, turn: Turn, number: Int, lines: Int) -> List<Dash> {
  claim every dash in result { turn_at(dash.due) == turn }

  points = path.subdivided(dash_length)
    .map(at => at + vec2(wander(at, 4, 4), wander(at + 50, 4, 4)) * 0.13)
  List.filled_by(points.size - 1, k => {
    pressure = 1 + wander(points[k] + 90, 3.5, 3.5) * 0.3
    lift = 0.6 + 0.4 * saturate(F32(min(k, points.size - 2 - k)) / 3)
    due = ink_time(turn, number * points.size + k, lines * points.size)
    Dash { from: points[k], to: points[k + 1], radius: nib.radius * pressure * lift, due }
  })
}

pub fn Dash.quad(self, pixel_size: F32) -> Quad {
  Quad.stroke(@from, @to, @radius + 0.05 + pixel_size)
}

// The ink bleeds a little into the grain of the paint.
pub fn Dash.coverage(self, at: Vec2, pixel_size: F32) -> F32 {
  span = @to - @from
  nearest = @from + span * saturate((at - @from).dot(span) / max(span.length_squared(), 1e-6))
  gap = (at - nearest).length() - @radius + (noise(at * 4) - 0.5) * 0.08
  smoothstep(pixel_size * 0.7, pixel_size * -0.7, gap)
}
