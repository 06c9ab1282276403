// The pipes, grates and cracks that come down from the floor, one at each of his stops.
import shading { Rgb, Vec2, smoothstep, srgb, vec2 }
import ../clue { Clue }
import ../painting { height }
import ../path { Place }
import ../schedule { Time, meeting }
import ./blob { Blob, chain }
import ./signs { Source }
import ./tunnel { Tunnel }

const iron = srgb(0x9aa0aa)
const shadow = srgb(0x1c130f)

// Where a hope's clue comes through the roof of the tunnel, just ahead of his face.
pub fn opening(course: Tunnel, hope: Int) -> Vec2 {
  course.floor(course.stop(hope) + 4.6) - vec2(0, signs.drop)
}

// A fixture looms out of the earth as he nears it, and shows its sign once he has reached it.
pub fn blobs(clues: [Clue], course: Tunnel, time: Time) -> List<Blob> {
  var all = List<Blob>()
  for hope, clue in clues {
    seconds = F32(time - meeting(hope)) / 1000
    source = Source { at: opening(course, hope), color: srgb(clue.color), seconds }
    fixture = match clue.fixture {
      :pipe => pipe(source.at, source.color)
      :grate => grate(source.at)
      :crack => crack(source.at, source.color)
    }

    all.append(faded(fixture, smoothstep(-2.2, -1.2, seconds)))
    all.append(faded(source.blobs(clue.sign), smoothstep(-0.4, 0, seconds)))
  }

  all
}

fn faded(parts: [Blob], opacity: F32) -> List<Blob> {
  if opacity == 0 { return [] }
  parts.map(part => Blob { ..part, opacity: part.opacity * opacity })
}

fn pipe(at: Vec2, color: Rgb) -> List<Blob> {
  bend = Place { at }.path("-2.6,-2.6 Q -2.6,-0.6 -1,-0.6 1,-0.6 Q 2.6,-0.6 2.6,-2.6").points
  var route: List<Vec2> = [vec2(at.x - 2.6, height + 1.2)]
  route.extend(bend + [vec2(at.x + 2.6, height + 1.2)])
  shine = route.map(point => point - 0.3)
  collars = [vec2(-3.6, -3.4), vec2(1.6, -3.4)].map(
    left => Blob(at + left, at + left + vec2(2, 0), 0.5, iron, finish: :solid)
  )
  chain(route, 1.1, shadow)
    + chain(route, 0.9, color * 0.55)
    + chain(shine, 0.28, color + 0.1)
    + collars
}

fn grate(at: Vec2) -> List<Blob> {
  top = vec2(at.x, height + 0.5)
  var parts: List<Blob> = [
    Blob(top + vec2(0, 2.2), at - vec2(0, 1.6), 2.7, srgb(0x39404e), finish: :solid),
  ]
  for bar in -2..=2 {
    from = top + vec2(F32(bar) * 1.1, 0)
    parts.push(Blob(from, from + vec2(0, 1.2), 0.3, iron, finish: :solid))
  }

  parts + [F32(0), 1.2].map(
    y => Blob(top + vec2(-2.8, y), top + vec2(2.8, y), 0.36, iron, finish: :solid)
  )
}

fn crack(at: Vec2, color: Rgb) -> List<Blob> {
  top = vec2(at.x + 1, height + 0.7)
  route = List.filled_by(7, k => at.mix(top, F32(k) / 6) + vec2(F32(k % 2) * F32(k - 4) * 0.4, 0))
  chain(route, 0.6, shadow) + chain(route, 0.2, color)
}
