// What pointing at the picture shows: a trail from the stroke under the pointer back to its clue.
import shading { Vec2, srgb, vec2, white }
import ./figure { Figure }
import ./painting { height, is_on_canvas, width }
import ./picture { Picture }
import ./schedule { Time, hope_count }
import ./underground/blob { Blob, dot }
import ./underground/fixtures { opening }

const pinhole_radius: F32 = 0.5

// The figure whose paint is uppermost at a point, unless that's bare or off the canvas.
pub fn figure_at(picture: Picture, at: Vec2, time: Time) -> Figure? {
  spec landed = picture.plan.landed(time)
  spec is_bare = every k in 0..landed { not picture.strokes[k].covers(at) }
  claim (result is none) == (is_bare or not (0 < at.x < width and 0 < at.y < height))
  claim if result is some(figure) {
    any top in picture.plan.strokes_before(figure.hope)..min(
      picture.plan.strokes_before(figure.hope + 1),
      landed,
    ) {
      picture.strokes[top].covers(at)
        and picture.strokes[top].part == figure.part
        and every k in top + 1..landed { not picture.strokes[k].covers(at) }
    }
  }

  if not is_on_canvas(at) { return none }
  number =
    try picture.strokes[..picture.plan.landed(time)].find_last_where(stroke => stroke.covers(at))
  for hope in 0..hope_count {
    if number < picture.plan.strokes_before(hope + 1) {
      return Figure { hope, part: picture.strokes[number].part }
    }
  }

  none
}

// The brushwork leaves pinholes, and someone who points at one means the paint around it.
pub fn figure_near(picture: Picture, at: Vec2, time: Time) -> Figure? {
  claim if figure_at(picture, at, time) is some(figure) { result == figure }
  claim if not is_on_canvas(at) { result is none }

  if figure_at(picture, at, time) is some(figure) { return figure }
  if not is_on_canvas(at) { return none }
  for side in [vec2(1, 0), vec2(-1, 0), vec2(0, 1), vec2(0, -1)] {
    if figure_at(picture, at + side * pinhole_radius, time) is some(figure) { return figure }
  }

  none
}

// The keyboard has no cursor of its own, so this shows where it points when there's no trail.
pub fn cursor(pointer: Vec2?) -> List<Blob> {
  if pointer is some(at) { [dot(at, 0.7, white, finish: :solid)] } else { [] }
}

pub fn blobs(picture: Picture, pointer: Vec2?, time: Time) -> List<Blob> {
  to = pointer else return []
  hope = figure_near(picture, to, time)?.hope else return []
  (from, color) = (opening(picture.tunnel, hope), srgb(picture.clues[hope].color))
  crest = vec2(from.x, to.y)
  steps = ((to - from).length() / 2.2).to_int_clamped(1, 200)
  List.filled_by(steps + 1, step => {
    t = F32(step) / F32(steps)
    dot(
      from.mix(crest, t).mix(crest.mix(to, t), t),
      if step % steps == 0 { 0.95 } else { 0.5 },
      color,
      finish: :solid,
    )
  })
}
