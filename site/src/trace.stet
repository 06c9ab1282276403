// What pointing at the picture shows: a trail from the stroke under the pointer back to its clue.
import shading { Vec2, srgb, vec2, white }
import ./picture { Picture }
import ./schedule { HopeNumber, Time, hope_count }
import ./underground/blob { Blob, dot }
import ./underground/fixtures { opening }

// The hope whose paint is uppermost at a point, unless the canvas is bare there.
pub fn hope_at(picture: Picture, at: Vec2, time: Time) -> HopeNumber? {
  spec landed = picture.plan.landed(time)
  claim (result is none) == every k in 0..landed { not picture.strokes[k].covers(at) }
  claim if result is some(hope) {
    any top in picture.plan.strokes_before(hope)..min(
      picture.plan.strokes_before(hope + 1),
      landed,
    ) {
      picture.strokes[top].covers(at)
        and every k in top + 1..landed { not picture.strokes[k].covers(at) }
    }
  }

  number =
    try picture.strokes[..picture.plan.landed(time)].find_last_where(stroke => stroke.covers(at))
  for hope in 0..hope_count {
    if number < picture.plan.strokes_before(hope + 1) { return hope }
  }

  none
}

// The keyboard has no cursor of its own, so this shows where it points when there's no trail.
pub fn cursor(pointer: Vec2?) -> List<Blob> {
  if pointer is some(at) { [dot(at, 0.7, white, finish: :solid)] } else { [] }
}

pub fn blobs(picture: Picture, pointer: Vec2?, time: Time) -> List<Blob> {
  to = pointer else return []
  hope = hope_at(picture, to, time) else return []
  (from, color) = (opening(picture.tunnel, hope), srgb(picture.clues[hope].color))
  crest = vec2(from.x, to.y)
  steps = ((to - from).length() / 2.2).to_int_clamped(1, 200)
  List.filled_by(steps + 1, step => {
    t = F32(step) / F32(steps)
    dot(
      from.mix(crest, t).mix(crest.mix(to, t), t),
      if step % steps == 0 { 0.95 } else { 0.5 },
      color,
      finish: :solid,
    )
  })
}
