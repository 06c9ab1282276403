// The ink and the captions keep in step, from the breakthrough to the sigh.
import ./captions { narration }
import ./harbor/harbor
import ./ink { Dash }
import ./picture { Picture }
import ./schedule { Time, inked }

fn is_drawn(picture: Picture, dash: Dash, time: Time) -> Bool {
  dash.turn < F32(inked(picture.lines, time))
}

test "the guard isn't drawn under the caption about the sails" {
  set_time_limit(2m)
  (picture, guard) = (Picture(30), harbor.scene(30).hopes[5].pen.dashes().map(dash => dash.from))
  expect narration(picture, 79_000) == "The sails are sheets."
  expect picture.ink.count(dash => is_drawn(picture, dash, 79_000) and guard.has(dash.from)) == 0
}
