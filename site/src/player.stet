// The page's state, and the commands that change it.
import browser
import router
import shading { Vec2, vec2 }
import extra/gestures { Pointers }
import ./camera
import ./picture { Picture }
import ./playhead { Playhead }
import ./schedule { ending }
import ./stage

const nudge_ms = 500

// A key toggles, by `play_or_pause` or `flip`. A button can't, since it has to do what its label
// said even if the state has changed under the press. So it has a command for each of its labels.
pub type Command =
  | play
  | pause
  | play_or_pause
  | hurry
  | break_through
  | lift_ink
  | flip
  | earlier
  | later
  | next_tunnel
  | point(toward: Vec2)
  | stop_pointing

// Whether a held key goes on acting. Only small steps do.
pub fn Command.repeats(self) -> Bool { self is :earlier | :later | :point(_) }

pub var playhead = Playhead { seed: first_seed() }

// Composing takes a while, so the picture follows the seed and not the whole playhead.
pub live seed = @playhead.seed
pub live picture = Frozen.of(Picture(@seed))

fn first_seed() -> u32 {
  asked = router.query("seed")?.to_int() else -1
  u32.of(asked) else u32(Random.below(3000) * 3)
}

// The address names the seed that's showing, whichever of the two has changed.
task keep_address {
  restart on @seed, router.query("seed")

  if router.query("seed") == "{@seed}" { return }
  fragment = router.fragment()
  to: Href = if fragment.is_empty() { "?seed={@seed}" } else { "?seed={@seed}#{fragment}" }
  router.replace(router.with_current_query(to))
}

pub fn advance(elapsed_ms: u16) { @playhead.advance(elapsed_ms) }

pub fn scrub_to(time: Int) { @playhead.scrub_to(time) }

pub fn start(new_seed: u32) { @playhead.start(new_seed) }

pub fn run(command: Command) {
  match command {
    :play => @playhead.motion = :playing
    :pause => @playhead.motion = :paused
    :play_or_pause => @playhead.play_or_pause()
    :hurry => @playhead.is_hurried = not @playhead.is_hurried
    :break_through => @playhead.glide(to_truth: true)
    :lift_ink => @playhead.glide(to_truth: false)
    :flip => @playhead.flip()
    :earlier => scrub_to(@playhead.time - nudge_ms)
    :later => scrub_to(@playhead.time + nudge_ms)
    :next_tunnel => @playhead.start_next()
    :point(toward) => @playhead.point_toward(toward)
    :stop_pointing => stop_pointing()
  }
}

// ## The pointer

// How far a drag across the whole canvas scrubs.
const drag_ms = 24_000

pub var screen: HTMLCanvasElement? = none
var pointers = Pointers()

// The point of the world that the viewer is examining.
pub live examined: Vec2? = if @playhead.motion is :pointing(at) { at } else { none }

pub fn attach(canvas: HTMLCanvasElement) { @screen = canvas }

pub fn press(event: PointerEvent) {
  if event.button == 0 { @pointers.press(event) }
}

pub fn move_pointer(event: PointerEvent) {
  if @pointers.count() == 0 { point(event) }
  drag = @pointers.move(event) else return
  step = (drag.dx / event.width * drag_ms).round().to_int_clamped(-ending, ending)
  scrub_to(@playhead.time + step)
}

// A click plays or pauses. A finger can't hover, so a tap pauses and points.
pub fn release(event: PointerEvent) {
  if not @pointers.lift(event) { return }
  if event.touch { @playhead.motion = :paused } else { @playhead.play_or_pause() }
  point(event)
}

pub fn lose_pointer(event: PointerEvent) {
  @pointers.cancel(event)
  stop_pointing()
}

// A mouse leaves the canvas on its way to a control, but a finger's last tap would stay there.
pub fn stop_pointing() { @playhead.point_at(none) }

fn point(event: PointerEvent) {
  size = stage.fit(@screen else return)
  pixel = vec2(F32(event.x / event.width), F32(event.y / event.height)) * size
  @playhead.point_at(camera.point_under(pixel, size, @picture.tunnel, @playhead.time))
}
