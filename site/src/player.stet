// The page's state, and the commands that change it.
import router
import shading { Vec2, vec2 }
import ./camera
import ./picture { Picture }
import ./playhead { Playhead }
import ./schedule { ending }

const nudge_ms = 500

pub type Command = play_or_pause | hurry | flip | earlier | later | next_tunnel

pub var playhead = Playhead { seed: first_seed() }

// Composing takes a while, so the picture follows the seed and not the whole playhead.
pub live seed = @playhead.seed
pub live picture = Frozen.of(Picture(@seed))

fn first_seed() -> u32 {
  asked = router.query("seed")?.to_int() else -1
  u32.of(asked) else u32(Random.below(3000) * 3)
}

pub fn advance(elapsed_ms: u16) { @playhead.advance(elapsed_ms) }

pub fn scrub_to(time: Int) { @playhead.scrub_to(time) }

pub fn start(new_seed: u32) { @playhead.start(new_seed) }

pub fn run(command: Command) {
  match command {
    :play_or_pause => @playhead.play_or_pause()
    :hurry => @playhead.is_hurried = not @playhead.is_hurried
    :flip => @playhead.flip()
    :earlier => scrub_to(@playhead.time - nudge_ms)
    :later => scrub_to(@playhead.time + nudge_ms)
    :next_tunnel => start(@seed +% 1)
  }
}

// ## The pointer

// How far a drag across the whole canvas scrubs, and how many pixels a press may slip before it's
// taken for a drag.
const drag_ms = 24_000
const slip = 6

// Where the pointer went down, and the playhead as it was then.
type Grip { x: F64, playhead: Playhead, is_dragging: Bool = false }

// Where the pointer is on the canvas, and the canvas's size.
type Hover { pixel: Vec2, window: Vec2 }

var grip: Grip? = none
var hover: Hover? = none

// The point of the world that the viewer is examining. There's none while the story plays, so that
// a resting mouse doesn't spoil it.
pub live examined: Vec2? = match @hover {
  some(Hover { pixel, window }) if @playhead.motion == :paused and @grip?.is_dragging != true =>
    camera.point_under(pixel, window, @picture.tunnel, @playhead.time)
  else => none
}

pub fn press(event: PointerEvent) {
  if event.button != 0 { return }
  @grip = Grip { x: event.x, playhead: @playhead }
  @playhead.motion = :paused
  move_pointer(event)
}

pub fn move_pointer(event: PointerEvent) {
  @hover = Hover {
    pixel: vec2(F32(event.x), F32(event.y)),
    window: vec2(F32(event.width), F32(event.height)),
  }

  if edit @grip is some(held) and (held.is_dragging or (event.x - held.x).abs() > slip) {
    held.is_dragging = true
    @playhead.scrub_to(
      held.playhead.time
        + ((event.x - held.x) / event.width * drag_ms).to_int_clamped(-ending, ending)
    )
  }
}

// A press always pauses, so a click plays again only if it was paused already. A tap never does,
// since that's how a finger points.
pub fn release(event: PointerEvent) {
  held = @grip.take() else return
  if held.is_dragging or event.touch { return }
  if held.playhead.motion == :paused { @playhead.motion = :playing }
}

pub fn lose_pointer() { (@grip, @hover) = (none, none) }
