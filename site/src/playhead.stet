// Which tunnel is showing, how far it has got, and how it's moving.
import shading { Vec2, vec2 }
import ./dream { next_seed }
import ./painting { height, width }
import ./schedule { Time, breakthrough, ending, last_ink }

const hurried_speed = 4
const gliding_speed = 8
const pointer_step: F32 = 2

// Pointing at a spot in the world is a way of being paused, so whatever moves the story on ends it.
pub type Motion = playing | paused | pointing(at: Vec2) | gliding(to: Time)

pub data Playhead { seed: u32, time: Time = 0, motion: Motion = :playing, is_hurried: Bool = false }

// When one tunnel ends, the next seed's begins.
pub fn Playhead.advance(edit self, elapsed_ms: u16) {
  claim @seed == old @seed or (@seed == next_seed(old @seed) and @time == 0)

  // While it plays, a tunnel never stalls or goes back, and so it can't lose any paint.
  claim if old @motion == :playing and @seed == old @seed { @time >= old @time + elapsed_ms }

  // It gives way just when it has played to its end, so nobody misses the laundry or the sigh.
  spec speed = if old @is_hurried { hurried_speed } else { 1 }
  claim (@seed != old @seed)
    == (old @motion == :playing and old @time + elapsed_ms * speed > ending)
  claim if old @motion is :paused | :pointing(_) { identical(self, old self) }

  match @motion {
    :paused | :pointing(_) => {}
    :playing => {
      later = @time + Int(elapsed_ms) * (if @is_hurried { hurried_speed } else { 1 })
      if later > ending { @start_next() } else { @time = later }
    }
    :gliding(to) => {
      reach = Int(elapsed_ms) * gliding_speed
      @time += (to - @time).clamp(-reach, reach)
      if @time == to { @motion = :paused }
    }
  }
}

pub fn Playhead.start(edit self, seed: u32) { (@seed, @time, @motion) = (seed, 0, :playing) }

pub fn Playhead.start_next(edit self) {
  claim @seed == next_seed(old @seed) and @time == 0 and @motion == :playing

  @start(next_seed(@seed))
}

pub fn Playhead.scrub_to(edit self, time: Int) {
  (@time, @motion) = (time.clamp(0, ending), :paused)
}

pub fn Playhead.play_or_pause(edit self) {
  @motion = if @motion == :playing { :paused } else { :playing }
}

// This does nothing while the story moves, so that a passing mouse doesn't spoil it.
pub fn Playhead.point_at(edit self, spot: Vec2?) {
  if @motion is :playing | :gliding(_) { return }
  @motion = if spot is some(at) { :pointing(at) } else { :paused }
}

// Pauses and points by keyboard, starting from the middle of the picture and never leaving it.
pub fn Playhead.point_toward(edit self, heading: Vec2) {
  corner = vec2(width, height)
  from = if @motion is :pointing(at) { at } else { corner / 2 }
  @motion = :pointing((from + heading * pointer_step).max(Vec2.zero()).min(corner))
}

// Whether it's past the breakthrough, or on its way there.
pub fn Playhead.faces_truth(self) -> Bool {
  if @motion is :gliding(to) { to > breakthrough } else { @time > breakthrough }
}

// Glides across the arrival of the ink, to whichever side it isn't on.
pub fn Playhead.flip(edit self) { @glide(to_truth: not @faces_truth()) }

pub fn Playhead.glide(edit self, to_truth: Bool) {
  @motion = :gliding(if to_truth { last_ink } else { breakthrough })
  @time = @time.clamp(breakthrough, last_ink)
}
