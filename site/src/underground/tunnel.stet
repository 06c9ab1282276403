// The course of a tunnel, and where he is in it. He comes out of an old drain at the left, digs
// past each clue in turn, goes up a shaft, and leaves by another drain for the next canvas.
import shading { Vec2, mix, saturate, sin, smoothstep, vec2 }
import ../painting { height }
import ../schedule { Time, beat_at, breakthrough, digging_ms, hope_count, last_spoonful }

// How far it is from one picture to the next, along an endless roll of canvas.
pub const canvas_pitch: F32 = 220

pub const radius: F32 = 4
pub const drain_mouth: F32 = 7
pub const far_drain_mouth: F32 = 144
pub const drain_floor: F32 = 96.6
const entrance: F32 = -4
const first_stop: F32 = 11
const arms_length: F32 = 3.2

// Where his feet are when he's under the floor, and when he has come up through it.
pub const under_floor = height + 12.4
const through_floor = height + 2.6
const surfacing_ms: F32 = 390

// How much of the last spell of digging is level, before the shaft.
pub const level_share: F32 = 0.7

// `exit` is where the shaft comes up, and `winding` chooses the tunnel's dips and rises.
pub data Tunnel { exit: F32, winding: F32 }

// Where he stops for a hope's clue. The stop after the last is the foot of the shaft.
pub fn Tunnel.stop(self, hope: Int) -> F32 { mix(first_stop, @exit, F32(hope) / F32(hope_count)) }

pub fn Tunnel.floor(self, x: F32) -> Vec2 {
  // Every tunnel starts alike, since its start is in sight before its picture is composed.
  freedom = smoothstep(first_stop + arms_length, 30, x) * smoothstep(@exit, @exit - 20, x)
  dip = (sin(x * 0.11 + @winding) + sin(x * 0.23 + @winding * 3) * 0.4) * freedom

  // It ramps up to the shaft, so that he can reach the flagstones.
  vec2(x, mix(drain_floor + dip, under_floor, smoothstep(12, 2, (x - @exit).abs())))
}

// The point under his hips. He comes to rest between two tunnels, which hides the moment that it
// takes to compose the next picture.
pub fn Tunnel.position(self, time: Time) -> Vec2 {
  beat = beat_at(time)
  t = beat.progress(time)
  match beat.act {
    :arriving => @floor(mix(entrance, first_stop, smoothstep(0, 1, t)))
    :noticing(hope) => @floor(@stop(hope))
    :digging(hope) if hope + 1 < hope_count => @floor(mix(@stop(hope), @stop(hope + 1), t * t))
    :digging(hope) if t < level_share => @floor(mix(@stop(hope), @exit, (t / level_share).powi(2)))
    :digging(_) | :pushing => vec2(@exit, under_floor)
    :staring => {
      risen = smoothstep(0, surfacing_ms, F32(time - breakthrough))
      vec2(@exit, mix(under_floor, through_floor, risen))
    }
    :sighing => vec2(@exit, through_floor)
    :leaving if t < 0.15 => vec2(@exit, mix(through_floor, under_floor, smoothstep(0, 0.15, t)))
    :leaving => @floor(mix(@exit, canvas_pitch + entrance, smoothstep(0.15, 1, t)))
  }
}

// How far the earth has been cleared: along the tunnel to x, and up the shaft to y.
pub fn Tunnel.cleared(self, time: Time) -> Vec2 {
  at = @position(time)

  // As he leaves, the plug of the drain crumbles away ahead of him.
  if time > breakthrough { return vec2(@exit + (at.x - @exit) * 3, height - 5) }
  if at.x < @exit {
    return vec2(min(max(at.x, first_stop) + arms_length, @exit), drain_floor)
  }

  remaining = saturate(F32(last_spoonful - time) / (F32(digging_ms) * (1 - level_share)))
  vec2(@exit, mix(height + 3, under_floor - radius, remaining))
}
