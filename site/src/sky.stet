// The sky of any dream, which is also the laundry's back wall.
import math { pi }
import shading { Rgb, Vec2, abs, direction, exp, smoothstep, srgb, vec2 }
import ./hope { Hope }
import ./painting { Brush, ramp, wander, width }
import ./path { Place, origin }

// `colors` run from the top of the picture to the horizon. `light` is the sun or the moon, and
// `radius` is its size in its own place.
pub data Sky { colors: [u32; 5], glow: u32, horizon: F32, light: Place, radius: F32 }

const broad = Brush { size: 1.3, length: 3.6, spill: 1, scatter: 2.8, variety: 0.11 }

fn Sky.color(self, at: Vec2) -> Rgb {
  open = ramp(@colors, at.y / @horizon + wander(at + @light.at, 26, 7) * 0.11)
  distance = max(@light.local(at).length() / @radius - 1, 0)
  open.mix(srgb(@glow), exp(-distance * 1.1) * 0.9)
}

// The strokes circle the light, and relax into long curls farther from it.
fn Sky.flow(self, at: Vec2) -> F32 {
  breeze = direction(wander(at + @light.at, 15, 13) * 0.6)
  ring = direction(circling(@light.at, at))
  nearness = smoothstep(3.4, 1.9, @light.local(at).length() / @radius)
  heading = breeze.mix(if ring.dot(breeze) < 0 { ring * -1 } else { ring }, nearness)
  heading.y.atan2(heading.x)
}

// Paints the sky around its light. `tint` may change the color that it has at any point.
pub fn Sky.paint(self, edit hope: Hope, tint: fn(Vec2, Rgb) -> Rgb) {
  hope.add_part(:sky, (edit sky) => {
    whole = origin.box(2, 2, width - 2, @horizon + 1)
    disc = @light.circle(0, 0, @radius)
    sky.paint.fill(whole, broad, at => tint(at, @color(at)), at => @flow(at), around: disc)
  })
}

// The angle of a stroke that goes around `center`.
pub fn circling(center: Vec2, at: Vec2) -> F32 { (at.y - center.y).atan2(at.x - center.x) + pi / 2 }

// This is 1 inside a box around the origin, and fades to 0 across its edge. It hides a machine's
// cabinet in a haze, where the eye finds it only once the ink has arrived.
pub fn soft_box(at: Vec2, half_size: Vec2, fade: F32) -> F32 {
  smoothstep(fade, -fade, abs(at.x) - half_size.x)
    * smoothstep(fade, -fade, abs(at.y) - half_size.y)
}
