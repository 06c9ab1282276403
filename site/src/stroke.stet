// One brushstroke of thick paint, and how it looks.
import shading { Quad, Rgb, Rgba, Vec2, abs, noise, smoothstep, vec2 }
import ./figure { Part }

// `reach` goes from the middle of the stroke to its tail, and `radius` is half of its width. `bend`
// is how far it bows, in radii, and `grain` chooses the pattern of its bristles. `part` is what
// it depicts, within its hope.
pub data Stroke {
  at: Vec2,
  reach: Vec2,
  radius: F32,
  color: Rgb,
  bend: F32 = 0,
  grain: F32 = 0,
  part: Part,
}

const toward_light = vec2(-0.45, -0.9)

// A pixel that's this small hardly blurs a stroke's edge.
const sharp_pixel: F32 = 0.02

// Half of the quad's width, in radii.
fn Stroke.room(self) -> F32 { 1.2 + abs(@bend) / 2 }

pub fn Stroke.quad(self) -> Quad {
  side = @reach.normalize_or_zero().perpendicular()
  Quad { center: @at, across: @reach, down: side * (@radius * @room()) }
}

// Whether its paint is thick enough at a point to hide most of what's under it.
pub fn Stroke.covers(self, point: Vec2) -> Bool {
  offset = point - @at
  along = offset.dot(@reach) / @reach.length_squared()
  if abs(along) > 1 { return false }
  down = @quad().down
  across = offset.dot(down) / down.length_squared()
  abs(across) <= 1 and @color_at(vec2(along, across), sharp_pixel).a > 0.5
}

// `spot` runs from (-1, -1) to (1, 1) over the quad. The brush lands full and round, and its
// bristles run dry one by one toward the tail.
pub fn Stroke.color_at(self, spot: Vec2, pixel_size: F32) -> Rgba {
  along = spot.x
  across = spot.y * @room() - @bend * (along * along - 0.5)
  blur = min(pixel_size / @radius, 0.8)
  bristle = noise(vec2(across * 3.2 + @grain, along * 0.7 + @grain * 1.7))

  head = max(-along - 0.6, 0) / 0.4
  taper = 1 - 0.35 * smoothstep(-0.3, 1, along)
  edge = vec2(across / taper, head).length() + (bristle - 0.5) * 0.2
  body = smoothstep(0.95 + blur * 0.6, 0.95 - blur * 0.6, edge)
  wetness = smoothstep(0, 0.14, 0.45 + bristle * 0.55 - along)

  // The paint stands up in a ridge, which catches the light on one side.
  slope = @reach.normalize_or_zero().perpendicular().dot(toward_light) * across * edge * edge
  relief = (slope * 0.13 + (bristle - 0.5) * 0.24) * (1 - blur * 0.6)
  (@color * (1 + relief * 0.8) + max(relief, 0) * 0.16).with_alpha(body * wetness * 0.96)
}
