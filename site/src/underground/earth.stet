// The shader for the strip of earth along the bottom of the canvas.
import shading { Rgb, Vec2, abs, exp, floor, fract, modulo, noise, smoothstep, srgb, vec2 }
import ../painting { height }
import ./tunnel {
  Tunnel, canvas_pitch, drain_floor, drain_mouth, far_drain_mouth, radius, under_floor,
}

const clay = srgb(0x7d5232)
const loam = srgb(0x4a2f20)
const bedrock = srgb(0x24170f)
const stone = srgb(0x8d8174)
const brick = srgb(0x7a4a38)
const candlelight = srgb(0xe0a55c)

// Where one picture's earth begins, and the last one's ends.
pub const seam: F32 = -30

// `cleared` is what Tunnel.cleared gives, and `light` is where the prisoner is.
pub data Earth { course: Tunnel, cleared: Vec2, light: Vec2 }

pub fn Earth.color_at(self, at: Vec2) -> Rgb {
  // The texture repeats from one picture to the next, and a pier of stone hides the seam.
  spot = vec2(modulo(at.x - seam, canvas_pitch), at.y)
  is_masonry = at.y < height + 1.6 or abs(spot.x - canvas_pitch / 2) > canvas_pitch / 2 - 5
  solid = if is_masonry { stone * courses(spot, vec2(5, 1.6)) * 0.7 } else { soil(spot) }

  scraped = noise(spot * vec2(0.75, 0.5))
  (dug, drain) = (@hollow(at) + (scraped - 0.5) * 0.7, @drain(at))
  open = max(dug, drain)
  wall = if drain > -0.3 {
    brick * courses(spot, vec2(2.5, 1.1))
  } else {
    clay * (0.75 + scraped * 0.4)
  }

  glow = exp((at - @light).length_squared() / -110)
  inside =
    (wall * 0.3 + (wall + candlelight * 0.55) * glow) * (0.35 + 0.65 * smoothstep(0, 2.2, open))

  lip = solid * (1 + smoothstep(-0.7, 0, open) * 0.7 + glow * 0.6)
  lip.mix(inside, smoothstep(-0.08, 0.08, open)).mix(bedrock, smoothstep(96.5, 99.5, at.y))
}

// How far a point is inside what he has dug.
fn Earth.hollow(self, at: Vec2) -> F32 {
  middle =
    @course.floor(at.x.clamp(drain_mouth + 2, min(@cleared.x, far_drain_mouth))) - vec2(0, radius)
  level = radius - (at - middle).length()
  is_floor_whole = @cleared.y > height and at.y < height + 1.6
  if @cleared.y >= drain_floor - radius or is_floor_whole { return level }
  shaft = vec2(@course.exit, max(min(at.y, under_floor - radius), @cleared.y))
  max(level, 3.4 - (at - shaft).length())
}

// How far a point is inside the old drains.
fn Earth.drain(self, at: Vec2) -> F32 {
  min(3.8 - abs(at.y - drain_floor + 3.8), max(drain_mouth - at.x, at.x - far_drain_mouth) * 8)
}

fn soil(at: Vec2) -> Rgb {
  bedding = at.y + noise(at * 0.06) * 5
  strata = noise(vec2(at.x * 0.025, bedding * 0.45))
  daubs = smoothstep(0.35, 0.65, noise(vec2(at.x * 0.3, bedding * 1.7)))
  bristles = noise(vec2(at.x * 0.7, bedding * 7))
  ground = loam.mix(clay, strata * 0.65 + daubs * 0.25 + bristles * 0.15)

  cell = (at / 3.5).map(floor)
  chance = noise(cell * 17)
  offset = (at - (cell + vec2(0.3 + noise(cell * 5) * 0.4, 0.25 + noise(cell * 3) * 0.5)) * 3.5)
    * vec2(1, 1.5)
  pebble = smoothstep(0.06, -0.06, offset.length() - (chance - 0.66) * 2.8 + daubs * 0.1)
  ground.mix(stone * (0.6 - offset.y * 0.35), pebble)
}

// The brightness of a wall that's built of blocks of this size.
fn courses(at: Vec2, block: Vec2) -> F32 {
  row = at.y / block.y
  column = at.x / block.x + floor(row) * 0.5
  joint = min((0.5 - abs(fract(column) - 0.5)) * block.x, (0.5 - abs(fract(row) - 0.5)) * block.y)
  (0.4 + 0.6 * smoothstep(0.03, 0.16, joint))
    * (0.7 + 0.5 * noise(vec2(floor(column), floor(row)) * 7))
}
