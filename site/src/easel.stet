// The strokes that have landed, kept in a texture so that each is drawn only once.
import gpu
import graphics { Extent, RenderPass, Sampler, Texture }
import shading {
  Camera2d, Quad, Rgb, Sprite, Vec2, noise, sin, smoothstep, srgb, transparent, vec2,
}
import ./painting { height, width }
import ./stroke { Stroke }

const linen = srgb(0xeee3cc)

const corners = [vec2(-1, -1), vec2(1, -1), vec2(-1, 1), vec2(1, 1)]

// `paint` shows the first `shown` strokes.
pub type Easel { strokes: gpu.Buffer<Stroke>, paint: Texture, shown: Size = 0 }

pub fn Easel.new(strokes: [Stroke]) -> Easel {
  Easel { strokes: gpu.Buffer.of(strokes), paint: blank(1) }
}

fn blank(rows: Int) -> Texture {
  sampler = Sampler { repeats: false, mipmaps: false }
  graphics.create_texture_by_drawing(
    rows * 2,
    rows,
    transparent,
    (edit _) => {},
    format: :rgba8,
    sampler: sampler,
  )
}

// Paint can't be lifted, so going back in time starts again from the bare canvas.
pub fn Easel.show(edit self, landed: Size, pixel_size: F32) {
  rows = (height / pixel_size).round().to_int_clamped(400, 2000)
  if rows != @paint.height { (@paint, @shown) = (blank(rows), 0) }
  if landed == @shown { return }

  first = if landed < @shown { 0 } else { @shown }
  @paint.redraw(if first == 0 { transparent } else { none }, (edit pass) => {
    draw_strokes(edit pass, @strokes, first, landed - first, height / F32(rows))
  })

  @shown = landed
}

fn draw_strokes(
  edit pass: RenderPass,
  strokes: gpu.Buffer<Stroke>,
  first: Size,
  count: Size,
  pixel_size: F32,
) {
  camera = Camera2d { top_left: Vec2.zero(), size: vec2(width, height) }
  pass.draw(
    :triangle_strip,
    4,
    count,
    :alpha,
    (corner, number) => {
      (spot, quad) = (try corners.get(corner), (try strokes.items().get(first + number)).quad())
      (camera.project(quad.center + quad.across * spot.x + quad.down * spot.y), spot)
    },
    (_, spot, number) => strokes.items().get(first + number)?.color_at(spot, pixel_size),
  )
}

pub fn Easel.draw(self, edit pass: RenderPass) {
  size = vec2(width, height)
  whole = Sprite { quad: Quad.rectangle(size / 2, size, 0) }
  pass.draw_sprites(gpu.Buffer.of([whole]), :premultiplied, @paint)
}

// The bare canvas. Its weave fades out where the pixels are too coarse to show it.
pub fn linen_at(at: Vec2, pixel_size: F32) -> Rgb {
  weave = sin(at.x * 11) * sin(at.y * 11) * smoothstep(0.24, 0.1, pixel_size)
  threads = noise(at * vec2(0.35, 4)) + noise(at * vec2(4, 0.35)) - 1
  linen * (1 + weave * 0.05 + threads * 0.07)
}
