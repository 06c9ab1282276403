// The strokes that have landed, kept in a texture so that each is drawn only once.
import gpu
import graphics { Extent, RenderPass, Sampler, Texture }
import shading {
  Camera2d, Quad, Rgb, Sprite, Vec2, noise, sin, smoothstep, srgb, transparent, vec2,
}
import ./painting { height, width }
import ./spoonful { Spoonful }
import ./stroke { Stroke }

const linen = srgb(0xeee3cc)

const corners = [vec2(-1, -1), vec2(1, -1), vec2(-1, 1), vec2(1, 1)]

// `paint` shows the first `shown` strokes.
pub type Easel { spoonfuls: gpu.Buffer<Spoonful>, paint: Texture, shown: Size = 0 }

pub fn Easel.new(spoonfuls: [Spoonful]) -> Easel {
  Easel { spoonfuls: gpu.Buffer.of(spoonfuls), paint: blank(1) }
}

fn blank(rows: Int) -> Texture {
  sampler = Sampler { repeats: false, most_mipmaps: 3 }
  graphics.create_texture_by_drawing(
    rows * 2,
    rows,
    transparent,
    (edit _) => {},
    format: :rgba8,
    sampler: sampler,
  )
}

// Paint can't be lifted, so going back in time starts again from the bare canvas.
pub fn Easel.show(edit self, landed: Size, pixel_size: F32) {
  rows = (height / pixel_size).round().to_int_clamped(400, 2000)
  if rows != @paint.height { (@paint, @shown) = (blank(rows), 0) }
  if landed == @shown { return }

  first = if landed < @shown { 0 } else { @shown }
  @paint.redraw(if first == 0 { transparent } else { none }, (edit pass) => {
    pass.camera = Camera2d { top_left: Vec2.zero(), size: vec2(width, height) }
    @draw_range(edit pass, first, landed, height / F32(rows), spoonful => spoonful.stroke)
  })

  @shown = landed
}

// Draws the spoonfuls from `first` up to `end`, each as the stroke that `look` gives for it.
fn Easel.draw_range(
  self,
  edit pass: RenderPass,
  first: Size,
  end: Size,
  pixel_size: F32,
  look: pure fn(Spoonful) -> Stroke,
) {
  camera = pass.camera
  pass.draw(
    :triangle_strip,
    4,
    end - first,
    :alpha,
    (corner, number) => {
      (spot, stroke) = (try corners.get(corner), look(try @spoonfuls.items().get(first + number)))
      quad = stroke.quad()
      (camera.project(quad.center + quad.across * spot.x + quad.down * spot.y), (spot, stroke))
    },
    (_, (spot, stroke), _) => stroke.color_at(spot, pixel_size),
  )
}

// Draws the spoonfuls that have been thrown, but haven't landed. Their shadows lift them off the
// paint, which is often of the same color.
pub fn Easel.draw_flying(self, edit pass: RenderPass, thrown: Size, time: F32, pixel_size: F32) {
  @draw_range(edit pass, @shown, thrown, pixel_size, spoonful => spoonful.shadow(time))
  @draw_range(edit pass, @shown, thrown, pixel_size, spoonful => spoonful.in_flight(time))
}

pub fn Easel.draw(self, edit pass: RenderPass) {
  size = vec2(width, height)
  whole = Sprite { quad: Quad.rectangle(size / 2, size, 0) }
  pass.draw_sprites(gpu.Buffer.of([whole]), :premultiplied, @paint)
}

// The bare canvas. Its weave fades out where the pixels are too coarse to show it.
pub fn linen_at(at: Vec2, pixel_size: F32) -> Rgb {
  weave = sin(at.x * 11) * sin(at.y * 11) * smoothstep(0.24, 0.1, pixel_size)
  threads = noise(at * vec2(0.35, 4)) + noise(at * vec2(4, 0.35)) - 1
  linen * (1 + weave * 0.05 + threads * 0.07)
}
