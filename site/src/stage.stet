// Draws one moment of a tunnel, from back to front.
import browser
import gpu
import graphics { Frame, RenderPass }
import shading { Quad, Vec2, black, smoothstep, vec2 }
import ./camera { Pane }
import ./easel { Easel, linen_at }
import ./ink { Dash, ink_color }
import ./painting { height }
import ./picture { Picture }
import ./schedule { Time, is_inked }
import ./spoonful { throw_all }
import ./trace
import ./underground/blob { Blob }
import ./underground/earth { Earth, seam }
import ./underground/fixtures
import ./underground/prisoner
import ./underground/tunnel { Tunnel, canvas_pitch }

// The ink is lifted this far around the pointer, to show that the dream is still there.
const lens_radius: F32 = 22

// What the GPU keeps of the picture that has this seed.
pub type Stage { seed: u32, easel: Easel, ink: gpu.Buffer<Dash>, last_shot: Shot? = none }

// All that a frame depends on, besides the picture. While it stays the same, nothing is redrawn.
type Shot { size: Vec2, time: Time, pointer: Vec2? }

pub fn Stage.new(picture: Picture) -> Stage {
  Stage {
    seed: picture.seed,
    easel: Easel(throw_all(picture.strokes, picture.plan, picture.tunnel)),
    ink: gpu.Buffer.of(picture.ink),
  }
}

// Fits the canvas to the screen, and returns its size in its own pixels. Drawing and pointing must
// both go by this. Its size on the page isn't rounded, and so can be tall when this is square.
pub fn fit(canvas: HTMLCanvasElement) -> Vec2 {
  graphics.resize_to_display(canvas)
  vec2(F32(canvas.width), F32(canvas.height))
}

pub fn Stage.draw(
  edit self,
  canvas: HTMLCanvasElement,
  picture: Picture,
  time: Time,
  pointer: Vec2?,
) {
  if picture.seed != @seed { self = Stage(picture) }
  shot = Shot { size: fit(canvas), time, pointer }
  if replace(edit @last_shot, shot) == shot { return }

  @easel.show(picture.plan.landed(time), camera.detail(shot.size))
  Frame(canvas).render_to_screen(black, (edit pass) => {
    for pane in camera.panes(shot.size, picture.tunnel, time) {
      @draw_pane(edit pass, pane, picture, shot)
    }
  })
}

fn Stage.draw_pane(self, edit pass: RenderPass, pane: Pane, picture: Picture, shot: Shot) {
  (columns, rows) = (pane.size.x.to_int_clamped(), pane.size.y.to_int_clamped())
  pass.set_viewport(0, pane.top.to_int_clamped(), columns, rows)
  pass.camera = pane.camera
  (time, pixel_size) = (shot.time, pane.pixel_size())

  pass.fill(pixel => linen_at(pixel.position_2d(), pixel_size))
  @easel.draw(edit pass)
  draw_earth(edit pass, picture.tunnel, time)
  @easel.draw_flying(edit pass, picture.plan.thrown(time), F32(time), pixel_size)
  @draw_ink(edit pass, i32(time), shot.pointer, pixel_size)
  clues = fixtures.blobs(picture.clues, picture.tunnel, time)
  trail = trace.cursor(shot.pointer) + trace.blobs(picture, shot.pointer, time)
  draw_blobs(edit pass, clues + prisoner.blobs(picture.tunnel, time) + trail, pixel_size)
}

// Past the seam is the start of the next tunnel, so that nothing jumps when that one takes over.
fn draw_earth(edit pass: RenderPass, tunnel: Tunnel, time: Time) {
  (light, onward) = (tunnel.position(time) + vec2(2, -4), vec2(canvas_pitch, 0))
  here = Earth { course: tunnel, cleared: tunnel.cleared(time), light }
  next = Earth { course: tunnel, cleared: tunnel.cleared(0), light: light - onward }
  below = Quad.square(vec2(0, height + 1000), 1000)
  pass.draw_quads(
    gpu.Buffer.of([below]),
    :replace,
    quad => quad,
    (pixel, _) => {
      at = pixel.position_2d()
      (earth, spot) = if at.x > canvas_pitch + seam { (next, at - onward) } else { (here, at) }
      earth.color_at(spot).opaque()
    },
  )
}

fn draw_blobs(edit pass: RenderPass, blobs: [Blob], pixel_size: F32) {
  pass.draw_quads(
    gpu.Buffer.of(blobs),
    :alpha,
    blob => blob.quad(pixel_size),
    (pixel, blob) => blob.color_at(pixel.position_2d(), pixel_size),
  )
}

fn Stage.draw_ink(self, edit pass: RenderPass, time: i32, pointer: Vec2?, pixel_size: F32) {
  (lens, lift) = (pointer else Vec2.zero(), F32(if pointer is none { 0 } else { 1 }))
  pass.draw_quads(
    @ink,
    :alpha,
    dash => if is_inked(dash.due, time) {
      dash.quad(pixel_size)
    } else {
      Quad.square(dash.from, 0)
    },
    (pixel, dash) => {
      at = pixel.position_2d()
      lifted = smoothstep(lens_radius, lens_radius - 3, (at - lens).length()) * lift
      ink_color.with_alpha(dash.coverage(at, pixel_size) * (1 - lifted))
    },
  )
}
