// Draws one moment of a tunnel, from back to front.
import browser
import graphics { Frame }
import shading { black, vec2 }
import ./camera
import ./easel { Easel, linen_at }
import ./picture { Picture }
import ./schedule { Time }

// What the GPU keeps of the picture that has this seed.
pub type Stage { seed: Int, easel: Easel }

pub fn Stage.new(picture: Picture) -> Stage {
  Stage { seed: picture.seed, easel: Easel(picture.strokes) }
}

pub fn Stage.draw(edit self, canvas: HTMLCanvasElement, picture: Picture, time: Time) {
  if picture.seed != @seed { self = Stage(picture) }
  graphics.resize_to_display(canvas)
  view = camera.framing(vec2(F32(canvas.width), F32(canvas.height)))
  pixel_size = view.size.x / F32(canvas.width)
  @easel.show(picture.plan.landed(time), pixel_size)

  Frame(canvas).render_to_screen(black, (edit pass) => {
    pass.camera = view
    pass.fill(pixel => linen_at(pixel.position_2d(), pixel_size))
    @easel.draw(edit pass)
  })
}
