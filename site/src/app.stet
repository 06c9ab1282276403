// The page: it finds a GPU, and draws a frame whenever the browser wants one.
import browser
import gpu
import graphics
import shading { Camera2d, Vec2, black, vec2 }
import ./easel { Easel, linen_at }
import ./picture { Picture }
import ./schedule

var screen: HTMLCanvasElement? = none
var has_gpu: Bool? = none

// A browser may take its GPU away, as after a long sleep, and then have none for a while.
task find_gpu {
  loop {
    @has_gpu = await gpu.start()
    if @has_gpu == true {
      await gpu.lost()
      @has_gpu = none
    }

    await sleep(2s)
  }
}

task draw {
  run while @has_gpu == true and @screen is some(canvas)

  picture = Picture(1)
  var easel = Easel(picture.strokes)
  start = await Window.next_frame()
  loop {
    time = (await Window.next_frame() - start).to_int_clamped(0, schedule.ending)
    graphics.resize_to_display(canvas)
    pixel_size = 160 / F32(canvas.width)
    easel.show(picture.plan.landed(time), pixel_size)
    graphics.Frame.new(canvas).render_to_screen(black, (edit pass) => {
      pass.camera = Camera2d {
        top_left: Vec2.zero(),
        size: vec2(160, F32(canvas.height) * pixel_size),
      }

      pass.fill(pixel => linen_at(pixel.position_2d(), pixel_size))
      easel.draw(edit pass)
    })
  }
}

view Page() {
  <main>
    <canvas role="img" aria-label="A harbor paints itself." on.mount={@screen = element}></canvas>
    if @has_gpu == false { <p>"This page needs WebGPU."</p> }
  </main>
}
