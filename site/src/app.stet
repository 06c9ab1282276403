// The page: it finds a GPU, moves the playhead, and draws a frame whenever the browser wants one.
import browser
import gpu
import shading { vec2 }
import widgets/shortcuts
import widgets/tooltips { Tooltips }
import ./controls { Controls }
import ./player { Command }
import ./stage { Stage }

// A hidden tab gets no frames, so the story skips no more than this between two of them.
const longest_frame_ms = 250

pub const commands: List<shortcuts.Command<Command>> = [
  shortcuts.Command { id: :play_or_pause, label: "Play or pause", keys: "k" },
  shortcuts.Command { id: :hurry, label: "Hurry", keys: "h" },
  shortcuts.Command { id: :flip, label: "Add or lift the ink", keys: "i" },
  shortcuts.Command { id: :earlier, label: "Scrub back", keys: "left" },
  shortcuts.Command { id: :later, label: "Scrub forward", keys: "right" },
  shortcuts.Command { id: :next_tunnel, label: "Next tunnel", keys: "n" },
  shortcuts.Command { id: :point(vec2(-1, 0)), label: "Point left", keys: "shift+left" },
  shortcuts.Command { id: :point(vec2(1, 0)), label: "Point right", keys: "shift+right" },
  shortcuts.Command { id: :point(vec2(0, -1)), label: "Point up", keys: "shift+up" },
  shortcuts.Command { id: :point(vec2(0, 1)), label: "Point down", keys: "shift+down" },
  shortcuts.Command { id: :stop_pointing, label: "Stop pointing", keys: "escape" },
]

var has_gpu: Bool? = none

// A browser may take its GPU away, as after a long sleep, and then have none for a while.
task find_gpu {
  loop {
    @has_gpu = await gpu.start()
    if @has_gpu == true {
      await gpu.lost()
      @has_gpu = none
    }

    await sleep(2s)
  }
}

task play {
  run while @has_gpu == true and player.screen is some(canvas)

  var stage = Stage(player.picture)
  var last_frame = await Window.next_frame()
  loop {
    now = await Window.next_frame()
    player.advance(u16((now.round() - last_frame.round()).to_int_clamped(0, longest_frame_ms)))
    last_frame = now
    stage.draw(canvas, player.picture, player.playhead.time, player.examined)
  }
}

view Page() {
  var listener = shortcuts.Listener()

  fn press(key: KeyEvent) {
    command = @listener.press(key, commands) else return
    if command.repeats() or not key.repeat { player.run(command) }
  }

  <main class="dark" on.keydown={press(event)}>
    <div class="stage">
      <canvas
        role="img"
        aria-label="A prisoner digs a tunnel with a spoon, and each spoonful lands as a brushstroke in the picture above him."
        on.mount={player.attach(element)}
        on.pointerdown={player.press(event)}
        on.pointermove={player.move_pointer(event)}
        on.pointerup={player.release(event)}
        on.pointercancel={player.lose_pointer(event)}
        on.pointerleave={if not event.touch { player.lose_pointer(event) }}
      ></canvas>
      <hgroup class.gone={player.playhead.time > 4500 and @has_gpu != false}>
        <h1>{player.picture.dream.title}</h1>
        if @has_gpu == false { <p>"This page needs WebGPU."</p> }
      </hgroup>
    </div>
    <Controls/>
    <Tooltips/>
  </main>
}
