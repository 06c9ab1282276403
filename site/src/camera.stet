// Which part of the world the window shows.
import shading { Camera2d, Vec2, smoothstep, vec2 }
import ./painting { width }
import ./schedule { Time, beat_at, first_scoop }
import ./underground/tunnel { Tunnel, canvas_pitch }

// The picture and the earth under it, with a little bare canvas around them.
const whole_scene = Camera2d { top_left: vec2(-2, -1.5), size: vec2(width + 4, 101) }
const bottom = whole_scene.top_left.y + whole_scene.size.y
const close_up_size = vec2(44, 36)

// A close-up shows no more than this behind him, so that he leaves the old picture out of sight.
const most_behind: F32 = 52

// A band of the window, from the row `top` down, and what it shows.
pub data Pane { top: F32, size: Vec2, camera: Camera2d }

pub fn Pane.pixel_size(self) -> F32 { @camera.size.x / @size.x }

// In a tall window he would be a speck, so the room under the picture has a close-up of him.
pub fn panes(window: Vec2, tunnel: Tunnel, time: Time) -> List<Pane> {
  x = tunnel.position(time).x
  if window.y <= window.x {
    (far, near, t) = (wide_shot(window), close_up(window, x), closeness(time))

    // Unlike `mix`, this is exact at both ends.
    camera = Camera2d {
      top_left: far.top_left * (1 - t) + near.top_left * t,
      size: far.size * (1 - t) + near.size * t,
    }

    return [Pane { top: 0, size: window, camera }]
  }

  upper = vec2(window.x, (window.x * whole_scene.size.y / whole_scene.size.x).round())
  lower = vec2(window.x, window.y - upper.y)
  var overview = wide_shot(upper)
  overview.top_left.x += canvas_pitch * onward(time)
  [
    Pane { top: 0, size: upper, camera: overview },
    Pane { top: upper.y, size: lower, camera: close_up(lower, x) },
  ]
}

pub fn point_under(pixel: Vec2, window: Vec2, tunnel: Tunnel, time: Time) -> Vec2? {
  pane = try panes(window, tunnel, time).last_where(band => band.top <= pixel.y)
  pane.camera.top_left + (pixel - vec2(0, pane.top)) * pane.pixel_size()
}

// How fine the paint has to be for the panes at rest. A passing zoom may blur it a little.
pub fn detail(window: Vec2) -> F32 {
  (if window.y <= window.x { wide_shot(window).size.x } else { close_up_size.x }) / window.x
}

// The camera pulls back as the first spoonful flies, and moves in again for the sigh.
fn closeness(time: Time) -> F32 {
  beat = beat_at(time)
  match beat.act {
    :sighing => smoothstep(0, 0.35, beat.progress(time)) * 0.35
    :leaving => 0.35 + smoothstep(0, 0.3, beat.progress(time)) * 0.65
    else => smoothstep(900, -1200, F32(time - first_scoop(0)))
  }
}

// How far the view of the whole picture has followed him to the next canvas, from 0 to 1.
fn onward(time: Time) -> F32 {
  beat = beat_at(time)
  if beat.act == :leaving { smoothstep(0.15, 1, beat.progress(time)) } else { 0 }
}

fn wide_shot(window: Vec2) -> Camera2d {
  size = fitted(whole_scene.size, window)
  Camera2d { top_left: whole_scene.top_left - (size - whole_scene.size) / 2, size }
}

fn close_up(window: Vec2, x: F32) -> Camera2d {
  size = fitted(close_up_size, window)
  Camera2d { top_left: vec2(x - min(size.x / 2 - 4, most_behind), bottom - size.y), size }
}

// The smallest view that has the window's shape, and holds this much of the world.
fn fitted(needed: Vec2, window: Vec2) -> Vec2 { window * (needed / window).max_abs_component() }
