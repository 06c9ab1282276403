// Which part of the world the window shows.
import shading { Camera2d, Vec2, vec2 }
import ./painting { width }

// The picture and the earth under it, with a little bare canvas around them.
const whole_scene = Camera2d { top_left: vec2(-2, -1.5), size: vec2(width + 4, 101) }

// `window` is the canvas's size. Any room to spare is shared between opposite sides.
pub fn framing(window: Vec2) -> Camera2d {
  needed = whole_scene.size / window
  size = window * max(needed.x, needed.y)
  Camera2d { top_left: whole_scene.top_left - (size - whole_scene.size) / 2, size }
}
