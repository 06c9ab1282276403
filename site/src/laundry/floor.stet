// The walls that close the picture in, and the tiles that turn any ground or water into a floor.
import shading { Vec2, mix, vec2 }
import ../ink { Pen }
import ../painting { height, width }
import ../path { Path, origin }

const left: F32 = 0.8
const right: F32 = width - left
pub const ceiling: F32 = 0.8

// The room's outline, and the tiles.
pub const lines = 2

pub fn draw(edit pen: Pen, horizon: F32) {
  claim pen.lines == old pen.lines + lines

  room = origin.box(left, ceiling, right, height).then(origin.box(left, ceiling, right, horizon))
  pen.line(room, nib: :bold)
  pen.line(level_joints(horizon).then(receding_joints(horizon)), nib: :thin)
}

pub const crack_lines = 1

// Where he breaks through.
pub fn cracks(x: F32) -> Pen {
  claim result.lines == crack_lines

  leftward = "-4,0 -6,-1.2 -9.5,-1 -6,-1.2 -4.6,-2.6 -6.6,-4.4 -4.6,-2.6 -2,-3.4"
  rightward = "2,-3.2 4.4,-2.4 6,-4.2 4.4,-2.4 5.6,-1.2 9,-1.8 5.6,-1.2 4,0"
  var pen = Pen()
  pen.outline(origin.part(x, height).path("{leftward} {rightward}"), nib: :regular)
  pen
}

// The pen comes back from each joint along the walls, where the room's bolder line hides it.
fn level_joints(horizon: F32) -> Path {
  points = [F32(0.17), 0.41, 0.78].flat_map(
    nearness => origin.box(left, mix(horizon, height, nearness), right, horizon).points
  )

  Path { points }
}

// The pen goes down one joint and back up the next.
fn receding_joints(horizon: F32) -> Path {
  var points = List<Vec2>()
  for joint in -6..=6 {
    far = vec2(width / 2 + F32(joint) * 12, horizon)
    near = vec2(width / 2 + F32(joint) * (right - left) / 8, height)
    inside = near.x.clamp(left, right)
    end = if inside == near.x { near } else { far.mix(near, (inside - far.x) / (near.x - far.x)) }
    points.extend(if joint % 2 == 0 { [end, far] } else { [far, end] })
  }

  Path { points }
}
