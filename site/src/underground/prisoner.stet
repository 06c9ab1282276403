// The prisoner, his spoon, and the flagstone that he knocks out of the floor.
import math { pi }
import shading { Vec2, direction, saturate, sin, srgb, vec2, white }
import ../painting { height }
import ../schedule { Time, beat_at, breakthrough }
import ./blob { Blob, chain, dot }
import ./pose { Pose, pose_at }
import ./tunnel { Tunnel }

const cloth = srgb(0xfaf4e6)
const skin = srgb(0xffc7a0)
const dark = srgb(0x2a1c1c)
const silver = srgb(0xe4eef8)

pub fn blobs(course: Tunnel, time: Time) -> List<Blob> {
  (pose, at) = (pose_at(time), course.position(time))
  var parts = arm(pose, pose.other_hand) + leg(pose, -1) + leg(pose, 1)
  parts.push(Blob(pose.hip, pose.shoulder, 1.25, cloth, finish: :striped))
  parts.append(spoon(pose) + arm(pose, pose.hand) + head(pose))
  body = flagstone(course, time) + parts.map(part => part.moved(at))

  // A heavy line around him keeps him from getting lost in the picture.
  silhouette = body.map(part => Blob(part.from, part.to, part.radius + 0.16, dark))
  silhouette + body + feeling(pose, time).map(part => part.moved(at))
}

fn arm(pose: Pose, hand: Vec2) -> List<Blob> {
  reach = hand - pose.shoulder
  elbow = pose.shoulder + reach * vec2(0.55, 0.5) + vec2(0, 0.6)
  chain([hand, elbow, pose.shoulder], 0.55, cloth, finish: :striped)
    + [dot(hand, 0.58, skin, finish: :solid)]
}

fn leg(pose: Pose, side: F32) -> List<Blob> {
  step = vec2(pose.stride * side, 0)
  foot = pose.foot + step
  chain([foot, pose.knee + step * 0.7, pose.hip], 0.7, cloth, finish: :striped)
    + [Blob(foot, foot + vec2(-0.3, 0.2), 0.68, srgb(0x6a5048), finish: :solid)]
}

fn spoon(pose: Pose) -> List<Blob> {
  heading = direction(pose.spoon)
  [
    Blob(pose.hand - heading * 0.8, pose.hand + heading * 1.8, 0.27, silver, finish: :solid),
    Blob(pose.hand + heading * 1.9, pose.bowl(), 0.58, silver, finish: :solid),
  ]
}

fn head(pose: Pose) -> List<Blob> {
  var parts: List<Blob> = [
    dot(pose.face(1.45, 0.1), 0.52, skin, finish: :solid),
    dot(pose.head, 1.45, skin, finish: :solid),
    dot(pose.face(-0.65, 0.2), 0.3, skin * 0.6),
    Blob(pose.face(-0.9, -1), pose.face(0.6, -1.3), 0.58, cloth, finish: :striped),
  ]

  mouth = [pose.face(0.1, 0.75 - pose.smile * 0.3), pose.face(0.5, 0.75), pose.face(1, 0.75)]
  parts.append(chain(mouth, 0.08, dark))
  if pose.eye < 0.5 {
    parts.push(Blob(pose.face(0.35, -0.15), pose.face(0.85, -0.15), 0.08, dark))
  } else {
    parts.extend([
      dot(pose.face(0.6, -0.2), 0.27 * pose.eye, white),
      dot(pose.face(0.7, -0.22), 0.17, dark),
    ])
  }

  parts
}

// An exclamation mark when he meets a clue, or the puff of a sigh.
fn feeling(pose: Pose, time: Time) -> List<Blob> {
  beat = beat_at(time)
  t = beat.progress(time)
  if beat.act is :noticing(_) {
    (at, opacity) = (pose.head + vec2(-3, 1), saturate(sin(t * pi) * 4))
    bar = Blob(at + vec2(-0.2, -0.9), at + vec2(-0.6, -2.5), 0.3, white, opacity: opacity)
    return [bar, dot(at, 0.32, white, opacity: opacity)]
  }

  if beat.act != :sighing { return [] }
  List.filled_by(4, k => {
    age = saturate((t - 0.27 - F32(k) * 0.05) / 0.42)
    at = pose.head + vec2(1.6 + age * 5, 1.2 - age * age * 3)
    dot(at, 0.3 + age * 0.9, white, finish: :solid, opacity: saturate(sin(age * pi) * 2))
  })
}

fn flagstone(course: Tunnel, time: Time) -> List<Blob> {
  if time <= breakthrough { return [] }
  t = saturate(F32(time - breakthrough) / 1100)
  at = vec2(course.exit - t * 10, height - 0.8 - t * (1 - t) * 62)
  half = direction(t * -2 * pi) * 2.6
  [Blob(at - half, at + half, 0.85, srgb(0xa89c8e), finish: :solid)]
}
