// How the prisoner holds himself at each moment. He faces +x, and the origin is under his hips.
import math { pi, tau }
import shading { Vec2, direction, mix, sin, smoothstep, vec2 }
import ../schedule { Time, beat_at, careful_ms, hope_count, scoop_ms }
import ./tunnel { level_share }

// He takes this long to move from one act's pose to the next's.
const settling_ms = 280

// `spoon` and `nod` are angles, and `smile` runs from -1 to 1.
pub data Pose {
  hip: Vec2 = vec2(-0.4, -2.3),
  shoulder: Vec2 = vec2(1.7, -3.8),
  head: Vec2 = vec2(2.8, -5.3),
  hand: Vec2 = vec2(4.3, -2.9),
  other_hand: Vec2 = vec2(3, -0.6),
  knee: Vec2 = vec2(0.8, -0.7),
  foot: Vec2 = vec2(-1.9, -0.6),
  stride: F32 = 0.35,
  spoon: F32 = -0.5,
  nod: F32 = 0,
  smile: F32 = 0.3,
  eye: F32 = 1,
}

// A point of his face, which turns as he nods.
pub fn Pose.face(self, x: F32, y: F32) -> Vec2 { @head + vec2(x, y).rotate(direction(@nod)) }

pub fn Pose.bowl(self) -> Vec2 { @hand + direction(@spoon) * 2.4 }

const kneeling = Pose {}

const standing = Pose {
  hip: vec2(0, -3.8),
  shoulder: vec2(0, -6.4),
  head: vec2(0.2, -8.4),
  hand: vec2(2.4, -4.4),
  other_hand: vec2(-2.4, -3.6),
  knee: vec2(0.4, -2.1),
  foot: vec2(0, -0.5),
  stride: 2.6,
}

pub fn pose_at(time: Time) -> Pose {
  start = beat_at(time).from
  settled = smoothstep(0, F32(settling_ms), F32(time - start))
  if start <= 0 { acted(time) } else { acted(start - 1).mix(acted(time), settled) }
}

fn acted(time: Time) -> Pose {
  beat = beat_at(time)
  (t, seconds) = (beat.progress(time), F32(time - beat.from) / 1000)
  match beat.act {
    :arriving => crawling(smoothstep(0, 1, t) * 4)
    :noticing(_) => noticing(t)
    :digging(hope) if hope + 1 < hope_count => digging(scoops(time - beat.from))
    :digging(_) => {
      done = scoops(time - beat.from)
      digging(done).mix(digging_upward(done), smoothstep(level_share, level_share + 0.08, t))
    }
    :pushing => pushing(seconds)
    :staring => staring(seconds)
    :sighing => sighing(t)
    :leaving => standing.mix(crawling(smoothstep(0.15, 1, t) * 22), smoothstep(0.11, 0.18, t))
  }
}

// How many times the spoon has gone around. It keeps time with the careful spoonfuls, and is then a
// blur, as no screen could show the true rate.
fn scoops(elapsed: Int) -> F32 {
  F32(elapsed) / F32(scoop_ms) + (F32(max(elapsed - careful_ms, 0)) / 1000).pow(1.4) * 2.2
}

fn digging(done: F32) -> Pose {
  swing = direction(-done * tau - pi / 2)
  Pose {
    shoulder: kneeling.shoulder + swing * 0.25,
    head: kneeling.head + swing * 0.2,
    hand: kneeling.hand + swing * vec2(0.8, 1.2),
    spoon: swing.y * 0.8 - 0.3,
  }
}

fn digging_upward(done: F32) -> Pose {
  swing = direction(done * tau)
  Pose {
    ..standing,
    hand: vec2(2, -8.2) + swing * 0.6,
    spoon: swing.x * 0.6 - 1.8,
    nod: -0.6,
    smile: 1,
  }
}

fn crawling(steps: F32) -> Pose {
  swing = sin(steps * tau)
  Pose {
    shoulder: vec2(2.2, -3),
    head: vec2(3.8, -4 + swing.abs() * 0.2),
    hand: vec2(3.2 - swing, -0.7),
    other_hand: vec2(3.2 + swing, -0.6),
    knee: vec2(0, -0.7),
    foot: vec2(-2.5, -0.7),
    stride: swing * 0.8,
  }
}

// He sits back on his heels with a start, and then a smile comes over him.
fn noticing(t: F32) -> Pose {
  bliss = smoothstep(0.4, 0.55, t)
  Pose {
    hip: vec2(-0.7, -1.7),
    shoulder: vec2(0.4, -4),
    head: vec2(0.8, -5.8),
    hand: vec2(2.2, -2.2),
    other_hand: vec2(2.4, -3).mix(vec2(3.6, -6), smoothstep(0.2, 0.4, t)),
    spoon: -0.2,
    nod: -0.55,
    smile: bliss,
    eye: mix(1.5, 0.2, bliss),
  }
}

fn pushing(seconds: F32) -> Pose {
  heave = vec2(0, sin(seconds * seconds * 1.2) * 0.35)
  Pose {
    ..standing,
    hip: standing.hip + heave,
    shoulder: standing.shoulder + heave,
    head: standing.head + heave,
    hand: vec2(2.2, -10.3),
    other_hand: vec2(-2, -10.3),
    spoon: 1.2,
    nod: -0.5,
    smile: 1,
  }
}

// He comes up cheering, with his eyes shut. Then he opens them.
fn staring(seconds: F32) -> Pose {
  cheering = Pose {
    ..standing,
    hand: vec2(3.2, -8.6),
    other_hand: vec2(-3, -8.6),
    spoon: -0.9,
    smile: 1,
    eye: 0.2,
  }

  aghast = Pose { ..standing, nod: -0.4, smile: -0.6, eye: 1.7 }
  cheering.mix(aghast, smoothstep(1.5, 4, seconds))
}

// He breathes in, lets it all out, and then has an idea.
fn sighing(t: F32) -> Pose {
  breath = vec2(0, smoothstep(0.25, 0.5, t) * 1.4 - smoothstep(0, 0.25, t) * 0.5)
  slumped = Pose {
    ..standing,
    shoulder: standing.shoulder + breath,
    head: standing.head + breath * 1.3 + vec2(breath.y * 0.6, 0),
    hand: vec2(2.8, -3.2),
    spoon: 0.1,
    nod: breath.y * 0.5,
    smile: -1,
    eye: 0.2,
  }

  slumped.mix(
    Pose { ..standing, hand: vec2(2.6, -6.6), spoon: -1.4, smile: 1 },
    smoothstep(0.8, 0.87, t),
  )
}

fn Pose.mix(self, other: Pose, t: F32) -> Pose {
  Pose {
    hip: @hip.mix(other.hip, t),
    shoulder: @shoulder.mix(other.shoulder, t),
    head: @head.mix(other.head, t),
    hand: @hand.mix(other.hand, t),
    other_hand: @other_hand.mix(other.other_hand, t),
    knee: @knee.mix(other.knee, t),
    foot: @foot.mix(other.foot, t),
    stride: mix(@stride, other.stride, t),
    spoon: mix(@spoon, other.spoon, t),
    nod: mix(@nod, other.nod, t),
    smile: mix(@smile, other.smile, t),
    eye: mix(@eye, other.eye, t),
  }
}
