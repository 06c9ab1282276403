// A spoonful of earth, which turns into paint as it flies and lands as one stroke.
import shading { Vec2, mix, smoothstep, srgb, vec2 }
import ./schedule { Plan, flight_ms, hope_count, last_spoonful }
import ./stroke { Stroke }
import ./underground/pose { pose_at }
import ./underground/tunnel { Tunnel }

const earth = srgb(0xb98450)

// It leaves the spoon at the point `from`, as a lump of this `size`.
pub data Spoonful { stroke: Stroke, from: Vec2, thrown_at: F32, size: F32 }

// Finds when each stroke is thrown, and where the spoon is then.
pub fn throw_all(strokes: [Stroke], plan: Plan, tunnel: Tunnel) -> List<Spoonful> {
  claim if plan.strokes_before(hope_count) == strokes.size { result.size == strokes.size }
  claim every number, spoonful in result { identical(spoonful.stroke, strokes[number]) }

  var spoonfuls = List<Spoonful>(), last_throw = 0
  for time in 0..=last_spoonful {
    thrown = plan.thrown(time)
    if thrown == spoonfuls.size { continue }
    from = tunnel.position(time) + pose_at(time).bowl()

    // One that flies alone is drawn large enough to follow, and those in a torrent are a fine
    // spray.
    size = min(0.16 + F32(time - last_throw).sqrt() * 0.06, 0.7)
    for stroke in strokes[spoonfuls.size..thrown] {
      spoonfuls.push(Spoonful { stroke, from, thrown_at: F32(time), size })
    }

    last_throw = time
  }

  spoonfuls
}

// How it looks on its way. This runs on the GPU.
pub fn Spoonful.in_flight(self, time: F32) -> Stroke {
  t = ((time - @thrown_at) / F32(flight_ms)).clamp(0, 1)
  eased = t * (1.6 - t * 0.6)
  to = @stroke.at
  crest = vec2(mix(@from.x, to.x, 0.2) + @stroke.bend * 7, to.y - 6 - (to.x - @from.x).abs() * 0.3)
  (rising, falling) = (@from.mix(crest, eased), crest.mix(to, eased))

  spread = smoothstep(0.82, 1, t)
  streak = (falling - rising).normalize_or_zero() * (@size + 0.7)
  Stroke {
    ..@stroke,
    at: rising.mix(falling, eased),
    reach: (if streak.dot(@stroke.reach) < 0 { streak * -1 } else { streak }).mix(
      @stroke.reach, spread,
    ),
    radius: mix(@size, @stroke.radius, spread),
    color: earth.mix(@stroke.color, smoothstep(0.02, 0.2, t)),
  }
}

// Its shadow on the canvas, which it comes down to meet.
pub fn Spoonful.shadow(self, time: F32) -> Stroke {
  flying = @in_flight(time)
  lift = smoothstep(0.95, 0.6, (time - @thrown_at) / F32(flight_ms))
  Stroke {
    ..flying,
    at: flying.at + vec2(0.15, 0.25) * lift,
    color: flying.color * mix(1, 0.4, lift),
  }
}
