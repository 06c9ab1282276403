// A line with round ends. The prisoner and his clues are all made of these.
import shading { Quad, Rgb, Rgba, Vec2, abs, fract, saturate, smoothstep, srgb, vec2 }

const charcoal = srgb(0x2a2430)

// A `solid` has a dark outline, and so has anything `striped`. A `glow` fades from its middle.
pub type Finish = flat | solid | striped | glow

pub data Blob {
  from: Vec2,
  to: Vec2,
  radius: F32,
  color: Rgb,
  finish: Finish = :flat,
  opacity: F32 = 1,
}

pub fn Blob.new(
  from: Vec2,
  to: Vec2,
  radius: F32,
  color: Rgb,
  finish: Finish = :flat,
  opacity: F32 = 1,
) -> Blob {
  Blob { from, to, radius, color, finish, opacity }
}

pub fn dot(at: Vec2, radius: F32, color: Rgb, finish: Finish = :flat, opacity: F32 = 1) -> Blob {
  Blob { from: at, to: at + vec2(0.01, 0), radius, color, finish, opacity }
}

// A line through several points.
pub fn chain(
  points: [Vec2],
  radius: F32,
  color: Rgb,
  finish: Finish = :flat,
  opacity: F32 = 1,
) -> List<Blob> {
  List.filled_by(points.size - 1, k => Blob {
    from: points[k],
    to: points[k + 1],
    radius,
    color,
    finish,
    opacity,
  })
}

pub fn Blob.moved(self, step: Vec2) -> Blob { Blob { ..self, from: @from + step, to: @to + step } }

pub fn Blob.quad(self, pixel_size: F32) -> Quad { Quad.stroke(@from, @to, @radius + pixel_size) }

pub fn Blob.color_at(self, at: Vec2, pixel_size: F32) -> Rgba {
  span = @to - @from
  offset = at - @from - span * saturate((at - @from).dot(span) / max(span.length_squared(), 1e-6))
  depth = @radius - offset.length()
  if @finish == :glow {
    return @color.with_alpha(saturate(depth / @radius).powi(2) * @opacity)
  }

  blur = pixel_size * 0.6
  var color = @color
  if @finish == :striped {
    band = abs(fract((at - @from).dot(span.normalize_or_zero()) / 0.85) - 0.5)
    color = color.mix(charcoal, smoothstep(0.2 + blur, 0.2 - blur, band))
  }

  if @finish != :flat {
    color = (color * (0.88 - offset.y / @radius * 0.22)).mix(
      charcoal * 0.4,
      smoothstep(0.13 + blur, 0.13 - blur, depth),
    )
  }

  color.with_alpha(smoothstep(-blur, blur, depth) * @opacity)
}
