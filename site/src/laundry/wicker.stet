// The weave of a basket.
import shading { Vec2 }
import ../ink { Pen }
import ../path { Path, Place }

// Crisscrosses a band that's centered on the origin, by zigzagging along it and back.
pub fn draw(edit pen: Pen, band: Place, half_width: F32, half_height: F32, crosses: Size) {
  there = zigzag(band, half_width, half_height, crosses)
  back = zigzag(band, half_width, -half_height, crosses)
  pen.line(Path { points: there + back.reversed() }, nib: :thin)
}

// A basket narrows toward its foot.
fn zigzag(band: Place, half_width: F32, first_y: F32, steps: Size) -> List<Vec2> {
  List.filled_by(steps + 1, step => {
    y = if step % 2 == 0 { first_y } else { -first_y }
    band.point((F32(step) / F32(steps) * 2 - 1) * (half_width - y * 0.35), y)
  })
}
