// Reads a shirt's number as a viewer would, knowing only roughly what the digits look like.
import shading { Vec2 }
import ./path { Path, Place }
import ./scenes { heavens }

const sketches: List<Str> = [
  "0,-3 -1,-2 -1,2 0,3 1,2 1,-2 Z",
  "-1,-2 0,-3 0,3 -1,3 1,3",
  "-1,-2 0,-3 1,-2 -1,3 1,3",
  "-1,-2.5 0,-3 1,-2.3 1,-1 -0.3,0 1,0.8 1,2.3 0,3 -1,2.5",
  "0.5,3 0.5,-3 -1,1 1,1",
  "1,-3 -1,-3 -1,-0.5 0.5,-0.5 1,1 0,3 -1,2.5",
  "0.5,-3 -1,-0.5 -1,2 0,3 1,2 1,0 0,-0.3 -1,0.5",
  "-1,-3 1,-3 -0.5,3",
  "0,0 -1,-1.5 -0.5,-3 0.5,-3 1,-1.5 -1,1.5 -0.5,3 0.5,3 1,1.5 Z",
  "-0.5,3 1,0.5 1,-2 0,-3 -1,-2 -1,0 0,0.3 1,-0.5",
]

// The middle of the shirt, which is 8.8 wide there. Unlike the shirt, it's never a mirror image.
pub fn chest_of(seed: u32) -> Place { Place { at: heavens(seed).1.uniforms.point(-8, 0) } }

// How far the points of one shape are from the other, as a mean square.
fn stray(from: [Vec2], to: [Vec2]) -> F32 {
  from.sum(at => to.map(other => (other - at).length_squared()).min() else panic("it has points"))
    / F32(from.size)
}

fn read_digit(ink: [Vec2]) -> Int {
  (low, high) = Path { points: ink }.bounds()
  misfits = sketches.map(sketch => {
    points = Place { at: low.mix(high, 0.5), size: 0.64 }.path(sketch).subdivided(0.1)
    stray(ink, points) + stray(points, ink)
  })

  misfits.find_where(misfit => misfit == misfits.min()) else panic("one fits best")
}

// The digits that these inked points make, from left to right. Each takes about two units.
pub fn read(ink: [Vec2]) -> Text {
  if ink.is_empty() { return "" }
  (low, high) = Path { points: ink }.bounds()
  count = ((high.x - low.x) / 2).ceil().to_int_clamped()
  cell = (high.x - low.x + 0.6) / F32(count)
  List
    .filled_by(count, k => {
      "{read_digit(ink.filter(at => ((at.x - low.x + 0.3) / cell).to_int_clamped() == k))}"
    })
    .join("")
}
