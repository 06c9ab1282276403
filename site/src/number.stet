// The prison number on the shirt, which is the seed, or else its last four digits.
import ./ink { Pen }
import ./path { Place }

type Digit = Int where 0 <= it <= 9

// From the middle of one digit to the middle of the next.
const pitch: F32 = 1.96

// Each is 1.3 wide and 3.8 tall, around its origin, so that four fit across the chest. The pen is
// light at a line's ends, so it goes twice over a bar that's there.
const shapes: [Str; 10] = [
  "0,-1.9 Q -0.65,-1.9 -0.65,-0.6 -0.65,0.6 Q -0.65,1.9 0,1.9"
    + " Q 0.65,1.9 0.65,0.6 0.65,-0.6 Q 0.65,-1.9 0,-1.9",
  "-0.65,-1.1 0,-1.9 0,1.9 -0.65,1.9 0.65,1.9 -0.65,1.9",
  "-0.65,-1.1 Q -0.6,-1.9 0,-1.9 Q 1.1,-1.8 0.35,-0.1 -0.65,1.9 0.65,1.9 -0.65,1.9",
  "-0.65,-1.5 Q 0.55,-2.5 0.55,-1.1 Q 0.55,-0.2 -0.2,-0.1 Q 0.65,0 0.65,1 Q 0.65,2.5 -0.65,1.5",
  "0.35,1.9 0.35,-1.9 -0.65,0.8 0.65,0.8 -0.65,0.8",
  "-0.5,-1.9 0.6,-1.9 -0.5,-1.9 -0.6,-0.2 Q 0.65,-0.9 0.65,0.7 Q 0.65,2.5 -0.65,1.6",
  "0.4,-1.9 Q -0.65,-1.3 -0.65,0.7 Q -0.65,1.9 0,1.9 Q 0.65,1.9 0.65,0.8 Q 0.65,-0.9 -0.65,0.3",
  "0.65,-1.9 -0.65,-1.9 0.65,-1.9 -0.3,1.9",
  "0,-0.1 Q -0.6,-0.5 -0.6,-1.1 Q -0.6,-1.9 0,-1.9 Q 0.6,-1.9 0.6,-1.1 Q 0.6,-0.5 0,-0.1"
    + " Q -0.65,0.3 -0.65,1 Q -0.65,1.9 0,1.9 Q 0.65,1.9 0.65,1 Q 0.65,0.3 0,-0.1",
  "-0.4,1.9 Q 0.65,1.3 0.65,-0.7 Q 0.65,-1.9 0,-1.9 Q -0.65,-1.9 -0.65,-0.8 Q -0.65,0.9 0.65,-0.3",
]

pub spec fn digit_count(seed: u32) -> Int { 1 + [10, 100, 1000].count(power => seed >= power) }

// The number that some digits spell.
spec fn value(digits: [Digit]) -> Int {
  last = digits.last() else return 0
  value(digits[..digits.size - 1]) * 10 + last
}

// In the order that they're read.
fn digits_of(seed: u32) -> List<Digit> {
  claim result.size == digit_count(seed) and value(result) == seed % 10_000

  n = Int(seed)
  if n < 10 { return [n] }
  if n < 100 { return [n / 10, n % 10] }
  if n < 1000 { return [n / 100, n / 10 % 10, n % 10] }
  [n / 1000 % 10, n / 100 % 10, n / 10 % 10, n % 10]
}

// A screenshot tells each of the first 10,000 tunnels from all the rest of them.
pub proof fn short_seeds_have_their_own_numbers(short: u32, other: u32) {
  require short < 10_000 and other < 10_000 and short != other
  claim digits_of(short) != digits_of(other)
}

// It's centered on the chest, and reads from left to right whichever way that faces.
pub fn draw(edit pen: Pen, chest: Place, seed: u32) {
  claim pen.lines == old pen.lines + digit_count(seed)

  (label, digits) = (Place { ..chest, facing: 1 }, digits_of(seed))
  for k, digit in digits {
    invariant pen.lines == old pen.lines + k

    x = (F32(k) - F32(digits.size - 1) / 2) * pitch
    pen.line(label.part(x, 0).path(shapes[digit]), nib: :narrow)
  }
}
