// The random choices that compose a picture. The same seed always makes the same ones, in the same
// order, so moving, adding or dropping a roll changes all that follow it. pinned.tests notices.
import random { Rng }
import shading { Vec2, mix, vec2 }

pub type Dice { rng: Rng }

// A seed has many streams, so that changing one part of a picture doesn't reshuffle the others.
pub fn Dice.new(seed: Int, stream: Int) -> Dice { Dice { rng: random.stream(seed, stream) } }

pub fn Dice.between(edit self, low: F32, high: F32) -> F32 { mix(low, high, F32(@rng.float())) }

// A number that's within `reach` of zero.
pub fn Dice.spread(edit self, reach: F32) -> F32 { @between(-reach, reach) }

pub fn Dice.offset(edit self, reach: F32) -> Vec2 { vec2(@spread(reach), @spread(reach)) }

pub fn Dice.count(edit self, least: Int, most: Int) -> Int { @rng.between(least, most) }

// Either 1 or -1.
pub fn Dice.facing(edit self) -> F32 {
  if @count(0, 1) == 0 { 1 } else { -1 }
}

pub fn Dice.pick<T: Copy>(edit self, choices: [T]) -> T { choices[@count(0, choices.size - 1)] }

// Lays things of these widths between `left` and `right`, in any order and with uneven gaps. It
// returns the middle of each.
pub fn Dice.arrange(edit self, widths: [F32], left: F32, right: F32) -> List<F32> {
  var order = List.filled_by(widths.size, k => k)
  @rng.shuffle(edit order)
  gaps = List.filled_by(widths.size + 1, _ => @between(0.2, 1))
  slack = (right - left - widths.sum()) / gaps.sum()

  var middles = List.filled(widths.size, left), edge = left
  for turn, thing in order {
    edge += gaps[turn] * slack
    middles[thing] = edge + widths[thing] / 2
    edge += widths[thing]
  }

  middles
}
