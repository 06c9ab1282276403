import shading { Vec2 }
import ./hope { Hope }
import ./ink { Dash }
import ./path { Path }
import ./picture { Picture }
import ./reader { chest_of, read }
import ./scenes { ends, heavens, ink_of }
import ./schedule { is_inked }
import ./seeds { every_mix }

fn is_on_chest(dash: Dash, chest: Place) -> Bool {
  chest.box(-4, -2.6, 4, 2.6).depth(dash.from) > 0
}

fn points(ink: [Dash]) -> List<Vec2> {
  ink.flat_map(dash => Path { points: [dash.from, dash.to] }.subdivided(0.1))
}

fn reading(picture: Picture, time: i32) -> Text {
  chest = chest_of(picture.seed)
  read(points(picture.ink.filter(dash => is_on_chest(dash, chest) and is_inked(dash.due, time))))
}

test "the shirt has the whole of a short seed, and the last four digits of a long one" {
  set_time_limit(2m)
  (seed, expected) = each(
    (u32(0), "0"),
    (u32(9), "9"),
    (u32(10), "10"),
    (u32(30), "30"),
    (u32(99), "99"),
    (u32(100), "100"),
    (u32(999), "999"),
    (u32(1000), "1000"),
    (u32(1230), "1230"),
    (u32(4566), "4566"),
    (u32(7998), "7998"),
    (u32(9999), "9999"),
    (u32(10_000), "0000"),
    (u32(10_014), "0014"),
    (u32(4_294_967_286), "7286"),
    (u32(4_294_967_295), "7295"),
  )

  picture = Picture(seed)
  expect [i32(72_000), 74_000, 85_000].map(time => reading(picture, time))
    == ["", expected, expected]
}

test "the shirts of seeds 30, 1230, 4566 and 7998 hang on both sides of the trousers" {
  sides = [u32(30), 1230, 4566, 7998].map(seed => {
    if chest_of(seed).at.x < heavens(seed).1.uniforms.at.x { "left" } else { "right" }
  })

  expect sides == ["right", "right", "right", "left"]
}

// No less than this much paint shows between two dashes.
fn clearance(dash: Dash, other: Dash) -> F32 {
  line = Path { points: [other.from, other.to] }
  min(line.depth(dash.from).abs(), line.depth(dash.to).abs()) - dash.radius - other.radius
}

fn expect_legible(seed: u32, ink: [Dash]) {
  chest = chest_of(seed)
  digits = ink.filter(dash => is_on_chest(dash, chest))
  written = "{seed}"
  expect read(points(digits)) == written[max(written.size - 4, 0)..]

  (low, high) = Path { points: points(digits) }.bounds()
  expect (low.mix(high, 0.5) - chest.at).length() < 0.3 and high.y - low.y > 3.4

  // The shirt's outline is all the other ink nearby. A pixel is 0.15 in a window 1100 by 760.
  for other in ink.filter(dash => (dash.from - chest.at).length() < 6) {
    expect is_on_chest(other, chest) or digits.all(dash => clearance(dash, other) > 0.15)
  }
}

fn overhead_ink(seed: u32) -> List<Dash> {
  ink_of(Hope.from(:warmth, seed, (edit hope) => heavens(seed).1.add_clouds(edit hope)).pen)
}

test "a number can be read, is centered, and is clear of the outline, wherever the shirt hangs" {
  set_time_limit(3m)
  for seed in 0..12_000 by 19 { expect_legible(u32(seed), overhead_ink(u32(seed))) }
}

// Nothing nearer hides any of it, or is drawn over it.
fn expect_in_view(seed: u32) {
  (ink, chest) = (Picture(seed).ink, chest_of(seed))
  expect_legible(seed, ink)
  expect ink.filter(dash => is_on_chest(dash, chest)).map(ends)
    == overhead_ink(seed).filter(dash => is_on_chest(dash, chest)).map(ends)
}

test "in every mix, four digits are in full view" {
  set_time_limit(3m)
  expect_in_view(each(every_mix()) + 2400)
}

test "any seed's number is in full view" (seed: u32) {
  set_time_limit(3m)
  expect_in_view(seed)
}

test "with four digits, each dream's fullest mix has just the 72 lines that it may" {
  set_time_limit(2m)
  expect Picture(each(u32(2433), 2434, 2435)).lines == 72
}
