// What the shirt's number and the spout's socks had to leave alone. These fingerprints were taken
// before either came.
import shading { Vec2 }
import ./harbor/layout as harbor
import ./path { Path, origin }
import ./picture { Picture }
import ./scenes { ends, fingerprint, heavens, ink_numbers, paint_numbers }
import ./seeds { every_mix, is_new }

// Where there's new ink, or where the pen now goes on from one line to the next.
fn redrawn(seed: u32) -> List<Path> {
  (sky, overhead) = heavens(seed)
  var areas: List<Path> = [
    overhead.uniforms.box(-12, -2.8, -4, 3),
    overhead.birds.box(-12, -10, 0, 7.5),
    origin.box(0, 0, 160, 2.5),
    origin.box(0, 0, 2.5, 81),
    origin.box(157.5, 0, 160, 81),
    origin.box(0, sky.horizon - 0.3, 160, sky.horizon + 0.3),
  ]

  if seed % 3 == 0 and is_new(seed, "fourth") {
    // The spout, and the knot of each sack.
    pod = harbor.Layout(seed).whales
    areas.extend([pod.box(-28, -30, -5, -9), pod.box(0, -21, 5, -13), pod.box(17, -30, 22, -20)])
  }

  areas
}

fn is_in(areas: [Path], at: Vec2) -> Bool { areas.any(area => area.depth(at) > 0) }

fn prints(seeds: [u32]) -> (u32, u32) {
  var paint = List<F32>(), ink = List<F32>()
  for seed in seeds {
    (picture, areas) = (Picture(seed), redrawn(seed))
    paint.append(paint_numbers(picture.strokes))

    // The order in which the pen drew them doesn't show.
    kept = picture.ink.filter(dash => not is_in(areas, dash.from))
    ink.append(ink_numbers(kept.sorted_by(dash => (ends(dash), dash.radius.bits()))))
  }

  (fingerprint(paint), fingerprint(ink))
}

test "every mix keeps its paint, and the rest of its ink, to the bit" {
  set_time_limit(5m)
  expect prints(every_mix()) == (3_519_317_335, 2_277_489_290)
}

test "so do the shortest and the longest numbers" {
  set_time_limit(3m)
  expect prints([0, 1230, 4566, 7998, 10_014, 4_294_967_286]) == (1_180_920_908, 2_074_550_861)
}
