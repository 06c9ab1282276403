// Each seed composes a different double picture, and by enough for a viewer to see it.
import shading { Rgb, Vec2, black }
import ./dream { Dream, dream_of }
import ./harbor/layout as harbor
import ./mountains/layout as mountains
import ./orchard/layout as orchard
import ./overhead { Overhead }
import ./painting { height, width }
import ./path { Place }
import ./picture { Picture }
import ./schedule { hope_count }
import ./seeds { listed_mix, sample_seeds }

// The unit square of the canvas that a point is in.
fn square(at: Vec2) -> (Int, Int) {
  (at.x.floor().to_int_clamped(), at.y.floor().to_int_clamped())
}

fn percent_of_ink_moved(picture: Picture, other: Picture) -> Int {
  inked = Set.of(other.ink.map(dash => square(dash.from)))
  picture.ink.count(dash => not inked.has(square(dash.from))) * 100 / picture.ink.size
}

// The mean color of the strokes in each patch of a 16 by 8 grid.
fn patches(picture: Picture) -> List<Rgb> {
  var totals = List.filled(128, (black, 0))
  for stroke in picture.strokes {
    edit total = totals[
      (stroke.at.y / 10).to_int_clamped(0, 7) * 16 + (stroke.at.x / 10).to_int_clamped(0, 15)
    ]
    total = (total.0 + stroke.color, total.1 + 1)
  }

  totals.map(((color, count)) => color * (1 / F32(count)))
}

fn patches_recolored(picture: Picture, other: Picture) -> Int {
  var count = 0
  others = patches(other)
  for k, color in patches(picture) {
    change = color - others[k]
    if change.r.abs() + change.g.abs() + change.b.abs() > 0.2 { count += 1 }
  }

  count
}

test "two pictures of a dream differ in a fifth of their ink, and an eighth of their colors" {
  set_time_limit(3m)
  dream = each(Dream.all)
  pictures = sample_seeds().filter(seed => dream_of(seed) == dream).map(seed => Picture(seed))
  expect pictures.size == 8
  for k, picture in pictures {
    for other in pictures[..k] {
      expect percent_of_ink_moved(picture, other) >= 20
      expect patches_recolored(picture, other) >= 16
    }
  }

  // No two hopes share their brushwork, either.
  grains = pictures.flat_map(
    picture => List.filled_by(
      hope_count,
      hope => "{picture.strokes[picture.plan.strokes_before(hope)].grain}",
    )
  )
  expect Set.of(grains).size == 8 * hope_count
}

// ## Layouts, which are cheap enough to try by the thousand

// Its first figure is the sun or the moon, and its last is the guard.
type Look { sky: [u32; 5], overhead: Overhead, figures: List<Place> }

fn Look.new(seed: u32) -> Look {
  mix = listed_mix(seed)
  match dream_of(seed) {
    :harbor => {
      layout = harbor.Layout(seed)
      mixed = [
        if mix.third == :a { layout.village } else { layout.crane },
        if mix.fourth == :a { layout.fleet } else { layout.whales },
        if mix.fifth == :a { layout.palm } else { layout.huts },
      ]

      Look {
        sky: layout.sky.colors,
        overhead: layout.overhead,
        figures: [layout.sky.light] + mixed + [layout.lighthouse],
      }
    }
    :mountains => {
      layout = mountains.Layout(seed)
      mixed = [
        if mix.third == :a { layout.cabin } else { layout.chapel },
        if mix.fourth == :a { layout.lake } else { layout.waterfall },
        if mix.fifth == :a { layout.pines } else { layout.tents },
      ]

      Look {
        sky: layout.sky.colors,
        overhead: layout.overhead,
        figures: [layout.sky.light] + mixed + [layout.snowman],
      }
    }
    :orchard => {
      layout = orchard.Layout(seed)
      mixed = [
        if mix.third == :a { layout.trees[0] } else { layout.windmills[0] },
        if mix.fourth == :a { layout.pond } else { layout.tractor },
        if mix.fifth == :a { layout.hives } else { layout.pumpkins },
      ]

      Look {
        sky: layout.sky.colors,
        overhead: layout.overhead,
        figures: [layout.sky.light] + mixed + [layout.scarecrow],
      }
    }
  }
}

// The page picks its first tunnel from the seeds below 9,000.
fn common_looks(dream: Dream) -> List<Look> {
  List.filled_by(3000, k => Look(u32(k * 3 + Int(dream))))
}

test "no two of the common seeds put everything in the same places" {
  places = common_looks(each(Dream.all)).map(look => {
    Overhead { window, sign, uniforms, birds, .. } = look.overhead
    (look.figures + [window, sign, uniforms, birds]).map(place => square(place.at))
  })

  expect Set.of(places).size == places.size
}

test "each dream has three skies, and none is rare" {
  var counts = Map<[u32; 5], Int>()
  for look in common_looks(each(Dream.all)) { counts.get_or_insert(look.sky, 0) += 1 }
  expect counts.size == 3 and counts.all((_, count) => count > 800)
}

test "in every mix, the figures come in a dozen orders or more, and the guard in many sizes" {
  first = each(0..24)
  looks = List.filled_by(375, k => Look(u32(first + k * 24)))
  orders = looks.map(look => [0, 1, 2, 3, 4].sorted_by(k => square(look.figures[k].at).0))
  expect Set.of(orders).size >= 12
  sizes = looks.map(look => (look.figures[4].size * 100).to_int_clamped())
  expect Set.of(sizes).size >= 8
}

fn Look.is_sound(self) -> Bool {
  @figures.all(figure => {
    5 < figure.at.x < width - 5
      and 5 < figure.at.y < height
      and figure.size > 0.5
      and figure.facing.abs() == 1
  }) and @figures[4].at.x > width * 0.7
}

test "every figure is on the canvas, with the guard at the far end of the tunnel" {
  expect common_looks(each(Dream.all)).all(look => look.is_sound())
}

test "any seed keeps its figures on the canvas" (seed: u32) { expect Look(seed).is_sound() }
