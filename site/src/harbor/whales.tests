// The spout, which is a pair of socks.
import shading { Vec2 }
import ../captions { remark, tally }
import ../ink { Dash }
import ../picture { Picture }
import ../scenes { ends, ink_of, scene_of }
import ../schedule { is_inked }
import ./layout { Layout }

// The middles of the spout's strokes, which are the only ones of their width so high on the whales.
fn spout_of(seed: u32) -> List<Vec2> {
  pod = Layout(seed).whales
  scene_of(seed).hopes[3].paint.strokes
    .filter(
      stroke => stroke.part == :main and stroke.radius == 0.25 and stroke.at.y < pod.at.y - 11
    )
    .map(stroke => stroke.at)
}

// Whether there's ink a little way above a point, and to each side of it.
fn is_enclosed(at: Vec2, ink: [Dash]) -> Bool {
  near = ink.map(dash => dash.from - at).filter(step => step.length() < 12)
  level = near.filter(step => step.y.abs() < 0.3 and step.x.abs() < 7)
  level.any(step => step.x < 0)
    and level.any(step => step.x > 0)
    and near.any(step => step.x.abs() < 0.3 and step.y < 0)
}

fn around(spout: [Vec2], ink: [Dash]) -> List<Dash> {
  ink.filter(dash => spout.any(at => (at - dash.from).length() < 1.5))
}

fn expect_socks(seed: u32) {
  (picture, scene, spout) = (Picture(seed), scene_of(seed), spout_of(seed))
  expect spout.size == 340

  // They hide nothing, and nothing hides them. A toe may be just beside the shelves, as in seed 96.
  showing = Set.of(picture.ink.map(ends))
  for hope in scene.hopes[..4] {
    expect around(spout, ink_of(hope.pen)).all(dash => showing.has(ends(dash)))
  }

  sacks = Set.of(ink_of(scene.hopes[3].pen).map(ends))
  socks = around(spout, picture.ink).filter(dash => sacks.has(ends(dash)))
  expect socks.all(dash => not is_inked(dash.due, 78_000) and is_inked(dash.due, 80_000))
  expect spout.count(at => is_enclosed(at, socks)) > 340 * 9 / 10
}

test "in each mix that has whales, socks enclose the spout" {
  set_time_limit(3m)
  expect_socks(each(u32(0), 48, 33, 39, 42, 96, 4_294_967_295))
}

test "any whale's spout is socks" (round: u16, mix: u8) {
  set_time_limit(3m)
  expect_socks(u32(round) * 24 + [u32(0), 9, 15, 18][mix % 4])
}

test "the sack's outline is torn open where the socks come through, and goes on to each side" {
  whale = Place { at: vec2(60, 55), size: each(F32(0.88), 0.98), facing: each(F32(-1), 1) }
  ink = ink_of(Hope.from(:thud, 48, (edit hope) => add_basker(edit hope, whale, hides[0])).pen)
  crossings = [F32(-12.5), -8.85, -7.15, -3.5].map(x => {
    ink.any(dash => (dash.from - whale.point(x, -16.9)).length() < 0.5)
  })

  expect crossings == [true, false, false, true]
}

test "pointing at the spout speaks of the whales" {
  set_time_limit(2m)
  (picture, hoped) = (Picture(48), "A great, soft thud. Whales, slapping their tails!")
  expect tally(picture, 72_000) == "Spoonfuls: 43,196"
  for at in spout_of(48) {
    expect remark(picture, at, 78_000) == hoped
    expect remark(picture, at, 80_000) == "{hoped} The whales are sacks of washing."
  }
}
