// The laundry can be read, since its things keep out of each other's way.
import shading { vec2 }
import ./harbor/beach
import ./harbor/layout as harbor_layout
import ./hope { Hope, Scene }
import ./ink { Dash, Pen }
import ./laundry/floor
import ./mountains/layout as mountains_layout
import ./mountains/mountains
import ./orchard/layout as orchard_layout
import ./orchard/orchard
import ./path { Path, origin }
import ./picture { Picture }
import ./scenes { ends, heavens, ink_of, scene_of }
import ./seeds { every_mix }

fn dashes_in(ink: [Dash], area: Path) -> Int { ink.count(dash => area.depth(dash.from) > 0) }

// ## The bulb's cord

// From just under the room's outline down to the bulb's glass, and this far to either side.
fn around_cord(seed: u32, reach: F32) -> Path {
  bulb = orchard_layout.Layout(seed).sky.light.at
  origin.box(bulb.x - reach, 1.3, bulb.x + reach, bulb.y - 8.6)
}

fn expect_clear_cord(seed: u32) {
  (scene, layout) = (orchard.scene(seed), orchard_layout.Layout(seed))

  // The first hope has the cord itself, and its sign would hide a part of that.
  clouds = Hope.from(:golden_light, seed, (edit hope) => layout.overhead.add_clouds(edit hope))
  expect dashes_in(ink_of(clouds.pen), around_cord(seed, 3)) == 0
  for hope in scene.hopes[1..] {
    expect dashes_in(ink_of(hope.pen), around_cord(seed, 3)) == 0
  }

  ink = ink_of(scene.hopes[0].pen)
  for y in 2..16 {
    expect ink.any(dash => (dash.from - vec2(layout.sky.light.at.x, F32(y))).length() < 0.5)
  }
}

test "the bulb's cord is whole, and no other ink comes near it" {
  set_time_limit(3m)
  expect_clear_cord(u32(each(0..8) * 3 + 32))
}

test "in any orchard, the bulb's cord is clear" (seed: u32) {
  set_time_limit(3m)
  expect_clear_cord(min(seed, 4_294_967_294) / 3 * 3 + 2)
}

test "in each common orchard, the cord hangs between the things overhead, and the bulb is free" {
  for seed in 2..9000 by 3 {
    orchard_layout.Layout { sky, overhead, trees, scarecrow, .. } = orchard_layout.Layout(seed)
    for (thing, half_width) in [
      (overhead.window, F32(9.4)),
      (overhead.sign, F32(18)),
      (overhead.uniforms, F32(23)),
      (overhead.birds, F32(11.8)),
    ] {
      expect (thing.at.x - sky.light.at.x).abs() > half_width + 3
    }

    expect (trees + [scarecrow]).all(figure => (figure.at.x - sky.light.at.x).abs() > 20)
  }
}

// ## The carts

fn expect_clear_carts(seed: u32) {
  (scene, layout) = (mountains.scene(seed), mountains_layout.Layout(seed))

  // The hangers are inked with the carts, but are all above them.
  carts = ink_of(scene.hopes[1].pen).filter(dash => dash.from.y > 17)
  lowest = carts.map(dash => dash.from.y).max() else panic("there are carts")
  for hope in scene.hopes[2..5] {
    expect ink_of(hope.pen).all(dash => dash.from.y > lowest + 1)
  }

  // His cap and face are in this box, with room to spare. Only the edge of the floor passes behind.
  head = layout.snowman.box(-9, -43, 9, -27)
  expect dashes_in(carts, head) == 0
  expect ink_of(scene.hopes[0].pen)
    .all(dash => head.depth(dash.from) < 0 or dash.from.y > layout.sky.horizon - 0.5)
}

test "the nearer figures stay below the carts' wheels, and the guard's head stands clear" {
  set_time_limit(3m)
  expect_clear_carts(each(List.filled_by(8, k => u32(k * 3 + 31)) + [196_606]))
}

test "in any mountains, the carts' wheels and the guard's head are clear" (seed: u32) {
  set_time_limit(3m)
  expect_clear_carts(min(seed, 4_294_967_294) / 3 * 3 + 1)
}

// ## What nearer things hide

// The ink of each main figure, as if it stood alone. That leaves out the room and the lesser ones.
fn main_ink(seed: u32, scene: Scene) -> List<List<Dash>> {
  (sky, overhead) = heavens(seed)
  scenery = Hope.from(scene.hopes[4].clue, seed, (edit hope) => {
    if seed % 3 == 0 { beach.add(edit hope, harbor_layout.Layout(seed)) }
    overhead.add_clouds(edit hope)
  })

  var room = Pen()
  floor.draw(edit room, sky.horizon)
  lesser = Set.of((ink_of(scenery.pen) + ink_of(room)).map(ends))
  hangers = overhead.birds.box(-12, -10, 12, 6.8)
  scene.hopes.map(
    hope => ink_of(hope.pen)
      .filter(dash => not lesser.has(ends(dash)) and hangers.depth(dash.from) < 0)
  )
}

fn percents_hidden(seed: u32) -> List<F64> {
  showing = Set.of(Picture(seed).ink.map(ends))
  main_ink(seed, scene_of(seed))
    .map(ink => F64(ink.count(dash => not showing.has(ends(dash)))) * 100 / F64(ink.size))
}

test "nearer things hide at most a quarter of a main figure's ink, in every mix" {
  set_time_limit(3m)
  expect percents_hidden(each(every_mix() + [105, 369, 8_382_378]))
      .filter(percent => not (percent <= 25))
    == []
}

test "in any picture, nearer things hide at most a quarter of a main figure's ink" (seed: u32) {
  set_time_limit(3m)
  expect percents_hidden(seed).filter(percent => not (percent <= 25)) == []
}

// ## How large the two choices for a place are

// The areas of the boxes around the third, fourth and fifth figures.
fn extents(seed: u32) -> List<F32> {
  main_ink(seed, scene_of(seed))[2..5].map(ink => {
    (low, high) = Path { points: ink.map(dash => dash.from) }.bounds()
    (high.x - low.x) * (high.y - low.y)
  })
}

test "a place's B figure is about as large as its A figure, and the seed varies its size" {
  set_time_limit(3m)
  first = each(30..33)  // These have all the A figures, and three seeds on have all the B ones.
  with_a = List.filled_by(8, k => extents(u32(first + k * 24)))
  with_b = List.filled_by(8, k => extents(u32(first + 3 + k * 24)))
  for figure in 0..3 {
    (a, b) = (with_a.map(all => all[figure]), with_b.map(all => all[figure]).sorted())
    expect b.sum() > a.sum() * 0.9 and b[7] > b[0] * 1.05
  }
}

// ## Where the pen goes from one thing to the next

// Whether it follows a wall, the ceiling or the back of the floor.
fn is_along_outline(dash: Dash, horizon: F32) -> Bool {
  (at, span) = (dash.from, dash.to - dash.from)
  if span.x.abs() * 3 < span.y.abs() { return not (2.5 < at.x < 157.5) }
  span.y.abs() * 3 < span.x.abs() and (at.y < 2.5 or (at.y - horizon).abs() < 0.5)
}

test "the pen's way between the floor's joints, and between the hangers, is under the outline" {
  seed = u32(each(30..33))
  (sky, overhead) = heavens(seed)
  hope = Hope.from(:warmth, seed, (edit room) => {
    floor.draw(edit room.pen, sky.horizon)
    overhead.add_birds(edit room)
  })

  // The outline is the first of the three lines, so it has the first third of the turn.
  ink = ink_of(hope.pen)
  outline = ink.filter(dash => dash.due < 72_667)
  ways = ink[outline.size..].filter(dash => is_along_outline(dash, sky.horizon))
  expect ways.count(way => way.from.y < 2.5) > 20 and ways.size > 1000
  for way in ways {
    expect outline.any(dash => dash.coverage(way.from, 0.05) > 0.99)
  }
}
