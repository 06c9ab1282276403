// The ink and the captions keep in step, from the breakthrough to the sigh.
import ./captions { narration }
import ./harbor/harbor
import ./hope { Hope, Scene }
import ./ink { Dash }
import ./laundry/floor
import ./overhead { Overhead }
import ./picture { Picture }
import ./scenes { ends, heavens, ink_of, scene_of }
import ./schedule { is_inked }
import ./seeds { sample_seeds }

test "the guard isn't drawn under the caption about the sails" {
  set_time_limit(2m)
  (picture, guard) = (Picture(30), ink_of(harbor.scene(30).hopes[5].pen).map(dash => dash.from))
  expect narration(picture, 79_000) == "The sails are sheets."
  expect picture.ink.count(dash => is_inked(dash.due, 79_000) and guard.has(dash.from)) == 0
}

// ## A plain model of the turns, which goes by who drew a dash and where it is

// The ink of each of the six figures, and then the sign's.
fn ink_by_turn(picture: Picture, scene: Scene, overhead: Overhead) -> List<List<Dash>> {
  var turn_of = Map<(u32, u32, u32, u32), Int>()
  for number, hope in scene.hopes {
    for dash in ink_of(hope.pen) { turn_of[ends(dash)] = number }
  }

  for dash in ink_of(floor.cracks(picture.tunnel.exit)) { turn_of[ends(dash)] = 0 }

  // The window and the uniforms hang beside the sign, which is 36 wide.
  clouds = Hope.from(picture.clues[0], picture.seed, (edit hope) => overhead.add_clouds(edit hope))
  for dash in ink_of(clouds.pen) {
    turn_of[ends(dash)] = if (dash.from.x - overhead.sign.at.x).abs() < 19 { 6 } else { 0 }
  }

  var turns = List.filled(7, List<Dash>())
  for dash in picture.ink {
    turns[turn_of.get(ends(dash)) else panic("nobody drew this dash")].push(dash)
  }

  turns
}

// A turn's lines have equal shares of its time. A millisecond that two of them share isn't counted.
fn lines_showing(ink: [Dash], lines: Int, first: Int, last: Int) -> Int {
  length = last - first + 1
  shares =
    ink.map(dash => (Int(dash.due) - first) * lines).filter(at => at % length + lines <= length)
  Set.of(shares.map(at => at / length)).size
}

fn expect_in_step(picture: Picture) {
  (scene, (_, overhead)) = (scene_of(picture.seed), heavens(picture.seed))

  // The first turn loses the sign's eight lines, and gains the cracks.
  var lines = scene.hopes.map(hope => hope.pen.lines) + [8]
  lines[0] += 1 - 8

  var said = List<Text>(), showing = 0
  for turn, ink in ink_by_turn(picture, scene, overhead) {
    (first, last) = (72_001 + turn * 2000, min(74_000 + turn * 2000, 85_000))
    drawn = [first - 1, (first + last) / 2, last].map(
      time => ink.count(dash => is_inked(dash.due, i32(time)))
    )
    expect 0 == drawn[0] < drawn[1] < drawn[2] == ink.size
    showing += lines_showing(ink, lines[turn], first, last)

    caption = narration(picture, first)
    for time in first..=last { expect narration(picture, time) == caption }
    said.push(caption)
  }

  // captions.tests has the six truths, in their order.
  expect Set.of(said).size == 7 and said[6] == "It's the prison laundry."
  expect 36 <= showing <= picture.lines
}

test "all of a figure's ink is drawn in its own turn, under one caption, and the sign's is last" {
  set_time_limit(3m)
  expect_in_step(Picture(each(sample_seeds() + [30, 31, 32])))
}

test "any seed's ink keeps in step with its captions" (seed: u32) {
  set_time_limit(3m)
  expect_in_step(Picture(seed))
}
