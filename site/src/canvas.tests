// What the canvas shows, as read back from its own pixels.
import shading { Vec2, srgb, vec2 }
import test_tabs { TestColor, css, wait }
import ./harbor/layout as harbor
import ./mountains/layout as mountains
import ./orchard/layout as orchard
import ./picture { Picture }
import ./scenes { ink_of, scene_of }
import ./schedule { Time, breakthrough, ending, last_ink, meeting }
import ./spoonful { throw_all }
import ./underground/fixtures { opening }
import ./underground/pose { pose_at }
import ./underground/signs { Source }
import ./viewer { Viewer, caption, is_ink }

with test_tabs

fn is_linen(color: TestColor) -> Bool {
  225 < color.r < 250 and 215 < color.g < 238 and 193 < color.b < 214
}

fn is_golden(color: TestColor) -> Bool { color.r > 220 and color.g > 110 and color.b < 150 }
fn is_blue(color: TestColor) -> Bool { Int(color.b) > Int(color.r) + 30 and color.b > 130 }
fn is_white(color: TestColor) -> Bool { color.r > 215 and color.g > 215 and color.b > 220 }
fn is_green(color: TestColor) -> Bool { Int(color.g) > Int(color.r) + 25 and color.g > color.b }

fn is_skin(color: TestColor) -> Bool {
  color.r > 225 and 170 < color.g < 205 and 135 < color.b < 168
}

// ## The figures

test "the bare canvas becomes a sun, a sky and a sea, and the ink makes a dryer" {
  set_time_limit(3m)
  layout = harbor.Layout(6)
  (sun, water) = (layout.sky.light, vec2(3, layout.sky.horizon + 6.5))
  var viewer = Viewer(6, 6000)
  expect is_linen(viewer.color(sun.point(5, 0))) and is_linen(viewer.color(water))

  viewer.go_to(breakthrough)
  expect is_golden(viewer.color(sun.point(5, 0)))
  expect is_blue(viewer.color(vec2(3, 4))) and is_blue(viewer.color(water))
  expect not viewer.finds(sun.point(-14, 0), is_ink)

  viewer.go_to(last_ink)
  expect viewer.finds(sun.point(-14, 0), is_ink) and viewer.finds(sun.point(-8.7, 0), is_ink)
  expect viewer.finds(layout.overhead.window.point(1.6, 2), is_ink)
  expect viewer.finds(layout.overhead.sign.point(-15.4, 0), is_ink)
}

test "the sails become sheets, and the lighthouse becomes a guard with a sock" {
  set_time_limit(3m)
  layout = harbor.Layout(6)
  (tower, sail) = (layout.lighthouse, layout.fleet.point(-1, -19))
  (moustache, heel) = (tower.point(-1, -34), tower.point(12.1, -21.1))
  var viewer = Viewer(6, breakthrough)
  expect [F32(-1), 0, 1].any(x => is_white(viewer.color(sail + vec2(x, 0))))
    and viewer.finds(tower.point(3, -23), is_white)
  expect not viewer.finds(moustache, is_ink) and not viewer.finds(heel, is_ink)

  viewer.go_to(last_ink)
  expect viewer.finds(moustache, is_ink) and viewer.finds(heel, is_ink)
}

test "the mountains have a moon, peaks, a cabin, a lake, pines and a snowman, each with ink" {
  set_time_limit(3m)
  layout = mountains.Layout(7)
  var viewer = Viewer(7, breakthrough)
  expect viewer.color(layout.sky.light.at).r > 225
  expect viewer.finds(layout.peaks[0].point(2, 7), is_white)
  expect viewer.finds(layout.cabin.point(4, 4), is_golden)
  expect viewer.finds(layout.lake.point(18, 0), color => is_blue(color) and color.r < 120)
  expect viewer.finds(layout.pines.point(0, -22.5), is_green)
  expect viewer.finds(layout.snowman.point(3, -11), is_white)

  inked = [
    layout.sky.light.at,
    layout.peaks[0].point(-4, 4.6),
    layout.cabin.point(-14, 0),
    layout.lake.point(13, 15),
    layout.pines.point(0, -26),
    layout.snowman.point(0, -22),
  ]

  expect not inked.any(at => viewer.finds(at, is_ink))
  viewer.go_to(last_ink)
  expect inked.all(at => viewer.finds(at, is_ink))
}

test "the orchard has a sun, a fence, trees, a pond, hives and a scarecrow, each with ink" {
  set_time_limit(3m)
  layout = orchard.Layout(8)
  var viewer = Viewer(8, breakthrough)
  expect viewer.finds(layout.sky.light.point(3.5, 0), is_golden)
  expect viewer.finds(layout.fence.point(0, -6), is_white)
  expect viewer.finds(layout.trees[0].point(0, 15), color => color.r > color.g > color.b)
  expect viewer.finds(layout.pond.point(5, 2.5), is_blue)
  expect viewer.finds(layout.hives.point(0, -5.3), color => color.g < 110)
  expect viewer.finds(layout.scarecrow.point(-3, -23), is_blue)

  inked = [
    layout.sky.light.point(0, 4.7),
    layout.fence.point(14, -5),
    layout.trees[0].point(0, -18.5),
    layout.pond.point(0, 5),
    layout.hives.point(0, -2.4),
    layout.scarecrow.point(0, -25),
  ]

  expect not inked.any(at => viewer.finds(at, is_ink))
  viewer.go_to(last_ink)
  expect inked.all(at => viewer.finds(at, is_ink))
}

// A point on each of a dream's B figures.
fn b_figure_spots(seed: u32) -> [Vec2; 3] {
  if seed % 3 == 0 {
    harbor.Layout { crane, whales, huts, .. } = harbor.Layout(seed)
    [crane.point(4.6, -30), whales.point(-9, -12), huts.point(0, -5)]
  } else if seed % 3 == 1 {
    mountains.Layout { chapel, waterfall, tents, .. } = mountains.Layout(seed)
    [chapel.point(-2.6, -22), waterfall.point(-6, -10), tents.point(12.6, -16)]
  } else {
    orchard.Layout { windmills, tractor, pumpkins, .. } = orchard.Layout(seed)
    [windmills[0].at, tractor.point(-3, -13), pumpkins.point(0, -10)]
  }
}

test "each B figure's paint arrives as he digs for it, and its ink in its own turn" {
  set_time_limit(8m)
  seed = u32(each(33..36))
  var viewer = Viewer(seed, meeting(2) + 1500)
  for k, spot in b_figure_spots(seed) {
    before = viewer.color(spot)
    viewer.go_to(meeting(k + 3) + 1500)
    expect viewer.color(spot) != before
  }

  boldest = scene_of(seed).hopes[2..5]
    .filter_map(hope => ink_of(hope.pen).max_by(dash => (dash.radius * 1000).to_int_clamped()))
  for turns in 0..=3 {
    viewer.go_to(76_000 + turns * 2000)
    expect boldest.map(dash => viewer.finds(dash.from, is_ink)) == [turns > 0, turns > 1, turns > 2]
  }
}

test "seed 48's spout is bare until the whales' turn, and has all its ink by the end of that" {
  set_time_limit(8m)
  spout = List.filled_by(40 * 24, k => vec2(92 + F32(k % 40) * 0.5, 29.5 + F32(k / 40) * 0.5))
  var viewer = Viewer(48, 78_000, window: (1100, 760))
  expect viewer.tab.is_visible("Spoonfuls: 43,196") and not viewer.colors(spout).any(is_ink)
  viewer.go_to(80_000)
  socks = viewer.colors(spout)
  expect socks.count(is_ink) > 100
  viewer.go_to(85_000)
  expect viewer.colors(spout[..40 * 18]) == socks[..40 * 18]  // The mop is below these rows.

  viewer.go_to(80_000)
  viewer.point_at(vec2(106.5, 33))
  expect caption(viewer.tab)
    == "A great, soft thud. Whales, slapping their tails! The whales are sacks of washing."
}

// ## The turns of the reveal

test "halfway through the ink, the dryer and the flagstone are there, but the guard isn't yet" {
  set_time_limit(3m)
  (layout, viewer) = (harbor.Layout(6), Viewer(6, (breakthrough + last_ink) / 2))
  expect viewer.finds(layout.sky.light.point(-14, 0), is_ink)
  expect not viewer.finds(layout.lighthouse.point(0, -26), is_ink)
  flagstone = viewer.color(vec2(viewer.tunnel.exit - 10, 79.2))
  expect 170 > flagstone.r > flagstone.b > 120
}

test "in the sails' turn, the earlier figures have their ink and the later ones have none" {
  set_time_limit(3m)
  layout = harbor.Layout(30)
  (dryer, shelves) = (layout.sky.light.point(-14, 0), layout.village.point(0, -32.4))
  (mop, glove) = (layout.palm.point(4.2, 0), vec2(19.9, 78))
  later = [mop, glove, layout.lighthouse.point(0, -26), layout.overhead.sign.point(-18, 0)]
  var viewer = Viewer(30, 79_000, window: (1400, 950))  // The glove's thin line needs the pixels.
  expect caption(viewer.tab) == "The sails are sheets."
  expect viewer.finds(dryer, is_ink) and viewer.finds(shelves, is_ink)
  expect not later.any(at => viewer.finds(at, is_ink))
  viewer.go_to(85_000)
  expect later.all(at => viewer.finds(at, is_ink))
}

test "the hangers are inked with the mountains, before the cabin's turn" {
  set_time_limit(3m)
  layout = mountains.Layout(31)
  hanger = vec2(layout.overhead.birds.at.x + 6, 2.5)
  var viewer = Viewer(31, 76_000)
  expect caption(viewer.tab) == "The mountains are mountains of washing."
  expect [layout.sky.light.at, layout.peaks[0].point(-4, 4.6), hanger].all(
    at => viewer.finds(at, is_ink)
  )
  expect not viewer.finds(layout.cabin.point(-14, 0), is_ink)
  viewer.go_to(76_001)
  expect caption(viewer.tab) == "The cabin is a washing machine."
}

test "the sign comes last, and the I key rests on it, or else before any ink" {
  set_time_limit(4m)
  layout = orchard.Layout(32)
  (bulb, tie) = (layout.sky.light.point(0, 4.7), layout.scarecrow.point(0, -25))
  spots = [bulb, tie, layout.overhead.sign.point(-18, 0), layout.overhead.sign.point(15.5, -2.2)]
  var viewer = Viewer(32, 84_000)
  expect caption(viewer.tab) == "The scarecrow is a guard. It's the same sock."
  expect spots.map(at => viewer.finds(at, is_ink)) == [true, true, false, false]

  viewer.go_to(72_000)
  for (time, words) in [
    (85_000, "It's the prison laundry."),
    (72_000, "He can taste the cider. One last push…"),
  ] {
    viewer.tab.press("i")
    wait(1999ms)
    expect viewer.tab.value("Time") == "{time}" and caption(viewer.tab) == words
    expect spots.all(at => viewer.finds(at, is_ink) == (time == 85_000))
  }
}

// ## The prisoner and his clues

test "the tunnel grows through the earth, and is lit where he is" {
  set_time_limit(3m)
  tunnel = Picture(6).tunnel
  behind_him = tunnel.floor(tunnel.stop(1) - 3) - vec2(0, 5)
  var viewer = Viewer(6, 8000)
  solid = viewer.color(behind_him)
  expect 140 > solid.r > solid.g > solid.b
  viewer.go_to(meeting(1))
  expect viewer.color(behind_him).r > 150
}

fn cheek(picture: Picture, time: Time) -> Vec2 {
  picture.tunnel.position(time) + pose_at(time).face(-0.1, 0.1)
}

test "the prisoner digs below the floor, and comes up through it" {
  set_time_limit(3m)
  picture = Picture(6)
  (digging, staring) = (cheek(picture, 8000), cheek(picture, last_ink))
  expect staring.y < 80 < digging.y
  var viewer = Viewer(6, 8000)
  expect viewer.finds(digging, is_skin)
  viewer.go_to(last_ink)
  expect viewer.finds(staring, is_skin) and not viewer.finds(digging, is_skin)
}

test "the first spoonful flies over the bare canvas, and lands as the first stroke" {
  set_time_limit(3m)
  picture = Picture(6)
  first = throw_all(picture.strokes, picture.plan, picture.tunnel)[0]
  midair = first.in_flight(5900).at
  var viewer = Viewer(6, 5900)
  expect viewer.finds(midair, is_golden) and is_linen(viewer.color(first.stroke.at))
  viewer.go_to(6700)
  expect viewer.finds(first.stroke.at, is_golden) and is_linen(viewer.color(midair))
}

test "a water pipe comes into sight as he nears it, and a rag flaps in the grate" {
  set_time_limit(3m)
  tunnel = Picture(6).tunnel
  (pipe, rag) = (opening(tunnel, 1) + vec2(2.6, -5.5), opening(tunnel, 3) + vec2(0, -5.5))
  var viewer = Viewer(6, 8000)
  expect not is_blue(viewer.color(pipe)) and viewer.color(rag).b < 100
  viewer.go_to(meeting(3) + 2000)
  expect is_blue(viewer.color(pipe)) and viewer.color(rag).b > 180
}

test "every clue is on the canvas as he notices it, and wasn't before" {
  set_time_limit(16m)
  picture = Picture(u32(each(6, 7, 8, 33, 34, 35)))
  var viewer = Viewer(picture.seed, 1)
  for hope, clue in picture.clues {
    source = Source { at: opening(picture.tunnel, hope), color: srgb(clue.color), seconds: 1.5 }
    sign = source.blobs(clue.sign).filter(blob => blob.to.y > source.at.y)
    if hope == 1 { viewer.go_to(6000) }  // The camera has pulled back by then.
    expect not sign.any(blob => viewer.shows(blob))
    viewer.go_to(meeting(hope) + 1500)
    expect sign.any(blob => viewer.shows(blob))
  }
}

test "the drain that he leaves by ends where the next tunnel's does" {
  set_time_limit(3m)
  leaving = Viewer(6, ending).color(vec2(245, 92))
  arriving = Viewer(7, 1).color(vec2(25, 92))
  expect (Int(leaving.r) - Int(arriving.r)).abs() <= 2 and arriving.r > 75
}

// ## Other devices

test "the picture comes back after the GPU is lost" {
  set_time_limit(3m)
  (viewer, sun) = (Viewer(6, meeting(1) + 1500), harbor.Layout(6).sky.light)
  viewer.tab.lose_gpu(missing_for: 3s)
  wait(6s)
  expect is_golden(viewer.color(sun.point(5, 0)))
}

test "a phone shows a close-up of him under the picture" {
  set_time_limit(3m)
  viewer = Viewer(6, 8000, window: (390, 800))
  expect is_skin(viewer.color(cheek(Picture(6), 8000), pane: 1))
  expect not viewer.tab.overflows_horizontally(css("html"))
}

test "on a phone that's on its side, he has left the old picture behind by the end" {
  set_time_limit(3m)
  tab = Viewer(6, ending, window: (844, 300)).tab
  expect is_linen(tab.color_at(css("canvas"), 10.0, 30.0))
}
