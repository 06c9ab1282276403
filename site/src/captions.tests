import shading { vec2 }
import ./harbor/layout as harbor
import ./mix { Mix }
import ./mountains/layout as mountains
import ./orchard/layout as orchard
import ./playhead { Playhead }
import ./scenes { heavens }
import ./schedule { breakthrough, ending, first_scoop, last_ink, meeting }
import ./seeds { listed_mix, sample_seeds }
import ./trace
import ./underground/fixtures { opening }

test "the place that he names as he leaves is the title of the next tunnel" {
  set_time_limit(3m)
  (seed, place, title) = each(
    (u32(0), "the mountains", "Almost the Mountains"),
    (u32(1), "an orchard", "Almost the Orchard"),
    (u32(4_294_967_294), "the sea", "Almost the Seaside"),
    (u32(4_294_967_295), "the mountains", "Almost the Mountains"),
  )

  expect narration(Picture(seed), ending) == "Still, he has always wanted to see {place}."
  var playhead = Playhead { seed, time: ending }
  playhead.advance(1)
  expect Picture(playhead.seed).dream.title == title
}

// ## Each figure and its clue

// A point on a figure, its clue's name on the timeline, and the two things that it's taken for.
type Pun { at: Vec2, label: Text, hoped: Text, found: Text }

fn harbor_puns(layout: harbor.Layout, mix: Mix) -> List<Pun> {
  [
    Pun {
      at: layout.sky.light.at,
      label: "Warmth",
      hoped: "Warmth! That must be the sun.",
      found: "The sun is a dryer door.",
    },
    Pun {
      at: layout.sky.light.point(0, 20),
      label: "Sloshing",
      hoped: "Sloshing! That must be the sea.",
      found: "The surf is suds.",
    },
    match mix.third {
      :a => Pun {
        at: layout.village.point(0, -15),
        label: "Singing",
        hoped: "Someone is singing. A fishing village!",
        found: "The village is soap on shelves.",
      }
      :b => Pun {
        at: layout.crane.point(6, -25),
        label: "Clatter",
        hoped: "A clatter of machinery. A crane, on a jetty!",
        found: "The crane is a sewing machine.",
      }
    },
    match mix.fourth {
      :a => Pun {
        at: layout.fleet.point(0, -18),
        label: "Flapping",
        hoped: "Something flaps overhead. Sails!",
        found: "The sails are sheets.",
      }
      :b => Pun {
        at: layout.whales.point(-11, -9),
        label: "A thud",
        hoped: "A great, soft thud. Whales, slapping their tails!",
        found: "The whales are sacks of washing.",
      }
    },
    match mix.fifth {
      :a => Pun {
        at: layout.palm.point(0, -3),
        label: "Grit",
        hoped: "White grit. Sand, and surely a palm tree!",
        found: "The palm is a mop.",
      }
      :b => Pun {
        at: layout.huts.point(0, -14),
        label: "A key",
        hoped: "A little key. Beach huts, on a stretch of sand!",
        found: "The beach huts are lockers.",
      }
    },
    Pun {
      at: layout.lighthouse.point(0, -36),
      label: "A beam",
      hoped: "A beam sweeps by. A lighthouse!",
      found: "The lighthouse is a guard, holding a sock.",
    },
  ]
}

fn mountains_puns(layout: mountains.Layout, mix: Mix) -> List<Pun> {
  [
    Pun {
      at: layout.sky.light.at,
      label: "Pale light",
      hoped: "A pale light! That must be the moon.",
      found: "The moon is a clock.",
    },
    Pun {
      at: layout.peaks[0].point(0, 4),
      label: "A draft",
      hoped: "An icy draft, straight off the peaks!",
      found: "The mountains are mountains of washing.",
    },
    match mix.third {
      :a => Pun {
        at: layout.cabin.at,
        label: "Flakes",
        hoped: "White flakes! Deep snow, and a cabin snug in it.",
        found: "The cabin is a washing machine.",
      }
      :b => Pun {
        at: layout.chapel.point(-2.6, -6),
        label: "Clanging",
        hoped: "Clanging! A chapel's bell, across the snow.",
        found: "The chapel is a boiler.",
      }
    },
    match mix.fourth {
      :a => Pun {
        at: layout.lake.at,
        label: "A whistle",
        hoped: "Water, steam and a whistle. A steamer on a lake!",
        found: "The steamer is an iron.",
      }
      :b => Pun {
        at: layout.waterfall.point(-6, -12),
        label: "Creaking",
        hoped: "Creaks and splashes. A waterfall, turning a wheel!",
        found: "The waterfall is a mangle.",
      }
    },
    match mix.fifth {
      :a => Pun {
        at: layout.pines.point(0, -12),
        label: "Pine",
        hoped: "The scent of pine. Trees!",
        found: "The pines are coats, and pine fresh.",
      }
      :b => Pun {
        at: layout.tents.point(9, -16),
        label: "A peg",
        hoped: "A wooden peg. Someone has pitched tents!",
        found: "The tents are clothes horses.",
      }
    },
    Pun {
      at: layout.snowman.point(0, -21),
      label: "A carrot",
      hoped: "A carrot. There's only one explanation.",
      found: "The snowman is a guard, who has dropped his lunch.",
    },
  ]
}

fn orchard_puns(layout: orchard.Layout, mix: Mix) -> List<Pun> {
  [
    Pun {
      at: layout.sky.light.at,
      label: "A glow",
      hoped: "A golden glow! Sunshine at last.",
      found: "The sun is a light bulb.",
    },
    Pun {
      at: layout.fence.point(0, -6),
      label: "Green fluff",
      hoped: "Something soft and green. A meadow, with a fence to lean on!",
      found: "The grass was lint, and the fence is a radiator.",
    },
    match mix.third {
      :a => Pun {
        at: layout.trees[0].at,
        label: "Apples",
        hoped: "The scent of apples. Fruit trees!",
        found: "The trees are washing machines.",
      }
      :b => Pun {
        at: layout.windmills[0].at,
        label: "Whirring",
        hoped: "A whirring, and a breeze. Windmills!",
        found: "The windmills are electric fans.",
      }
    },
    match mix.fourth {
      :a => Pun {
        at: layout.pond.at,
        label: "A trickle",
        hoped: "A trickle of water. A duck pond!",
        found: "The pond is a tub, and the duck is rubber.",
      }
      :b => Pun {
        at: layout.tractor.point(-3, -11.6),
        label: "A roar",
        hoped: "The roar of a motor, and dust. A tractor!",
        found: "The tractor is a vacuum cleaner.",
      }
    },
    match mix.fifth {
      :a => Pun {
        at: layout.hives.point(0, -8),
        label: "A hum",
        hoped: "A steady hum. Bees!",
        found: "The hives are towels.",
      }
      :b => Pun {
        at: layout.pumpkins.point(0, -10),
        label: "A tendril",
        hoped: "A curly tendril. Pumpkins, and prize ones!",
        found: "The pumpkins are balls of wool.",
      }
    },
    Pun {
      at: layout.scarecrow.point(0, -23),
      label: "Straw",
      hoped: "Straw! It's only a scarecrow.",
      found: "The scarecrow is a guard. It's the same sock.",
    },
  ]
}

fn puns(seed: u32) -> List<Pun> {
  match seed % 3 {
    0 => harbor_puns(harbor.Layout(seed), listed_mix(seed))
    1 => mountains_puns(mountains.Layout(seed), listed_mix(seed))
    else => orchard_puns(orchard.Layout(seed), listed_mix(seed))
  }
}

// It's tried on both sides of the start of every turn.
fn expect_pointing(picture: Picture, pun: Pun, told_from: Time) {
  hope = picture.clues.find_where(clue => clue.label == pun.label) else panic("it has a clue")
  for time in List.filled_by(14, k => breakthrough + k / 2 * 2000 + k % 2) + [last_ink, ending] {
    expect remark(picture, pun.at, time)
      == (if time < told_from { pun.hoped } else { "{pun.hoped} {pun.found}" })
    expect trace.blobs(picture, pun.at, time)[0].from == opening(picture.tunnel, hope)
  }
}

test "each figure is painted after its own clue, and pointing at it gives both of its readings" {
  set_time_limit(3m)
  picture = Picture(each(sample_seeds()))
  for hope, pun in puns(picture.seed) {
    expect picture.clues[hope].label == pun.label
    expect narration(picture, meeting(hope)) == pun.hoped
    expect narration(picture, first_scoop(hope) + 4000) == pun.hoped

    expect remark(picture, pun.at, first_scoop(hope)) != pun.hoped
    expect remark(picture, pun.at, first_scoop(hope) + 9000) == pun.hoped
    expect_pointing(picture, pun, told_from: 72_001 + hope * 2000)
  }
}

test "as he stares, each figure is unmasked in turn" {
  set_time_limit(3m)
  picture = Picture(u32(each(0..3)))
  var said = List<Text>()
  for time in breakthrough + 1..88_000 {
    caption = narration(picture, time)
    if said.last() != caption { said.push(caption) }
  }

  expect said == puns(picture.seed).map(pun => pun.found) + ["It's the prison laundry."]
}

// ## The lesser figures

test "in seed 30, the starfish, a bird and the long cloud aren't taken for other things" {
  set_time_limit(2m)
  (at, found) = each(
    (vec2(18.8, 75.6), "The starfish is a rubber glove."),
    (vec2(58.8, 15.5), "The birds are coat hangers."),
    (vec2(29.6, 9), "The cloud is a sign."),
    (vec2(96.3, 34.9), "Warmth! That must be the sun. The sun is a dryer door."),
  )

  expect (remark(Picture(30), at, 85_000) else "").ends_with(found)
}

test "in seed 30, pointing doesn't give away the guard or the sign" {
  set_time_limit(2m)
  (picture, layout) = (Picture(30), harbor.Layout(30))
  (tower, cloud) = (layout.lighthouse.point(0, -23), layout.overhead.sign.at)
  expect remark(picture, tower, 82_000) == "A beam sweeps by. A lighthouse!"
  expect remark(picture, tower, 82_001)
    == "A beam sweeps by. A lighthouse! The lighthouse is a guard, holding a sock."
  expect remark(picture, cloud, 84_000)?.contains("sign") == false
  expect remark(picture, cloud, 84_001)?.contains("sign") == true
}

// What he takes the sky, the cloud and the streaks for, in each dream.
const sky_guesses: List<(Text, Text, Text)> = [
  (
    "Warmth! That must be the open sky.",
    "Warmth! Just the day for one long, lazy cloud.",
    "Warmth! There must be streaks of summer cloud.",
  ),
  (
    "A pale light! That must be the wide winter sky.",
    "A pale light! A long cloud, with a silver lining.",
    "A pale light! There must be streaks of snow cloud.",
  ),
  (
    "A golden glow! Open sky at last.",
    "A golden glow! Surely it's gilding a cloud.",
    "A golden glow! Those must be streaks of cloud, all lit up.",
  ),
]

// The birds' clue, what he makes of it, and when its turn begins.
fn bird_guess(seed: u32) -> (Text, Text, Time) {
  match seed % 3 {
    0 if listed_mix(seed).fourth == :b =>
      ("A thud", "A great, soft thud. That will have put up the birds!", 78_001)
    0 => ("Flapping", "Something flaps overhead. Birds!", 78_001)
    1 => ("A draft", "An icy draft, and birds soaring on it!", 74_001)
    2 if listed_mix(seed).third == :b =>
      ("Whirring", "A whirring, and a breeze. Birds, riding on it!", 76_001)
    else => ("Apples", "The scent of apples. That will bring the birds!", 76_001)
  }
}

// Each comes with the time at which its ink begins.
fn lesser_puns(picture: Picture) -> List<(Pun, Time)> {
  (_, overhead) = heavens(picture.seed)
  (label, (sky, cloud, streaks)) = (picture.clues[0].label, sky_guesses[picture.seed % 3])

  // The sky shows between a streak's strokes, so this is the middle of one.
  streak = picture.strokes
      .map(stroke => stroke.at)
      .last_where(at => (at - overhead.uniforms.point(-6, -4)).length() < 0.6)
    else panic("there's paint here")
  var all: List<(Pun, Time)> = [
    (Pun { at: overhead.window.at, label, hoped: sky, found: "The sky is the back wall." }, 72_001),
    (Pun { at: overhead.sign.at, label, hoped: cloud, found: "The cloud is a sign." }, 84_001),
    (Pun { at: streak, label, hoped: streaks, found: "The streaks are prison stripes." }, 72_001),
  ]

  // No layout says where a bird's body or a starfish's arm is, but each is a stroke of its own
  // size.
  (bird_label, birds, birds_told_from) = bird_guess(picture.seed)
  for stroke in picture.strokes {
    if stroke.reach == vec2(0.2, 0.8) {
      found = "The birds are coat hangers."
      all.push((Pun { at: stroke.at, label: bird_label, hoped: birds, found }, birds_told_from))
    } else if stroke.radius == 0.7 and stroke.color.g < stroke.color.r / 3 {
      (star_label, hoped) = if listed_mix(picture.seed).fifth == :b {
        ("A key", "A little key. Sand to lose it in, and surely a starfish!")
      } else {
        ("Grit", "White grit. Sand, and surely a starfish!")
      }

      found = "The starfish is a rubber glove."
      all.push((Pun { at: stroke.at, label: star_label, hoped, found }, 80_001))
    }
  }

  all
}

test "each lesser figure has its own words, its clue's trail, and its truth from its own turn on" {
  set_time_limit(3m)
  picture = Picture(each(sample_seeds() + [30, 31, 32]))
  lesser = lesser_puns(picture)
  expect lesser.size == (if picture.dream == :harbor { 10 } else { 5 })
  for (pun, told_from) in lesser { expect_pointing(picture, pun, told_from) }
}

test "nothing far from the sun, the moon or a lesser figure is called by its name" {
  set_time_limit(3m)
  picture = Picture(u32(each(30..33)))
  (sky, overhead) = heavens(picture.seed)
  light = puns(picture.seed)[0].found
  for k in 0..800 {
    at = vec2(2 + F32(k % 40) * 4, 2 + F32(k / 40) * 4)
    said = remark(picture, at, last_ink) else continue
    for (truth, is_near) in [
      (light[..], sky.light.local(at).length() < sky.radius * 1.4),
      ("the back wall.", at.y < sky.horizon + 3),
      ("a sign.", overhead.sign.box(-24, -7, 24, 6).depth(at) > 0),
      ("prison stripes.", overhead.uniforms.box(-24, -6, 24, 6).depth(at) > 0),
      ("coat hangers.", overhead.birds.box(-13, -3, 13, 8).depth(at) > 0),
      ("a rubber glove.", picture.seed == 30 and (at - vec2(18.8, 76)).length() < 5),
    ] {
      expect is_near or not said.ends_with(truth)
    }
  }
}

test "none of his guesses has a truth in it, or mentions the laundry" {
  truths = Clue.all.flat_map(clue => Part.all.map(part => truth(clue, part)))
  said = guess(each(Clue.all), each(Part.all))
  expect not said.contains("laundry") and not truths.any(found => said.contains(found))
}

test "every figure has words of its own, and the meadow's are the longest by far" {
  expect Set.of(Clue.all.map(clue => guess(clue, :main))).size == 27
  expect Set.of(Clue.all.map(clue => truth(clue, :main))).size == 27
  longest = guess(:fluff, :main).size + truth(:fluff, :main).size
  for clue in Clue.all.filter(other => other != :fluff) {
    expect Part.all.all(part => guess(clue, part).size + truth(clue, part).size < longest - 15)
  }
}
