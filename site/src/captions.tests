import shading { vec2 }
import ./harbor/layout as harbor
import ./mountains/layout as mountains
import ./orchard/layout as orchard
import ./playhead { Playhead }
import ./schedule { ending, first_scoop, last_ink, meeting }
import ./seeds { sample_seeds }

test "the place that he names as he leaves is the title of the next tunnel" {
  set_time_limit(3m)
  (seed, place, title) = each(
    (u32(0), "the mountains", "Almost the Mountains"),
    (u32(1), "an orchard", "Almost the Orchard"),
    (u32(4_294_967_294), "the sea", "Almost the Seaside"),
    (u32(4_294_967_295), "the mountains", "Almost the Mountains"),
  )

  expect narration(Picture(seed), ending) == "Still, he has always wanted to see {place}."
  var playhead = Playhead { seed, time: ending }
  playhead.advance(1)
  expect Picture(playhead.seed).dream.title == title
}

// ## Each figure and its clue

// A point on a figure, its clue's name on the timeline, and the two things that it's taken for.
type Pun { at: Vec2, label: Text, hoped: Text, found: Text }

fn harbor_puns(layout: harbor.Layout) -> List<Pun> {
  [
    Pun {
      at: layout.sky.light.at,
      label: "Warmth",
      hoped: "Warmth! That must be the sun.",
      found: "The sun is a dryer door.",
    },
    Pun {
      at: layout.sky.light.point(0, 20),
      label: "Sloshing",
      hoped: "Sloshing! That must be the sea.",
      found: "The surf is suds.",
    },
    Pun {
      at: layout.village.point(0, -15),
      label: "Singing",
      hoped: "Someone is singing. A fishing village!",
      found: "The village is soap on shelves.",
    },
    Pun {
      at: layout.fleet.point(0, -18),
      label: "Flapping",
      hoped: "Something flaps overhead. Sails!",
      found: "The sails are sheets.",
    },
    Pun {
      at: layout.palm.point(0, -3),
      label: "Grit",
      hoped: "White grit. Sand, and surely a palm tree!",
      found: "The palm is a mop.",
    },
    Pun {
      at: layout.lighthouse.point(0, -36),
      label: "A beam",
      hoped: "A beam sweeps by. A lighthouse!",
      found: "The lighthouse is a guard, holding a sock.",
    },
  ]
}

fn mountains_puns(layout: mountains.Layout) -> List<Pun> {
  [
    Pun {
      at: layout.sky.light.at,
      label: "Pale light",
      hoped: "A pale light! That must be the moon.",
      found: "The moon is a clock.",
    },
    Pun {
      at: layout.peaks[0].point(0, 4),
      label: "A draft",
      hoped: "An icy draft, straight off the peaks!",
      found: "The mountains are mountains of washing.",
    },
    Pun {
      at: layout.cabin.at,
      label: "Flakes",
      hoped: "White flakes! Deep snow, and a cabin snug in it.",
      found: "The cabin is a washing machine.",
    },
    Pun {
      at: layout.lake.at,
      label: "A whistle",
      hoped: "Water, steam and a whistle. A steamer on a lake!",
      found: "The steamer is an iron.",
    },
    Pun {
      at: layout.pines.point(0, -12),
      label: "Pine",
      hoped: "The scent of pine. Trees!",
      found: "The pines are coats, and pine fresh.",
    },
    Pun {
      at: layout.snowman.point(0, -21),
      label: "A carrot",
      hoped: "A carrot. There's only one explanation.",
      found: "The snowman is a guard, who has dropped his lunch.",
    },
  ]
}

fn orchard_puns(layout: orchard.Layout) -> List<Pun> {
  [
    Pun {
      at: layout.sky.light.at,
      label: "A glow",
      hoped: "A golden glow! Sunshine at last.",
      found: "The sun is a light bulb.",
    },
    Pun {
      at: layout.fence.point(0, -6),
      label: "Green fluff",
      hoped: "Something soft and green. A meadow, with a fence to lean on!",
      found: "The grass was lint, and the fence is a radiator.",
    },
    Pun {
      at: layout.trees[0].at,
      label: "Apples",
      hoped: "The scent of apples. Fruit trees!",
      found: "The trees are washing machines.",
    },
    Pun {
      at: layout.pond.at,
      label: "A trickle",
      hoped: "A trickle of water. A duck pond!",
      found: "The pond is a tub, and the duck is rubber.",
    },
    Pun {
      at: layout.hives.point(0, -8),
      label: "A hum",
      hoped: "A steady hum. Bees!",
      found: "The hives are towels.",
    },
    Pun {
      at: layout.scarecrow.point(0, -23),
      label: "Straw",
      hoped: "Straw! It's only a scarecrow.",
      found: "The scarecrow is a guard. It's the same sock.",
    },
  ]
}

fn puns(seed: u32) -> List<Pun> {
  match seed % 3 {
    0 => harbor_puns(harbor.Layout(seed))
    1 => mountains_puns(mountains.Layout(seed))
    else => orchard_puns(orchard.Layout(seed))
  }
}

test "each figure is painted after its own clue, and pointing at it gives both of its readings" {
  set_time_limit(3m)
  picture = Picture(each(sample_seeds()))
  for hope, pun in puns(picture.seed) {
    expect picture.clues[hope].label == pun.label
    expect narration(picture, meeting(hope)) == pun.hoped
    expect narration(picture, first_scoop(hope) + 4000) == pun.hoped

    expect remark(picture, pun.at, first_scoop(hope)) != pun.hoped
    expect remark(picture, pun.at, first_scoop(hope) + 9000) == pun.hoped
    expect remark(picture, pun.at, breakthrough) == pun.hoped
    expect remark(picture, pun.at, last_ink) == "{pun.hoped} {pun.found}"
  }
}

test "as he stares, each figure is unmasked in turn" {
  set_time_limit(3m)
  picture = Picture(u32(each(0..3)))
  var said = List<Text>()
  for time in breakthrough + 1..88_000 {
    caption = narration(picture, time)
    if said.last() != caption { said.push(caption) }
  }

  expect said == puns(picture.seed).map(pun => pun.found) + ["It's the prison laundry."]
}

// ## The lesser figures

test "in seed 30, the starfish, a bird and the long cloud aren't taken for other things" {
  set_time_limit(2m)
  (at, found) = each(
    (vec2(18.8, 75.6), "The starfish is a rubber glove."),
    (vec2(58.8, 15.5), "The birds are coat hangers."),
    (vec2(29.6, 9), "The cloud is a sign."),
    (vec2(96.3, 34.9), "Warmth! That must be the sun. The sun is a dryer door."),
  )

  expect (remark(Picture(30), at, 85_000) else "").ends_with(found)
}

test "in seed 30, pointing doesn't give away the guard or the sign" {
  set_time_limit(2m)
  (picture, layout) = (Picture(30), harbor.Layout(30))
  (tower, cloud) = (layout.lighthouse.point(0, -23), layout.overhead.sign.at)
  expect remark(picture, tower, 82_000) == "A beam sweeps by. A lighthouse!"
  expect remark(picture, tower, 82_001)
    == "A beam sweeps by. A lighthouse! The lighthouse is a guard, holding a sock."
  expect remark(picture, cloud, 84_000)?.contains("sign") == false
  expect remark(picture, cloud, 84_001)?.contains("sign") == true
}
