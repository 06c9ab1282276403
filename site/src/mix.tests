// Which figures a seed has, and that those it hasn't leave nothing behind.
import shading { vec2 }
import ./captions { narration, remark, tally }
import ./figure { Part }
import ./laundry/room
import ./orchard/layout as orchard
import ./orchard/sun
import ./painting { height }
import ./picture { Picture }
import ./scenes { ends, ink_of, scene_of }
import ./schedule { ending, is_inked, meeting }
import ./seeds { every_mix }
import ./stroke { Stroke }
import ./trace
import ./underground/fixtures { opening }

fn labels(seed: u32) -> Text { Picture(seed).clues.map(clue => clue.label).join(", ") }

test "each seed has the clues that its remainder gives it" {
  set_time_limit(3m)
  (seed, expected) = each(
    (u32(30), "Warmth, Sloshing, Singing, Flapping, Grit, A beam"),
    (u32(31), "Pale light, A draft, Flakes, A whistle, Pine, A carrot"),
    (u32(32), "A glow, Green fluff, Apples, A trickle, A hum, Straw"),
    (u32(33), "Warmth, Sloshing, Clatter, A thud, A key, A beam"),
    (u32(34), "Pale light, A draft, Clanging, Creaking, A peg, A carrot"),
    (u32(35), "A glow, Green fluff, Whirring, A roar, A tendril, Straw"),
    (u32(36), "Warmth, Sloshing, Singing, Flapping, A key, A beam"),
    (u32(43), "Pale light, A draft, Flakes, Creaking, A peg, A carrot"),
    (u32(46), "Pale light, A draft, Clanging, A whistle, Pine, A carrot"),
    (u32(47), "A glow, Green fluff, Whirring, A trickle, A hum, Straw"),
    (u32(4_294_967_295), "Warmth, Sloshing, Clatter, A thud, Grit, A beam"),
    (u32(1), "Pale light, A draft, Flakes, Creaking, Pine, A carrot"),
    (u32(2), "A glow, Green fluff, Apples, A roar, A hum, Straw"),
    (u32(3), "Warmth, Sloshing, Clatter, Flapping, A key, A beam"),
  )

  expect labels(seed) == expected
}

test "24 seeds in a row have different clues and a few dozen lines, and then the clues repeat" {
  set_time_limit(3m)
  pictures = every_mix().map(seed => Picture(seed))
  expect Set.of(pictures.map(picture => picture.clues)).size == 24
  expect pictures.all(picture => 36 <= picture.lines <= 72)
  (first, again) = (pictures[0], Picture(54))
  expect again.clues == first.clues and again.strokes != first.strokes and again.ink != first.ink
  expect tally(first, 72_000) == "Spoonfuls: 44,259"
}

// Words that belong to one figure alone.
const own_words: List<(Clue, List<Text>)> = [
  (:singing, ["singing", "village", "soap"]),
  (:flapping, ["flaps", "sail", "sheet"]),
  (:grit, ["grit", "palm", "mop"]),
  (:flakes, ["flakes", "cabin"]),
  (:whistle, ["whistle", "steamer", "lake!", "iron"]),
  (:pine, ["pine", "coats"]),
  (:apples, ["apples", "fruit", "the trees", "washing machines"]),
  (:trickle, ["trickle", "pond", "duck"]),
  (:hum, ["hum", "bees", "hives", "towels"]),
  (:clatter, ["clatter", "crane", "sewing"]),
  (:thud, ["thud", "whales", "sacks"]),
  (:little_key, ["key", "huts", "lockers"]),
  (:clanging, ["clanging", "chapel", "boiler"]),
  (:creaking, ["creaks", "waterfall", "mangle"]),
  (:peg, ["peg", "tents", "horses"]),
  (:whirring, ["whirring", "windmills", "fans"]),
  (:roar, ["roar", "tractor", "vacuum"]),
  (:tendril, ["tendril", "pumpkins", "wool"]),
]

test "the captions speak of each figure that's there, and of no other, even under the pointer" {
  set_time_limit(5m)
  picture = Picture(each(every_mix()))
  var said = Set<Text>()
  for time in 0..=ending by 500 { said.add(narration(picture, time)) }
  for k in 0..picture.strokes.size by 200 {
    said.add(remark(picture, picture.strokes[k].at, 85_000) else "")
  }

  for (clue, words) in own_words {
    for word in words {
      is_said = said.any(caption => caption.lower_ascii().contains(word))
      expect (word, is_said) == (word, picture.clues.has(clue))
    }
  }
}

test "in seed 36, the huts have the fifth place's times for their paint, their ink and their captions" {
  set_time_limit(2m)
  picture = Picture(36)
  expect picture.plan.thrown(45_399) <= picture.plan.strokes_before(4)
  expect narration(picture, 45_399) == "Something flaps overhead. Sails!"
  expect narration(picture, 45_400) == "A little key. Beach huts, on a stretch of sand!"
  expect narration(picture, 80_000) == "The sails are sheets."
  for time in 80_001..=82_000 {
    expect narration(picture, time) == "The beach huts are lockers."
  }

  drawn = Set.of(ink_of(scene_of(36).hopes[4].pen).map(ends))
  lockers = picture.ink.filter(dash => drawn.has(ends(dash)))
  expect lockers.size > 1000
  expect lockers.all(dash => not is_inked(dash.due, 80_000) and is_inked(dash.due, 82_000))
}

test "the starfish goes to the huts' clue in seed 36, and the birds to the windmills' in 47" {
  set_time_limit(2m)
  (seed, part, hope, told_from, hoped, found) = each(
    (
      u32(36),
      Part.starfish,
      4,
      80_001,
      "A little key. Sand to lose it in, and surely a starfish!",
      "The starfish is a rubber glove.",
    ),
    (
      u32(47),
      Part.birds,
      2,
      76_001,
      "A whirring, and a breeze. Birds, riding on it!",
      "The birds are coat hangers.",
    ),
  )

  picture = Picture(seed)
  stroke = picture.strokes.last_where(last => last.part == part) else panic("it's painted")
  expect remark(picture, stroke.at, told_from - 1) == hoped
  expect remark(picture, stroke.at, told_from) == "{hoped} {found}"
  expect trace.blobs(picture, stroke.at, told_from - 1)[0].from == opening(picture.tunnel, hope)
}

test "in every mix, the sand or the snow goes from edge to edge, and his guess accounts for it" {
  set_time_limit(3m)
  seed = each(every_mix().filter(number => number % 3 != 2))
  (hope, ground) = if seed % 3 == 0 { (4, "sand") } else { (2, "snow") }
  picture = Picture(seed)
  laid = picture.plan.strokes_before(hope)
  for x in 4..160 by 8 {
    at = vec2(F32(x), height - 2)
    expect picture.strokes[laid..picture.plan.strokes_before(hope + 1)].any(
      stroke => (stroke.at - at).length() < 1
        and stroke.color.r + stroke.color.g + stroke.color.b > 1.2
    )
  }

  expect narration(picture, meeting(hope)).lower_ascii().contains(ground)
}

fn sky_strokes(layout: orchard.Layout) -> List<Stroke> {
  first = room.first_hope(:golden_light, 47, layout.sky, layout.overhead, (edit hope) => {
    sun.add(edit hope, layout)
  })

  first.paint.strokes
}

test "the pale patches behind the machines go when the trees do" {
  set_time_limit(2m)
  layout = orchard.Layout(47)
  bare = sky_strokes(orchard.Layout { ..layout, trees: [] })
  expect scene_of(47).hopes[0].paint.strokes == bare
  expect sky_strokes(orchard.Layout { ..layout, mix: Mix(32) }) != bare
}
