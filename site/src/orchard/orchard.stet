// An orchard, which is the laundry's machine room.
import ../clue { Clue }
import ../hope { Hope, Scene }
import ../laundry/room
import ../mix { Mix, clues_of }
import ../overhead { bird_lines }
import ./hives
import ./layout { Layout }
import ./meadow
import ./pond
import ./pumpkins
import ./scarecrow
import ./sun
import ./tractor
import ./trees
import ./windmills

pub fn scene(seed: u32) -> Scene {
  spec mix = Mix(seed)
  claim result.line_count()
    == room.lines(seed)
      + sun.lines
      + meadow.lines
      + mix.third.pick(trees.lines, windmills.lines)
      + bird_lines
      + mix.fourth.pick(pond.lines, tractor.lines)
      + mix.fifth.pick(hives.lines, pumpkins.lines)
      + scarecrow.lines
  claim every number, hope in result.hopes { hope.clue == clues_of(:orchard, seed)[number] }

  layout = Layout(seed)
  Mix { third, fourth, fifth } = layout.mix
  hopes = [
    room.first_hope(:golden_light, seed, layout.sky, layout.overhead, (edit hope) => {
      sun.add(edit hope, layout)
    }),
    Hope.from(:fluff, seed, (edit hope) => meadow.add(edit hope, layout)),
    Hope.from(third.pick(Clue.apples, :whirring), seed, (edit hope) => {
      match third {
        :a => trees.add(edit hope, layout)
        :b => windmills.add(edit hope, layout)
      }

      layout.overhead.add_birds(edit hope)
    }),
    Hope.from(fourth.pick(Clue.trickle, :roar), seed, (edit hope) => match fourth {
      :a => pond.add(edit hope, layout.pond)
      :b => tractor.add(edit hope, layout.tractor)
    }),
    Hope.from(fifth.pick(Clue.hum, :tendril), seed, (edit hope) => match fifth {
      :a => hives.add(edit hope, layout.hives)
      :b => pumpkins.add(edit hope, layout.pumpkins)
    }),
    Hope.from(:straw, seed, (edit hope) => scarecrow.add(edit hope, layout.scarecrow)),
  ]

  Scene { hopes, guard: layout.scarecrow }
}
