// A harbor, which is the laundry's wash house.
import ../clue { Clue }
import ../hope { Hope, Scene }
import ../laundry/room
import ../mix { Mix, clues_of }
import ../overhead { bird_lines }
import ./beach
import ./crane
import ./fleet
import ./huts
import ./layout { Layout }
import ./lighthouse
import ./palm
import ./sea
import ./sun
import ./village
import ./whales

pub fn scene(seed: u32) -> Scene {
  spec mix = Mix(seed)
  claim result.line_count()
    == room.lines(seed)
      + sun.lines
      + sea.lines
      + mix.third.pick(village.lines, crane.lines)
      + mix.fourth.pick(fleet.lines, whales.lines)
      + bird_lines
      + beach.lines
      + mix.fifth.pick(palm.lines, huts.lines)
      + lighthouse.lines
  claim every number, hope in result.hopes { hope.clue == clues_of(:harbor, seed)[number] }

  layout = Layout(seed)
  Mix { third, fourth, fifth } = layout.mix
  hopes = [
    room.first_hope(:warmth, seed, layout.sky, layout.overhead, (edit hope) => {
      sun.add(edit hope, layout)
    }),
    Hope.from(:sloshing, seed, (edit hope) => sea.add(edit hope, layout)),
    Hope.from(third.pick(Clue.singing, :clatter), seed, (edit hope) => match third {
      :a => village.add(edit hope, layout.village)
      :b => crane.add(edit hope, layout.crane)
    }),
    Hope.from(fourth.pick(Clue.flapping, :thud), seed, (edit hope) => {
      match fourth {
        :a => fleet.add(edit hope, layout.fleet)
        :b => whales.add(edit hope, layout.whales)
      }

      layout.overhead.add_birds(edit hope)
    }),
    Hope.from(fifth.pick(Clue.grit, :little_key), seed, (edit hope) => {
      beach.add(edit hope, layout)
      match fifth {
        :a => palm.add(edit hope, layout.palm)
        :b => huts.add(edit hope, layout.huts)
      }
    }),
    Hope.from(:beam, seed, (edit hope) => lighthouse.add(edit hope, layout.lighthouse)),
  ]

  Scene { hopes, guard: layout.lighthouse }
}
