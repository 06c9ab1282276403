// Snowy mountains, which are the laundry's ironing room.
import ../clue { Clue }
import ../hope { Hope, Scene }
import ../laundry/room
import ../mix { Mix, clues_of }
import ../overhead { bird_lines }
import ./cabin
import ./chapel
import ./lake
import ./layout { Layout }
import ./moon
import ./peaks
import ./pines
import ./snow
import ./snowman
import ./tents
import ./waterfall

pub fn scene(seed: u32) -> Scene {
  spec mix = Mix(seed)
  claim result.line_count()
    == room.lines(seed)
      + moon.lines
      + peaks.lines
      + bird_lines
      + mix.third.pick(cabin.lines, chapel.lines)
      + mix.fourth.pick(lake.lines, waterfall.lines)
      + mix.fifth.pick(pines.lines, tents.lines)
      + snowman.lines
  claim every number, hope in result.hopes { hope.clue == clues_of(:mountains, seed)[number] }

  layout = Layout(seed)
  Mix { third, fourth, fifth } = layout.mix
  hopes = [
    room.first_hope(:pale_light, seed, layout.sky, layout.overhead, (edit hope) => {
      moon.add(edit hope, layout)
    }),
    Hope.from(:draft, seed, (edit hope) => {
      peaks.add(edit hope, layout)
      layout.overhead.add_birds(edit hope)
    }),
    Hope.from(third.pick(Clue.flakes, :clanging), seed, (edit hope) => {
      snow.paint(edit hope, layout)
      match third {
        :a => cabin.add(edit hope, layout)
        :b => chapel.add(edit hope, layout.chapel, layout.palette)
      }
    }),
    Hope.from(fourth.pick(Clue.whistle, :creaking), seed, (edit hope) => match fourth {
      :a => lake.add(edit hope, layout.lake)
      :b => waterfall.add(edit hope, layout.waterfall, layout.palette)
    }),
    Hope.from(fifth.pick(Clue.pine, :peg), seed, (edit hope) => match fifth {
      :a => pines.add(edit hope, layout.pines)
      :b => tents.add(edit hope, layout.tents, layout.palette)
    }),
    Hope.from(:carrot, seed, (edit hope) => snowman.add(edit hope, layout.snowman)),
  ]

  Scene { hopes, guard: layout.snowman }
}
