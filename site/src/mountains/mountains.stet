// Snowy mountains, which are the laundry's ironing room.
import ../hope { Hope, Scene }
import ../mix { Mix, clues_of }
import ../number { digit_count }
import ./cabin
import ./chapel
import ./lake
import ./layout { Layout }
import ./moon
import ./peaks
import ./pines
import ./snow
import ./snowman
import ./tents
import ./waterfall

pub fn scene(seed: u32) -> Scene {
  spec mix = Mix(seed)
  claim result.line_count()
    == 64
      + digit_count(seed)
      + [mix.has_new_third, mix.has_new_fourth, mix.has_new_fifth].count(is_new => is_new)
  claim every number, hope in result.hopes { hope.clue == clues_of(:mountains, seed)[number] }

  layout = Layout(seed)
  hopes = [
    Hope.from(:pale_light, seed, (edit hope) => moon.add(edit hope, layout)),
    Hope.from(:draft, seed, (edit hope) => peaks.add(edit hope, layout)),
    if layout.mix.has_new_third {
      Hope.from(:clanging, seed, (edit hope) => {
        snow.paint(edit hope, layout)
        chapel.add(edit hope, layout.chapel, layout.palette)
      })
    } else {
      Hope.from(:flakes, seed, (edit hope) => {
        snow.paint(edit hope, layout)
        cabin.add(edit hope, layout)
      })
    },
    if layout.mix.has_new_fourth {
      Hope.from(
        :creaking,
        seed,
        (edit hope) => waterfall.add(edit hope, layout.waterfall, layout.palette),
      )
    } else {
      Hope.from(:whistle, seed, (edit hope) => lake.add(edit hope, layout.lake))
    },
    if layout.mix.has_new_fifth {
      Hope.from(:peg, seed, (edit hope) => tents.add(edit hope, layout.tents, layout.palette))
    } else {
      Hope.from(:pine, seed, (edit hope) => pines.add(edit hope, layout.pines))
    },
    Hope.from(:carrot, seed, (edit hope) => snowman.add(edit hope, layout.snowman)),
  ]

  Scene { hopes, guard: layout.snowman }
}
