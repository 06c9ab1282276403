// Snowy mountains, which are the laundry's ironing room.
import ../hope { Hope, Scene }
import ./cabin
import ./lake
import ./layout { Layout }
import ./moon
import ./peaks
import ./pines
import ./snowman

pub fn scene(seed: Int) -> Scene {
  claim result.line_count() == 68

  layout = Layout(seed)
  hopes = [
    Hope.from(:pale_light, seed, (edit hope) => moon.add(edit hope, layout)),
    Hope.from(:draft, seed, (edit hope) => peaks.add(edit hope, layout)),
    Hope.from(:flakes, seed, (edit hope) => cabin.add(edit hope, layout)),
    Hope.from(:whistle, seed, (edit hope) => lake.add(edit hope, layout.lake)),
    Hope.from(:pine, seed, (edit hope) => pines.add(edit hope, layout.pines)),
    Hope.from(:carrot, seed, (edit hope) => snowman.add(edit hope, layout.snowman)),
  ]

  Scene { hopes, guard: layout.snowman }
}
