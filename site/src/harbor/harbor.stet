// A harbor, which is the laundry's wash house.
import ../hope { Hope, Scene }
import ./beach
import ./fleet
import ./layout { Layout }
import ./lighthouse
import ./sea
import ./sun
import ./village

pub fn scene(seed: Int) -> Scene {
  claim result.line_count() == 66

  layout = Layout(seed)
  hopes = [
    Hope.from(:warmth, seed, (edit hope) => sun.add(edit hope, layout)),
    Hope.from(:sloshing, seed, (edit hope) => sea.add(edit hope, layout)),
    Hope.from(:singing, seed, (edit hope) => village.add(edit hope, layout.village)),
    Hope.from(:flapping, seed, (edit hope) => {
      fleet.add(edit hope, layout.fleet)
      layout.overhead.add_birds(edit hope)
    }),
    Hope.from(:grit, seed, (edit hope) => beach.add(edit hope, layout)),
    Hope.from(:beam, seed, (edit hope) => lighthouse.add(edit hope, layout.lighthouse)),
  ]

  Scene { hopes, guard: layout.lighthouse }
}
