// A harbor, which is the laundry's wash house.
import ../hope { Hope, Scene }
import ../mix { Mix, clues_of }
import ../number { digit_count }
import ./beach
import ./crane
import ./fleet
import ./huts
import ./layout { Layout }
import ./lighthouse
import ./palm
import ./sea
import ./sun
import ./village
import ./whales

pub fn scene(seed: u32) -> Scene {
  spec mix = Mix(seed)
  claim result.line_count()
    == 62
      + digit_count(seed)
      + (if mix.has_new_third { 3 } else { 0 })
      + (if mix.has_new_fifth { 2 } else { 0 })
  claim every number, hope in result.hopes { hope.clue == clues_of(:harbor, seed)[number] }

  layout = Layout(seed)
  hopes = [
    Hope.from(:warmth, seed, (edit hope) => sun.add(edit hope, layout)),
    Hope.from(:sloshing, seed, (edit hope) => sea.add(edit hope, layout)),
    if layout.mix.has_new_third {
      Hope.from(:clatter, seed, (edit hope) => crane.add(edit hope, layout.crane))
    } else {
      Hope.from(:singing, seed, (edit hope) => village.add(edit hope, layout.village))
    },
    if layout.mix.has_new_fourth {
      Hope.from(:thud, seed, (edit hope) => {
        whales.add(edit hope, layout.whales)
        layout.overhead.add_birds(edit hope)
      })
    } else {
      Hope.from(:flapping, seed, (edit hope) => {
        fleet.add(edit hope, layout.fleet)
        layout.overhead.add_birds(edit hope)
      })
    },
    if layout.mix.has_new_fifth {
      Hope.from(:little_key, seed, (edit hope) => {
        beach.add(edit hope, layout)
        huts.add(edit hope, layout.huts)
      })
    } else {
      Hope.from(:grit, seed, (edit hope) => {
        beach.add(edit hope, layout)
        palm.add(edit hope, layout.palm)
      })
    },
    Hope.from(:beam, seed, (edit hope) => lighthouse.add(edit hope, layout.lighthouse)),
  ]

  Scene { hopes, guard: layout.lighthouse }
}
