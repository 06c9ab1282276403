// An orchard, which is the laundry's machine room.
import ../hope { Hope, Scene }
import ../mix { clues_of }
import ../number { digit_count }
import ./hives
import ./layout { Layout }
import ./meadow
import ./pond
import ./pumpkins
import ./scarecrow
import ./sun
import ./tractor
import ./trees
import ./windmills

pub fn scene(seed: u32) -> Scene {
  claim result.line_count() == 67 + digit_count(seed)
  claim every number, hope in result.hopes { hope.clue == clues_of(:orchard, seed)[number] }

  layout = Layout(seed)
  hopes = [
    Hope.from(:golden_light, seed, (edit hope) => sun.add(edit hope, layout)),
    Hope.from(:fluff, seed, (edit hope) => meadow.add(edit hope, layout)),
    if layout.mix.has_new_third {
      Hope.from(:whirring, seed, (edit hope) => {
        windmills.add(edit hope, layout)
        layout.overhead.add_birds(edit hope)
      })
    } else {
      Hope.from(:apples, seed, (edit hope) => {
        trees.add(edit hope, layout)
        layout.overhead.add_birds(edit hope)
      })
    },
    if layout.mix.has_new_fourth {
      Hope.from(:roar, seed, (edit hope) => tractor.add(edit hope, layout.tractor))
    } else {
      Hope.from(:trickle, seed, (edit hope) => pond.add(edit hope, layout.pond))
    },
    if layout.mix.has_new_fifth {
      Hope.from(:tendril, seed, (edit hope) => pumpkins.add(edit hope, layout.pumpkins))
    } else {
      Hope.from(:hum, seed, (edit hope) => hives.add(edit hope, layout.hives))
    },
    Hope.from(:straw, seed, (edit hope) => scarecrow.add(edit hope, layout.scarecrow)),
  ]

  Scene { hopes, guard: layout.scarecrow }
}
