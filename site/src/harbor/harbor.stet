// A harbor, which is the laundry's wash house.
import ../hope { Hope }
import ./fleet
import ./layout { Layout }
import ./lighthouse
import ./sea
import ./sun

pub fn hopes(seed: Int) -> List<Hope> {
  layout = Layout(seed)
  [
    Hope.from(:warmth, seed, (edit hope) => sun.add(edit hope, layout)),
    Hope.from(:sloshing, seed, (edit hope) => sea.add(edit hope, layout)),
    Hope.from(:flapping, seed, (edit hope) => fleet.add(edit hope, layout.fleet)),
    Hope.from(:beam, seed, (edit hope) => lighthouse.add(edit hope, layout.lighthouse)),
  ]
}
