// A harbor, which is the laundry's wash house.
import ../hope { Hope }
import ./layout { Layout }
import ./sea
import ./sun

pub fn hopes(seed: Int) -> List<Hope> {
  layout = Layout(seed)
  [
    Hope.from(:warmth, seed, (edit hope) => sun.add(edit hope, layout)),
    Hope.from(:sloshing, seed, (edit hope) => sea.add(edit hope, layout)),
  ]
}
