// The room itself, which every dream's first hope brings along with its sun or moon.
import ../clue { Clue }
import ../hope { Hope }
import ../overhead { Overhead, cloud_lines }
import ../sky { Sky }
import ./floor

pub spec fn lines(seed: u32) -> Int { floor.lines + cloud_lines(seed) }

// The floor goes behind the sun or the moon, and the window, the sign and the uniforms in front.
pub fn first_hope(
  clue: Clue,
  seed: u32,
  sky: Sky,
  overhead: Overhead,
  add_light: fn(edit Hope),
) -> Hope {
  Hope.from(clue, seed, (edit hope) => {
    floor.draw(edit hope.pen, sky.horizon)
    add_light(edit hope)
    overhead.add_clouds(edit hope)
  })
}
