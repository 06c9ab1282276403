// Helpers for the tests that take a picture apart.
import ./harbor/harbor
import ./harbor/layout as harbor_layout
import ./hope { Scene }
import ./ink { Dash, Drawing, Pen }
import ./mountains/layout as mountains_layout
import ./mountains/mountains
import ./orchard/layout as orchard_layout
import ./orchard/orchard
import ./overhead { Overhead }
import ./sky { Sky }

pub fn scene_of(seed: u32) -> Scene {
  match seed % 3 {
    0 => harbor.scene(seed)
    1 => mountains.scene(seed)
    else => orchard.scene(seed)
  }
}

pub fn heavens(seed: u32) -> (Sky, Overhead) {
  match seed % 3 {
    0 => (harbor_layout.Layout(seed).sky, harbor_layout.Layout(seed).overhead)
    1 => (mountains_layout.Layout(seed).sky, mountains_layout.Layout(seed).overhead)
    else => (orchard_layout.Layout(seed).sky, orchard_layout.Layout(seed).overhead)
  }
}

// A pen's work with nothing else in the picture, in the first hope's turn.
pub fn ink_of(pen: Pen) -> List<Dash> {
  var drawing = Drawing()
  drawing.add(pen, hope: 0)
  drawing.dashes()
}

// What tells one dash from another, whichever pen has it.
pub fn ends(dash: Dash) -> (u32, u32, u32, u32) {
  (dash.from.x.bits(), dash.from.y.bits(), dash.to.x.bits(), dash.to.y.bits())
}
