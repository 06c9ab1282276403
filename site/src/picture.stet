// The double picture that a seed composes.
import ./clue { Clue }
import ./harbor/harbor
import ./ink { Dash, Pen }
import ./laundry/floor
import ./schedule { LineCount, Plan, hope_count }
import ./stroke { Stroke }
import ./underground/tunnel { Tunnel }
import ./hope { Scene }

// No other module can write these fields, and nothing here changes a Picture once it's made.
pub type Picture {
  pub readonly seed: Int,
  pub readonly clues: List<Clue>,
  pub readonly plan: Plan,
  pub readonly strokes: List<Stroke>,
  pub readonly lines: LineCount,
  pub readonly ink: List<Dash>,
  pub readonly tunnel: Tunnel,
}

pub fn Picture.new(seed: Int) -> Picture {
  Scene { hopes, guard } = harbor.scene(seed)

  // He comes up just under the sock.
  tunnel = Tunnel { exit: guard.point(17, 0).x, winding: F32(seed % 1000) }
  var plan = Plan { spoonfuls: [0; hope_count] }, strokes = List<Stroke>(), pen = Pen()
  for number, hope in hopes {
    plan.spoonfuls[number] = u16(hope.paint.strokes.size)
    strokes.extend(hope.paint.strokes)
    pen.extend(hope.pen)
  }

  floor.draw_cracks(edit pen, tunnel.exit)
  Picture {
    seed,
    clues: hopes.map(hope => hope.clue),
    plan,
    strokes,
    lines: pen.line_count(),
    ink: pen.dashes(),
    tunnel,
  }
}
