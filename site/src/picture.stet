// The double picture that a seed composes.
import ./clue { Clue }
import ./dream { Dream, dream_of }
import ./harbor/harbor
import ./hope { Scene }
import ./ink { Dash, Drawing }
import ./laundry/floor
import ./mix { clues_of }
import ./mountains/mountains
import ./orchard/orchard
import ./painting { height, width }
import ./schedule { HopeNumber, Plan, hope_count, most_lines }
import ./stroke { Stroke }
import ./underground/tunnel { Tunnel }

// No other module can write these fields, and nothing here changes a Picture once it's made.
pub type Picture {
  pub readonly seed: u32,
  pub readonly dream: Dream,
  pub readonly clues: List<Clue>,
  pub readonly plan: Plan,
  pub readonly strokes: List<Stroke>,
  pub readonly lines: Int,
  pub readonly ink: List<Dash>,
  pub readonly tunnel: Tunnel,
}
  // The schedule throws one spoonful for each stroke, and every hope has a clue.
  claim @plan.strokes_before(hope_count) == @strokes.size
  claim @clues.size == hope_count
  // Every spoonful lands in the picture.
  claim every stroke in @strokes { 0 < stroke.at.x < width and 0 < stroke.at.y < height }
  // The ink is a few dozen lines. Each figure claims its own `lines`, and each scene adds them up.
  claim 36 <= @lines <= most_lines

pub fn Picture.new(seed: u32) -> Picture {
  claim result.seed == seed and result.dream == dream_of(seed)
  claim every number, clue in result.clues { clue == clues_of(dream_of(seed), seed)[number] }

  dream = dream_of(seed)
  scene = match dream {
    :harbor => harbor.scene(seed)
    :mountains => mountains.scene(seed)
    :orchard => orchard.scene(seed)
  }

  assemble(seed, dream, scene)
}

// The strokes that a plan throws between one hope's clue and the next.
spec fn share(strokes: [Stroke], plan: Plan, hope: HopeNumber) -> [Stroke] {
  strokes[plan.strokes_before(hope)..plan.strokes_before(hope + 1)]
}

fn assemble(seed: u32, dream: Dream, scene: Scene) -> Picture {
  proved require 36 <= scene.line_count() + floor.crack_lines <= most_lines
  claim result.seed == seed and result.dream == dream

  // A clue's share is all that was painted for that clue, in order, and nothing else.
  claim every number, hope in scene.hopes {
    result.clues[number] == hope.clue
      and identical(share(result.strokes, result.plan, number), hope.paint.strokes[..])
  }

  Scene { hopes, guard } = scene

  // He comes up just under the sock.
  tunnel = Tunnel { exit: guard.point(17, 0).x, winding: F32(seed % 1000) }
  var plan = Plan { spoonfuls: [0; hope_count] }, strokes = List<Stroke>(), drawing = Drawing()
  for number, hope in hopes {
    invariant drawing.lines == hopes[..number].sum(done => done.pen.lines)
    invariant plan.strokes_before(number) == strokes.size
    invariant every done in 0..number {
      identical(share(strokes, plan, done), hopes[done].paint.strokes[..])
    }

    plan.spoonfuls[number] = u16(hope.paint.strokes.size)
    strokes.extend(hope.paint.strokes)
    drawing.add(hope.pen, number)
  }

  // The cracks are in front of everything, but are inked with the room, which is the first hope's.
  drawing.add(floor.cracks(tunnel.exit), hope: 0)
  Picture {
    seed,
    dream,
    clues: hopes.map(hope => hope.clue),
    plan,
    strokes,
    lines: drawing.lines,
    ink: drawing.dashes(),
    tunnel,
  }
}
