// The double picture that a seed composes.
import ./clue { Clue }
import ./harbor/harbor
import ./schedule { Plan, hope_count }
import ./stroke { Stroke }

// No other module can write these fields, and nothing here changes a Picture once it's made.
pub type Picture {
  pub readonly seed: Int,
  pub readonly clues: List<Clue>,
  pub readonly plan: Plan,
  pub readonly strokes: List<Stroke>,
}

pub fn Picture.new(seed: Int) -> Picture {
  hopes = harbor.hopes(seed)
  var plan = Plan { spoonfuls: [0; hope_count] }, strokes = List<Stroke>()
  for number, hope in hopes {
    plan.spoonfuls[number] = u16(hope.paint.strokes.size)
    strokes.extend(hope.paint.strokes)
  }

  Picture { seed, clues: hopes.map(hope => hope.clue), plan, strokes }
}
