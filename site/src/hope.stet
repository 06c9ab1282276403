// One part of the picture, which he paints because of one clue, and the ink that will undo it.
import ./clue { Clue }
import ./dice { Dice }
import ./figure { Part }
import ./ink { Pen }
import ./painting { Painting }
import ./path { Place }
import ./schedule { hope_count }

pub type Hope {
  pub readonly clue: Clue,
  pub readonly seed: u32,
  pub dice: Dice,
  pub paint: Painting,
  pub pen: Pen,
}

// A picture's hopes, in the order that he has them, and where its guard stands.
pub data Scene { hopes: [Hope; hope_count], guard: Place }

pub spec fn Scene.line_count(self) -> Int { @hopes.sum(hope => hope.pen.lines) }

// This is the only way to make a Hope, so there's none without a clue.
pub fn Hope.from(clue: Clue, seed: u32, imagine: fn(edit Hope)) -> Hope {
  paint = Painting(Dice(seed, 200 + Int(clue)))
  var hope = Hope { clue, seed, dice: Dice(seed, 100 + Int(clue)), paint, pen: Pen() }
  imagine(edit hope)
  hope
}

// All that `imagine` adds belongs to this lesser figure, and not to the hope's main one.
pub fn Hope.add_part(edit self, part: Part, imagine: fn(edit Hope)) {
  (@paint.part, @pen.part) = (part, part)
  imagine(edit self)
  (@paint.part, @pen.part) = (:main, :main)
}
