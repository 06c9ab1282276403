// The things in a picture that have a truth of their own.
import ./schedule { HopeNumber, Turn, sign_turn }

// A hope is mostly its `main` figure, and any lesser ones share that figure's clue.
pub type Part = main | sky | cloud | streaks | birds | starfish

pub data Figure { hope: HopeNumber, part: Part }

// The turn that inks it. The cloud becomes the sign, which is the punch line, and so comes last.
pub fn Figure.turn(self) -> Turn {
  if @part == :cloud { sign_turn } else { @hope }
}
