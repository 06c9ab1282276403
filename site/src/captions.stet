// The words under the picture.
import shading { Vec2 }
import ./clue { Clue }
import ./dream { dream_of, next_seed }
import ./picture { Picture }
import ./schedule { Time, beat_at, breakthrough, sign_turn, turn_at }
import ./trace { hope_near }

pub fn narration(picture: Picture, time: Time) -> Text {
  match beat_at(time).act {
    :arriving => "One prisoner, one spoon, and a good feeling about this tunnel."
    :noticing(hope) | :digging(hope) => guess(picture.clues[hope])
    :pushing => "{picture.dream.arrival} One last push…"
    :staring if turn_at(time) is some(turn) and turn != sign_turn => truth(picture.clues[turn])
    :staring => "It's the prison laundry."
    :sighing => "It's the prison laundry. He sighs."
    :leaving => "Still, he has always wanted to see {next_place(picture.seed)}."
  }
}

// Where he says that he'll go after this seed's tunnel.
fn next_place(seed: u32) -> Str {
  claim if Picture(next_seed(seed)) returns next { result == next.dream.place }

  dream_of(next_seed(seed)).place
}

// What's said of the paint at a point, if there is any.
pub fn remark(picture: Picture, pointer: Vec2?, time: Time) -> Text? {
  clue = picture.clues[try hope_near(picture, try pointer, time)]
  if time > breakthrough { "{guess(clue)} {truth(clue)}" } else { guess(clue) }
}

pub fn tally(picture: Picture, time: Time) -> Text {
  "Spoonfuls: {picture.plan.thrown(time).with_commas()}"
}

// What he makes of a clue.
table guess(clue: Clue) -> Str {
  :warmth       => "Warmth! That must be the sun."
  :sloshing     => "Sloshing! That must be the sea."
  :singing      => "Someone is singing. A fishing village!"
  :flapping     => "Something flaps overhead. Sails!"
  :grit         => "White grit. Sand, and surely a palm tree!"
  :beam         => "A beam sweeps by. A lighthouse!"
  :pale_light   => "A pale light! That must be the moon."
  :draft        => "An icy draft, straight off the peaks!"
  :flakes       => "White flakes! Deep snow, and a cabin snug in it."
  :whistle      => "Water, steam and a whistle. A steamer on a lake!"
  :pine         => "The scent of pine. Trees!"
  :carrot       => "A carrot. There's only one explanation."
  :golden_light => "A golden glow! Sunshine at last."
  :fluff        => "Something soft and green. A meadow, with a fence to lean on!"
  :apples       => "The scent of apples. Fruit trees!"
  :trickle      => "A trickle of water. A duck pond!"
  :hum          => "A steady hum. Bees!"
  :straw        => "Straw! It's only a scarecrow."
}

// What the ink makes of it.
table truth(clue: Clue) -> Str {
  :warmth       => "The sun is a dryer door."
  :sloshing     => "The surf is suds."
  :singing      => "The village is soap on shelves."
  :flapping     => "The sails are sheets."
  :grit         => "The palm is a mop."
  :beam         => "The lighthouse is a guard, holding a sock."
  :pale_light   => "The moon is a clock."
  :draft        => "The mountains are mountains of washing."
  :flakes       => "The cabin is a washing machine."
  :whistle      => "The steamer is an iron."
  :pine         => "The pines are coats, and pine fresh."
  :carrot       => "The snowman is a guard, who has dropped his lunch."
  :golden_light => "The sun is a light bulb."
  :fluff        => "The grass was lint, and the fence is a radiator."
  :apples       => "The trees are washing machines."
  :trickle      => "The pond is a tub, and the duck is rubber."
  :hum          => "The hives are towels."
  :straw        => "The scarecrow is a guard. It's the same sock."
}
