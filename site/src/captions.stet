// The words under the picture.
import shading { Vec2 }
import ./clue { Clue }
import ./dream { dream_of, next_seed }
import ./figure { Part }
import ./picture { Picture }
import ./schedule { Time, beat_at, sign_turn, turn_at }
import ./trace { figure_near }

pub fn narration(picture: Picture, time: Time) -> Text {
  claim every hope, clue in picture.clues {
    if 72_001 + hope * 2000 <= time <= 74_000 + hope * 2000 { result == truth(clue, :main) }
  }

  claim if 84_001 <= time < 88_000 { result == "It's the prison laundry." }

  // Nothing is given away before he breaks through.
  claim every clue: Clue {
    every part: Part {
      if time <= 72_000 { result != truth(clue, part) }
    }
  }

  match beat_at(time).act {
    :arriving => "One prisoner, one spoon, and a good feeling about this tunnel."
    :noticing(hope) | :digging(hope) => guess(picture.clues[hope], :main)
    :pushing => "{picture.dream.arrival} One last push…"
    :staring if turn_at(time) is some(turn) and turn != sign_turn =>
      truth(picture.clues[turn], :main)
    :staring => "It's the prison laundry."
    :sighing => "It's the prison laundry. He sighs."
    :leaving => "Still, he has always wanted to see {next_place(picture.seed)}."
  }
}

// Where he says that he'll go after this seed's tunnel.
fn next_place(seed: u32) -> Str {
  claim if Picture(next_seed(seed)) returns next { result == next.dream.place }

  dream_of(next_seed(seed)).place
}

// What's said of the paint at a point, if there is any.
pub fn remark(picture: Picture, pointer: Vec2?, time: Time) -> Text? {
  claim if pointer is some(at) and figure_near(picture, at, time) is some(found) {
    hoped = guess(picture.clues[found.hope], found.part)
    first_ink = if found.part == :cloud { 84_001 } else { 72_001 + found.hope * 2000 }
    if time < first_ink {
      result == hoped
    } else {
      result == "{hoped} {truth(picture.clues[found.hope], found.part)}"
    }
  }

  figure = try figure_near(picture, try pointer, time)
  (clue, part) = (picture.clues[figure.hope], figure.part)
  is_unmasked = turn_at(time) is some(turn) and turn >= figure.turn()
  if is_unmasked { "{guess(clue, part)} {truth(clue, part)}" } else { guess(clue, part) }
}

pub fn tally(picture: Picture, time: Time) -> Text {
  "Spoonfuls: {picture.plan.thrown(time).with_commas()}"
}

// What he makes of a clue. A lesser figure has a row for each clue that it can share.
table guess(clue: Clue, part: Part) -> Str {
  :warmth       | :sky      => "Warmth! That must be the open sky."
  :warmth       | :cloud    => "Warmth! Just the day for one long, lazy cloud."
  :warmth       | :streaks  => "Warmth! There must be streaks of summer cloud."
  :flapping     | :birds    => "Something flaps overhead. Birds!"
  :thud         | :birds    => "A great, soft thud. That will have put up the birds!"
  :grit         | :starfish => "White grit. Sand, and surely a starfish!"
  :little_key   | :starfish => "A little key. Sand to lose it in, and surely a starfish!"
  :pale_light   | :sky      => "A pale light! That must be the wide winter sky."
  :pale_light   | :cloud    => "A pale light! A long cloud, with a silver lining."
  :pale_light   | :streaks  => "A pale light! There must be streaks of snow cloud."
  :draft        | :birds    => "An icy draft, and birds soaring on it!"
  :golden_light | :sky      => "A golden glow! Open sky at last."
  :golden_light | :cloud    => "A golden glow! Surely it's gilding a cloud."
  :golden_light | :streaks  => "A golden glow! Those must be streaks of cloud, all lit up."
  :apples       | :birds    => "The scent of apples. That will bring the birds!"
  :whirring     | :birds    => "A whirring, and a breeze. Birds, riding on it!"
  :warmth       | _         => "Warmth! That must be the sun."
  :sloshing     | _         => "Sloshing! That must be the sea."
  :singing      | _         => "Someone is singing. A fishing village!"
  :flapping     | _         => "Something flaps overhead. Sails!"
  :grit         | _         => "White grit. Sand, and surely a palm tree!"
  :beam         | _         => "A beam sweeps by. A lighthouse!"
  :pale_light   | _         => "A pale light! That must be the moon."
  :draft        | _         => "An icy draft, straight off the peaks!"
  :flakes       | _         => "White flakes! Deep snow, and a cabin snug in it."
  :whistle      | _         => "Water, steam and a whistle. A steamer on a lake!"
  :pine         | _         => "The scent of pine. Trees!"
  :carrot       | _         => "A carrot. There's only one explanation."
  :golden_light | _         => "A golden glow! Sunshine at last."
  :fluff        | _         => "Something soft and green. A meadow, with a fence to lean on!"
  :apples       | _         => "The scent of apples. Fruit trees!"
  :trickle      | _         => "A trickle of water. A duck pond!"
  :hum          | _         => "A steady hum. Bees!"
  :straw        | _         => "Straw! It's only a scarecrow."
  :clatter      | _         => "A clatter of machinery. A crane, on a jetty!"
  :thud         | _         => "A great, soft thud. Whales, slapping their tails!"
  :little_key   | _         => "A little key. Beach huts, on a stretch of sand!"
  :clanging     | _         => "Clanging! A chapel's bell, across the snow."
  :creaking     | _         => "Creaks and splashes. A waterfall, turning a wheel!"
  :peg          | _         => "A wooden peg. Someone has pitched tents!"
  :whirring     | _         => "A whirring, and a breeze. Windmills!"
  :roar         | _         => "The roar of a motor, and dust. A tractor!"
  :tendril      | _         => "A curly tendril. Pumpkins, and prize ones!"
}

// What the ink makes of it.
table truth(clue: Clue, part: Part) -> Str {
  _             | :sky      => "The sky is the back wall."
  _             | :cloud    => "The cloud is a sign."
  _             | :streaks  => "The streaks are prison stripes."
  _             | :birds    => "The birds are coat hangers."
  _             | :starfish => "The starfish is a rubber glove."
  :warmth       | _         => "The sun is a dryer door."
  :sloshing     | _         => "The surf is suds."
  :singing      | _         => "The village is soap on shelves."
  :flapping     | _         => "The sails are sheets."
  :grit         | _         => "The palm is a mop."
  :beam         | _         => "The lighthouse is a guard, holding a sock."
  :pale_light   | _         => "The moon is a clock."
  :draft        | _         => "The mountains are mountains of washing."
  :flakes       | _         => "The cabin is a washing machine."
  :whistle      | _         => "The steamer is an iron."
  :pine         | _         => "The pines are coats, and pine fresh."
  :carrot       | _         => "The snowman is a guard, who has dropped his lunch."
  :golden_light | _         => "The sun is a light bulb."
  :fluff        | _         => "The grass was lint, and the fence is a radiator."
  :apples       | _         => "The trees are washing machines."
  :trickle      | _         => "The pond is a tub, and the duck is rubber."
  :hum          | _         => "The hives are towels."
  :straw        | _         => "The scarecrow is a guard. It's the same sock."
  :clatter      | _         => "The crane is a sewing machine."
  :thud         | _         => "The whales are sacks of washing."
  :little_key   | _         => "The beach huts are lockers."
  :clanging     | _         => "The chapel is a boiler."
  :creaking     | _         => "The waterfall is a mangle."
  :peg          | _         => "The tents are clothes horses."
  :whirring     | _         => "The windmills are electric fans."
  :roar         | _         => "The tractor is a vacuum cleaner."
  :tendril      | _         => "The pumpkins are balls of wool."
}
