// Which figures a seed has. A dream's first two and its guard are in every picture, and its third,
// fourth and fifth places each have a choice of two figures, A and B.
import ./clue { Clue }
import ./dream { Dream, dream_of, next_seed }
import ./schedule { hope_count }

pub type Choice = a | b

pub fn Choice.pick<T: Copy>(self, a: T, b: T) -> T {
  if self == :a { a } else { b }
}

pub data Mix { third: Choice, fourth: Choice, fifth: Choice }

pub fn Mix.new(seed: Int) -> Mix {
  (third, fourth, fifth) = choices(seed.floor_mod(24))
  Mix { third, fourth, fifth }
}

table choices(remainder: Int) -> (Choice, Choice, Choice) {
  0..=2   => (:a, :b, :a)
  3..=5   => (:b, :a, :b)
  6..=8   => (:a, :a, :a)
  9..=11  => (:b, :b, :b)
  12..=14 => (:a, :a, :b)
  15..=17 => (:b, :b, :a)
  18..=20 => (:a, :b, :b)
  else    => (:b, :a, :a)
}

// The clues that a seed gives a dream, in the order that he meets them. This reads README.md's
// table by figure and shares nothing with the code above, so that it's a check on that.
pub spec fn clues_of(dream: Dream, seed: Int) -> [Clue; hope_count] {
  remainder = seed.floor_mod(24)
  third_is_b = remainder is 3..=5 | 9..=11 | 15..=17 | 21..=23
  fourth_is_b = remainder is 0..=2 | 9..=11 | 15..=20
  fifth_is_b = remainder is 3..=5 | 9..=14 | 18..=20
  match dream {
    :harbor => [
      :warmth,
      :sloshing,
      if third_is_b { :clatter } else { :singing },
      if fourth_is_b { :thud } else { :flapping },
      if fifth_is_b { :little_key } else { :grit },
      :beam,
    ]
    :mountains => [
      :pale_light,
      :draft,
      if third_is_b { :clanging } else { :flakes },
      if fourth_is_b { :creaking } else { :whistle },
      if fifth_is_b { :peg } else { :pine },
      :carrot,
    ]
    :orchard => [
      :golden_light,
      :fluff,
      if third_is_b { :whirring } else { :apples },
      if fourth_is_b { :roar } else { :trickle },
      if fifth_is_b { :tendril } else { :hum },
      :straw,
    ]
  }
}

// Three tunnels on he's in the same dream, and meets at least two clues that he didn't last time.
// That holds across the last seed too.
pub proof fn each_return_has_two_fresh_clues(seed: u32) {
  spec again = next_seed(next_seed(next_seed(seed)))
  spec last_time = clues_of(dream_of(seed), seed)
  claim dream_of(again) == dream_of(seed)
  claim clues_of(dream_of(again), again).count(clue => not last_time.has(clue)) >= 2
}
