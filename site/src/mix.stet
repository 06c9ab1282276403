// Which of a dream's figures are the new ones. The first two and the guard are in every picture.
import ./clue { Clue }
import ./dream { Dream, dream_of, next_seed }
import ./schedule { hope_count }

pub data Mix { has_new_third: Bool, has_new_fourth: Bool, has_new_fifth: Bool }

pub fn Mix.new(seed: Int) -> Mix {
  (has_new_third, has_new_fourth, has_new_fifth) = new_figures(seed.floor_mod(24))
  Mix { has_new_third, has_new_fourth, has_new_fifth }
}

table new_figures(remainder: Int) -> (Bool, Bool, Bool) {
  0..=2   => (false, true, false)
  3..=5   => (true, false, true)
  6..=8   => (false, false, false)
  9..=11  => (true, true, true)
  12..=14 => (false, false, true)
  15..=17 => (true, true, false)
  18..=20 => (false, true, true)
  else    => (true, false, false)
}

// The clues that a seed gives a dream, in the order that he meets them. This reads the ticket's
// table by figure, so that it's a check on the one above.
pub spec fn clues_of(dream: Dream, seed: Int) -> [Clue; hope_count] {
  remainder = seed.floor_mod(24)
  third = remainder is 3..=5 | 9..=11 | 15..=17 | 21..=23
  fourth = remainder is 0..=2 | 9..=11 | 15..=20
  fifth = remainder is 3..=5 | 9..=14 | 18..=20
  match dream {
    :harbor => [
      :warmth,
      :sloshing,
      if third { :clatter } else { :singing },
      if fourth { :thud } else { :flapping },
      if fifth { :little_key } else { :grit },
      :beam,
    ]
    :mountains => [
      :pale_light,
      :draft,
      if third { :clanging } else { :flakes },
      if fourth { :creaking } else { :whistle },
      if fifth { :peg } else { :pine },
      :carrot,
    ]
    :orchard => [
      :golden_light,
      :fluff,
      if third { :whirring } else { :apples },
      if fourth { :roar } else { :trickle },
      if fifth { :tendril } else { :hum },
      :straw,
    ]
  }
}

// Three tunnels on he's in the same dream, and meets at least two clues that he didn't last time.
// That holds across the last seed too.
pub proof fn each_return_has_two_fresh_clues(seed: u32) {
  spec again = next_seed(next_seed(next_seed(seed)))
  spec last_time = clues_of(dream_of(seed), seed)
  claim dream_of(again) == dream_of(seed)
  claim clues_of(dream_of(again), again).count(clue => not last_time.has(clue)) >= 2
}
