// Which of a dream's figures are the new ones. The first two and the guard are in every picture.

pub data Mix { has_new_third: Bool, has_new_fourth: Bool, has_new_fifth: Bool }

pub fn Mix.new(seed: Int) -> Mix {
  (has_new_third, has_new_fourth, has_new_fifth) = new_figures(seed.floor_mod(24))
  Mix { has_new_third, has_new_fourth, has_new_fifth }
}

table new_figures(remainder: Int) -> (Bool, Bool, Bool) {
  0..=2   => (false, true, false)
  3..=5   => (true, false, true)
  6..=8   => (false, false, false)
  9..=11  => (true, true, true)
  12..=14 => (false, false, true)
  15..=17 => (true, true, false)
  18..=20 => (false, true, true)
  else    => (true, false, false)
}
